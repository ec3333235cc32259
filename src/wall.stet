// The ethical wall: what an update looks like to a device that sees only some of the cases.
//
// A history is a relay's applied updates, in the order in which it applied them.
part rewrite_spec

import ./access { Access, WallChange }
import ./ancestry {
  are_all_needed, are_visible_ancestors, imply_visible_ancestors, is_prerequisite, leads_to,
  is_ancestor, is_part_of, past_is_shared, has_same_past,
}
import ./frontier { Frontier }
import ./journal { Journal, is_in_order }
import ./lineage { Lineage }
import ./update { Update, UpdateId }
import ./visible_index { VisibleIndex }

// Skipping a hidden history takes a lookup in every chain, so a short one is quicker to walk.
const hidden_steps_per_chain = 4

// Returns the update at `position` as a device should get it, or none if it's hidden from that
// device.
pub fn rewrite(
  journal: Journal,
  lineage: Lineage,
  position: Int,
  access: Access,
  visible: VisibleIndex,
) -> Update? {
  require 0 <= position < journal.applied.size
  proved require lineage.history == journal.applied, visible.is_up_to_date(lineage, access)

  spec history = journal.applied
  spec cases = access.cases
  claim (result is not none) == cases.has(history[position].id.case)
  claim if result is some(sent) {
    sent.id == history[position].id and sent.text == history[position].text
  }

  claim if result is some(sent) { is_rewritten(history, access, sent) }

  update = journal.applied[position]
  if not access.sees(update.id) { return none }

  // Unlike a prerequisite, a hidden mark has no stand-in, which would be the wrong question.
  re = if update.re is some(mark) and access.sees(mark.value) { update.re } else { none }

  // Sorting hides the order of the history, which hidden updates can affect.
  after = nearest_visible(journal, lineage, position, access, visible).sorted()
  Update { ..update, after, re }
}

spec fn stands_for(history: [Update], access: Access, later: Int, earlier: Int) -> Bool {
  0 <= earlier <= later < history.size
    and leads_to(history, earlier, later)
    and access.implies(history[later].id, history[earlier].id)
}

// Finds the visible ancestors of an update that no later one can stand for. Until the device is
// admitted to a case, those are just the latest. Leaving out the rest isn't only tidy, since a
// needless prerequisite would show that a hidden update was replaced.
//
// The walk takes the latest ancestor first, so it meets each after all that follow it. It goes on
// only through hidden ones, and never looks at the unrelated updates in between, of which there are
// many if the author was far behind. An admitted case's ancestors can be any distance behind the
// visible ones, so they're looked up. So are those behind a hidden history that turns out to be
// long, since an update is rewritten for each device, and again after each crash.
fn nearest_visible(
  journal: Journal,
  lineage: Lineage,
  position: Int,
  access: Access,
  visible: VisibleIndex,
) -> List<UpdateId> {
  require 0 <= position < journal.applied.size
  proved require lineage.history == journal.applied, visible.is_up_to_date(lineage, access)

  spec history = journal.applied
  spec cases = access.cases
  claim are_visible_ancestors(history, position, cases, result)
  claim imply_visible_ancestors(history, position, access, result)
  claim are_all_needed(history, access, result)
  claim every at, id in result {
    every earlier in 0..at { result[earlier] != id }
  }

  var nearest = List<Int>()
  var open = Frontier()  // Ancestors that the walk has yet to account for.
  open.extend(journal.prerequisites(position))
  spec direct = open
  for case in access.changed {
    invariant every at: Int {
      if open.has(at) {
        0 <= at < position and leads_to(history, at, position)
      } else {
        not direct.has(at)
      }
    }

    invariant every earlier in 0..position {
      spec id = history[earlier].id
      if cases.has(id.case)
          and access.changed.has(id.case)
          and not _rest.has(id.case)
          and leads_to(history, earlier, position) {
        any at in 0..position { open.has(at) and stands_for(history, access, at, earlier) }
      }
    }

    if access.cases.has(case) { open.extend(lineage.last_ancestors_in(case, position)) }
  }

  var steps_left = hidden_steps_per_chain * lineage.chain_count()
  loop {
    invariant every at: Int {
      if open.has(at) { 0 <= at < position and leads_to(history, at, position) }
    }

    invariant every at in nearest {
      0 <= at < position and cases.has(history[at].id.case) and leads_to(history, at, position)
    }

    // Each one that's found is earlier than the others, and none of them can stand for it.
    invariant every found in nearest {
      every at: Int {
        if open.has(at) { at < found }
      }
    }

    invariant every one, at in nearest {
      every other in 0..one {
        at < nearest[other] and not stands_for(history, access, nearest[other], at)
      }
    }

    // No visible ancestor is missed: it's accounted for, or the walk is still on its way there.
    invariant every earlier in 0..position {
      if cases.has(history[earlier].id.case) and leads_to(history, earlier, position) {
        (any at in nearest { stands_for(history, access, at, earlier) }) or any at in 0..position {
          open.has(at)
            and stands_for(history, access, at, earlier)
            and (steps_left >= 0 or cases.has(history[at].id.case))
        }
      }
    }

    at = open.pop_latest() else break

    id = journal.applied[at].id
    is_visible = access.sees(id)
    is_accounted_for = nearest.any(found => {
      lineage.leads_to(at, found)
        and (not is_visible or access.can_stand_for(journal.applied[found].id, id))
    })

    if is_accounted_for { continue }

    if is_visible {
      nearest.push(at)
    } else if steps_left >= 0 {
      prerequisites = journal.prerequisites(at)
      prove every step in prerequisites {
        0 <= step < at and leads_to(history, step, position)
      } by {
        prove is_prerequisite(history, step, at) and leads_to(history, step, step)
        ancestry.chains_join(history, step, at, position)
      }

      prove every earlier in 0..at {
        if leads_to(history, earlier, at) {
          any step in prerequisites { leads_to(history, earlier, step) }
        }
      }

      steps_left -= prerequisites.size
      if steps_left >= 0 {
        open.extend(prerequisites)
      } else {
        // These take the place of every hidden ancestor that's still open.
        open.extend(lineage.last_ancestors(visible.positions, position, before: at))
      }
    }
  }

  nearest.map(at => journal.applied[at].id)
}
