// The ethical wall: what an update looks like to a device that sees only some of the cases.
//
// A history is a relay's applied updates, in the order in which it applied them.
part guarantees

import ./ancestry {
  are_concurrent, are_visible_ancestors, imply_visible_ancestors, is_prerequisite, leads_to,
  leads_to_any, is_part_of, past_is_shared, has_same_past,
}
import ./journal { Journal, is_in_order }
import ./update { Update, UpdateId }

// Returns the update at `position` as a device that sees `cases` should get it, or none if it's
// hidden from that device.
pub fn rewrite(history: [Update], position: Int, cases: Set<Text>) -> Update? {
  require 0 <= position < history.size
  proved require is_in_order(history)
  claim (result is not none) == cases.has(history[position].id.case)
  claim if result is some(sent) {
    sent.id == history[position].id and sent.text == history[position].text
  }

  claim if result is some(sent) { is_rewritten(history, cases, sent) }

  update = history[position]
  if not cases.has(update.id.case) { return none }

  // Sorting hides the order of the history, which hidden updates can affect.
  Update { ..update, after: nearest_visible(history, position, cases).sorted() }
}

// Finds the visible ancestors of an update that no other visible ancestor follows. Leaving out the
// rest isn't only tidy, since a needless prerequisite would show that a hidden update was replaced.
//
// Walking backward meets each update after all that follow it, so one pass settles them all.
fn nearest_visible(history: [Update], position: Int, cases: Set<Text>) -> List<UpdateId> {
  require 0 <= position < history.size
  proved require is_in_order(history)
  claim are_visible_ancestors(history, position, cases, result)
  claim imply_visible_ancestors(history, position, cases, result)
  claim are_concurrent(history, result)
  claim every at, id in result {
    every earlier in 0..at { result[earlier] != id }
  }

  var nearest = List<UpdateId>()
  var open = Set.of(history[position].after)  // Ancestors that the walk has yet to account for.
  var implied = Set<UpdateId>()               // Ancestors of the updates in `nearest`.
  for at in reverse 0..position {
    invariant every id in nearest {
      any found in at..position { history[found].id == id }
    }

    invariant are_visible_ancestors(history, position, cases, nearest)
    invariant are_concurrent(history, nearest)
    invariant every earlier in 0..at {
      if open.has(history[earlier].id) { leads_to(history, earlier, position) }
    }

    invariant every earlier in 0..at {
      if implied.has(history[earlier].id) { leads_to_any(history, earlier, nearest) }
    }

    // No visible ancestor is missed: it's accounted for, or the walk is still on its way there.
    invariant every earlier in 0..position {
      if cases.has(history[earlier].id.case) and leads_to(history, earlier, position) {
        leads_to_any(history, earlier, nearest) or is_ahead(history, earlier, open, at)
      }
    }

    // An ancestor of `nearest` will be in `implied` by the time that the walk meets it.
    invariant every earlier in 0..at {
      if leads_to_any(history, earlier, nearest) { is_ahead(history, earlier, implied, at) }
    }

    if open.is_empty() { break }

    update = history[at]
    prove every earlier in 0..at {
      if update.after.has(history[earlier].id) {
        leads_to(history, earlier, earlier)
          and is_prerequisite(history, earlier, at)
          and leads_to(history, earlier, at)
      }
    }

    was_open = open.swap_remove(update.id)
    if implied.has(update.id) {
      implied.extend(update.after)
    } else if was_open and cases.has(update.id.case) {
      nearest.push(update.id)
      implied.extend(update.after)
    } else if was_open {
      open.extend(update.after)
    }
  }

  nearest
}

// Whether an update leads to one of `ids` that the walk, which has got to `at`, has yet to meet.
spec fn is_ahead(history: [Update], earlier: Int, ids: Set<UpdateId>, at: Int) -> Bool {
  any later in 0..history.size {
    later < at and ids.has(history[later].id) and leads_to(history, earlier, later)
  }
}
