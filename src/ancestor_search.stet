// Finds the prerequisites that a device is sent for an update.
import ./access { Access }
import ./ancestry {
  are_all_needed, are_visible_ancestors, imply_visible_ancestors, is_prerequisite, leads_to,
}
import ./frontier { Frontier }
import ./journal { Journal }
import ./lineage { Lineage }
import ./update { Update, UpdateId }
import ./visible_index { VisibleIndex }

// Skipping a hidden history takes a lookup in every chain, so a short one is quicker to walk.
const hidden_steps_per_chain = 4

// Finds the visible ancestors of an update that no later one can stand for. Until the device is
// admitted to a case, those are just the latest. Leaving out the rest isn't only tidy, since a
// needless prerequisite would show that a hidden update was replaced.
pub fn nearest_visible(
  journal: Journal,
  lineage: Lineage,
  position: Int,
  access: Access,
  visible: VisibleIndex,
) -> List<UpdateId> {
  require 0 <= position < journal.applied.size
  proved require lineage.history == journal.applied, visible.is_up_to_date(lineage, access)

  spec history = journal.applied
  claim are_visible_ancestors(history, position, access.cases, result)
  claim imply_visible_ancestors(history, position, access, result)
  claim are_all_needed(history, access, result)
  claim every at, id in result {
    every earlier in 0..at { result[earlier] != id }
  }

  var open = Frontier()
  open.extend(journal.prerequisites(position))

  var search = Search { journal, lineage, access, position, open }
  search.open_admitted_ancestors()
  if search.walk() is some(stopped_at) { search.skip_hidden(visible, stopped_at) }
  prove every earlier in 0..position {
    if is_visible_ancestor(history, access, earlier, position) {
      any at in search.nearest { stands_for(history, access, at, earlier) }
    }
  }

  search.nearest.map(at => journal.applied[at].id)
}

// A search back from the update at `position`. It takes the latest open ancestor first, so it meets
// each after all that follow it. It never looks at the unrelated updates in between, of which there
// are many if the author was far behind.
type Search {
  journal: read Journal,
  lineage: read Lineage,
  access: read Access,
  position: Int,
  open: Frontier,           // Ancestors that it has yet to account for.
  nearest: List<Int> = [],  // Those that it has found.
}
  claim @lineage.history == @journal.applied and 0 <= @position < @journal.applied.size
  claim every at: Int {
    if @open.has(at) {
      0 <= at < @position and leads_to(@journal.applied, at, @position)
    }
  }

  claim every at in @nearest {
    is_visible_ancestor(@journal.applied, @access, at, @position)
  }

  // Each one that's found is earlier than the others, and none of them can stand for it.
  claim every found in @nearest {
    every at: Int {
      if @open.has(at) { at < found }
    }
  }

  claim every one, at in @nearest {
    every other in 0..one {
      at < @nearest[other] and not stands_for(@journal.applied, @access, @nearest[other], at)
    }
  }

  claim every method {
    identical(@journal, old @journal)
      and identical(@lineage, old @lineage)
      and identical(@access, old @access)
      and @position == old @position
  }

spec fn is_visible_ancestor(history: [Update], access: Access, at: Int, position: Int) -> Bool {
  0 <= at < position < history.size
    and access.cases.has(history[at].id.case)
    and leads_to(history, at, position)
}

spec fn stands_for(history: [Update], access: Access, later: Int, earlier: Int) -> Bool {
  0 <= earlier <= later < history.size
    and leads_to(history, earlier, later)
    and access.implies(history[later].id, history[earlier].id)
}

// Whether an ancestor that's open or has been found stands for this one.
spec fn Search.accounts_for(self, earlier: Int) -> Bool {
  any at in 0..@position {
    (@open.has(at) or @nearest.has(at)) and stands_for(@journal.applied, @access, at, earlier)
  }
}

// Whether every visible ancestor is accounted for, but for any that `in_hand` stands for.
spec fn Search.misses_nothing(self, in_hand: Int?) -> Bool {
  every earlier in 0..@position {
    if is_visible_ancestor(@journal.applied, @access, earlier, @position) {
      @accounts_for(earlier)
        or (in_hand is some(at) and stands_for(@journal.applied, @access, at, earlier))
    }
  }
}

// Whether nothing would be missed even if the hidden ancestors that are open were dropped.
spec fn Search.needs_no_hidden(self) -> Bool {
  every earlier in 0..@position {
    if is_visible_ancestor(@journal.applied, @access, earlier, @position) {
      any at in 0..@position {
        (@open.has(at) or @nearest.has(at))
          and stands_for(@journal.applied, @access, at, earlier)
          and @access.cases.has(@journal.applied[at].id.case)
      }
    }
  }
}

// Whether this is a hidden ancestor that has just been taken from those that are open.
spec fn Search.is_at_hidden(self, hidden: Int) -> Bool {
  0 <= hidden < @position
    and leads_to(@journal.applied, hidden, @position)
    and not @access.cases.has(@journal.applied[hidden].id.case)
    and (every found in @nearest { hidden < found })
    and every at: Int { at < hidden or not @open.has(at) }
}

// Whether nothing has been found yet, and the update's own prerequisites are open.
spec fn Search.is_at_start(self) -> Bool {
  @nearest.is_empty() and every at in 0..@position {
    if is_prerequisite(@journal.applied, at, @position) { @open.has(at) }
  }
}

// An admitted case's ancestors can be any distance behind the visible ones, where the walk stops.
// So they're looked up.
fn Search.open_admitted_ancestors(edit self) {
  proved require @is_at_start()
  claim @misses_nothing(none)

  spec history = @journal.applied
  access = @access
  for case in access.changed {
    invariant every at: Int {
      if @open.has(at) {
        0 <= at < @position and leads_to(history, at, @position)
      } else {
        not (old @open).has(at)
      }
    }

    invariant every earlier in 0..@position {
      spec id = history[earlier].id
      if access.is_admitted_to(id.case)
          and not _rest.has(id.case)
          and leads_to(history, earlier, @position) {
        any at in 0..@position { @open.has(at) and stands_for(history, access, at, earlier) }
      }
    }

    if access.is_admitted_to(case) { @open.extend(@lineage.last_ancestors_in(case, @position)) }
  }
}

// Walks back through the hidden ancestors. If there turn out to be many, it gives up and returns
// the one that it had come to, since an update is rewritten for each device and after each crash.
fn Search.walk(edit self) -> Int? {
  proved require @misses_nothing(none)
  claim @misses_nothing(result)
  claim if result is some(at) { @is_at_hidden(at) } else { @open.is_empty() }

  spec history = @journal.applied
  var steps_left = hidden_steps_per_chain * @lineage.chain_count()
  loop {
    invariant @misses_nothing(none)

    at = try @next_hidden()
    prerequisites = @journal.prerequisites(at)
    if prerequisites.size > steps_left { return at }

    prove every step in prerequisites { 0 <= step < at and leads_to(history, step, @position) } by {
      prove is_prerequisite(history, step, at) and leads_to(history, step, step)
      ancestry.chains_join(history, step, at, @position)
    }

    prove every earlier in 0..at {
      if leads_to(history, earlier, at) {
        any step in prerequisites { leads_to(history, earlier, step) }
      }
    }

    steps_left -= prerequisites.size
    @open.extend(prerequisites)
  }
}

// Takes the open ancestors in turn, and keeps each visible one that's needed, until it comes to a
// hidden one that isn't behind any of those.
fn Search.next_hidden(edit self) -> Int? {
  claim if result is some(at) { @is_at_hidden(at) } else { @open.is_empty() }
  claim if (old self).misses_nothing(none) { @misses_nothing(result) }
  claim if (old self).needs_no_hidden() { @needs_no_hidden() }

  loop {
    invariant if (old self).misses_nothing(none) { @misses_nothing(none) }
    invariant if (old self).needs_no_hidden() { @needs_no_hidden() }

    at = try @open.pop_latest()
    id = @journal.applied[at].id
    is_visible = @access.sees(id)
    is_accounted_for = @nearest.any(found => {
      @lineage.leads_to(at, found)
        and (not is_visible or @access.can_stand_for(@journal.applied[found].id, id))
    })

    if is_accounted_for { continue }
    if not is_visible { return at }
    @nearest.push(at)
  }
}

// Finishes a walk that gave up at `stopped_at`. A lookup takes the place of that hidden ancestor,
// and of every other that's still open.
fn Search.skip_hidden(edit self, visible: VisibleIndex, stopped_at: Int) {
  proved require visible.is_up_to_date(@lineage, @access)
  proved require @is_at_hidden(stopped_at), @misses_nothing(stopped_at)
  claim @misses_nothing(none) and @open.is_empty()

  @open.extend(@lineage.last_ancestors(visible.positions, @position, before: stopped_at))
  while @next_hidden() is not none {
    invariant @needs_no_hidden()
  }
}
