// The terms that claims about causal order use. Nothing here runs.
//
// A history is a list of updates as their authors wrote them, hidden ones included, such as those
// that a relay has applied. A number is a position in it.
import ./access { Access }
import ./journal { is_in_order }
import ./update { Update, UpdateId }

pub spec fn is_prerequisite(history: [Update], earlier: Int, later: Int) -> Bool {
  0 <= earlier < later < history.size and history[later].after.has(history[earlier].id)
}

// Whether a chain of prerequisites, through any cases, leads from one update to another. The chain
// may be empty, so an ancestor is an earlier update that leads to this one.
pub spec fn leads_to(history: [Update], earlier: Int, later: Int) -> Bool {
  decreases later - earlier
  claim if result { earlier <= later }

  earlier == later or any step in earlier..later {
    is_prerequisite(history, step, later) and leads_to(history, earlier, step)
  }
}

pub spec fn is_ancestor(history: [Update], first: UpdateId, second: UpdateId) -> Bool {
  any later in 0..history.size {
    history[later].id == second and any earlier in 0..later {
      history[earlier].id == first and leads_to(history, earlier, later)
    }
  }
}

// Whether an update is one of these, or an ancestor of one that implies it for this device.
pub spec fn is_implied_by_any(
  history: [Update],
  access: Access,
  earlier: Int,
  ids: [UpdateId],
) -> Bool {
  any later in 0..history.size {
    ids.has(history[later].id)
      and leads_to(history, earlier, later)
      and 0 <= earlier
      and access.implies(history[later].id, history[earlier].id)
  }
}

pub proof fn chains_join(history: [Update], first: Int, middle: Int, last: Int) {
  decreases last - middle

  about leads_to(history, first, middle), leads_to(history, middle, last)
  claim if leads_to(history, first, middle) and leads_to(history, middle, last) {
    leads_to(history, first, last)
  }

  prove every step in middle..last {
    if leads_to(history, first, middle) and leads_to(history, middle, step) {
      leads_to(history, first, step)
    }
  } by {
    chains_join(history, first, middle, step)
  }
}

// Later updates don't change what leads to an earlier one.
pub proof fn past_is_fixed(history: [Update], longer: [Update], earlier: Int, later: Int) {
  require history.is_prefix_of(longer), later < history.size
  decreases later - earlier
  claim leads_to(history, earlier, later) == leads_to(longer, earlier, later)

  prove every step in earlier..later {
    leads_to(history, earlier, step) == leads_to(longer, earlier, step)
      and is_prerequisite(history, step, later) == is_prerequisite(longer, step, later)
  } by {
    past_is_fixed(history, longer, earlier, step)
  }
}

pub proof fn ancestors_are_fixed(history: [Update], longer: [Update]) {
  require history.is_prefix_of(longer), is_in_order(longer)
  claim every update in history {
    every id: UpdateId {
      is_ancestor(history, id, update.id) == is_ancestor(longer, id, update.id)
    }
  }

  prove every later in 0..history.size {
    every earlier in 0..later {
      leads_to(history, earlier, later) == leads_to(longer, earlier, later)
    }
  }
}

// An update's ancestors are its prerequisites and theirs.
pub proof fn has_just_its_prerequisites(history: [Update], position: Int) {
  require is_in_order(history), 0 <= position < history.size

  spec update = history[position]
  claim every id in update.after { is_ancestor(history, id, update.id) }
  claim every id: UpdateId {
    if is_ancestor(history, id, update.id) {
      any step in update.after { step == id or is_ancestor(history, id, step) }
    }
  }
}

// Whether each update follows all of its author's earlier ones.
pub spec fn has_author_chains(history: [Update]) -> Bool {
  opaque

  every later, update in history {
    every earlier in 0..later {
      if history[earlier].id.author == update.id.author { leads_to(history, earlier, later) }
    }
  }
}

pub proof fn author_chains_grow(history: [Update], longer: [Update]) {
  require has_author_chains(history), history.is_prefix_of(longer), longer.size == history.size + 1
  require every at, earlier in history {
    if earlier.id.author == longer[history.size].id.author { leads_to(longer, at, history.size) }
  }

  claim has_author_chains(longer)

  prove every later in 0..history.size {
    every earlier in 0..later {
      leads_to(history, earlier, later) == leads_to(longer, earlier, later)
    }
  } by {
    past_is_fixed(history, longer, earlier, later)
  }
}

// Whether each of the first `count` updates is a prerequisite of another.
pub spec fn are_followed(updates: [Update], count: Int) -> Bool {
  every at, update in updates {
    if at < count {
      any other in updates { other.after.has(update.id) }
    }
  }
}

// If only the last update has no follower, every chain ends there.
pub proof fn all_lead_to_last(updates: [Update], first: Int) {
  require is_in_order(updates), are_followed(updates, updates.size - 1), 0 <= first < updates.size
  decreases updates.size - first
  claim every at in first..updates.size { leads_to(updates, at, updates.size - 1) }

  if first < updates.size - 1 {
    all_lead_to_last(updates, first + 1)
    prove leads_to(updates, first, first)
    prove any next in first + 1..updates.size { leads_to(updates, first, next) }
  }
}

// Each of these is an ancestor of the update at `position`, and is in one of the cases.
pub spec fn are_visible_ancestors(
  history: [Update],
  position: Int,
  cases: Set<Text>,
  ids: [UpdateId],
) -> Bool {
  every id in ids {
    cases.has(id.case) and any at in 0..history.size {
      at < position and history[at].id == id and leads_to(history, at, position)
    }
  }
}

// Each ancestor of the update at `position` that the device can see is implied by one of these.
pub spec fn imply_visible_ancestors(
  history: [Update],
  position: Int,
  access: Access,
  ids: [UpdateId],
) -> Bool {
  every at in 0..history.size {
    if at < position and access.cases.has(history[at].id.case) and leads_to(history, at, position) {
      is_implied_by_any(history, access, at, ids)
    }
  }
}

// None of these is implied by another. Until the device is admitted to a case, that means that no
// visible one is an ancestor of another.
pub spec fn are_all_needed(history: [Update], access: Access, ids: [UpdateId]) -> Bool {
  every later in 0..history.size {
    every earlier in 0..later {
      if ids.has(history[earlier].id) and ids.has(history[later].id) {
        not (leads_to(history, earlier, later)
          and access.implies(history[later].id, history[earlier].id))
      }
    }
  }
}

// Whether `whole` has all of a history's updates, though perhaps with concurrent ones swapped.
pub spec fn is_part_of(history: [Update], whole: [Update]) -> Bool {
  is_in_order(history) and is_in_order(whole) and every update in history { whole.has(update) }
}

// An update, which is `here` in a history and `there` in the whole, has the same ancestors in both.
pub spec fn has_same_past(history: [Update], here: Int, whole: [Update], there: Int) -> Bool {
  every ancestor in 0..whole.size {
    leads_to(whole, ancestor, there) == any at in 0..history.size {
      history[at].id == whole[ancestor].id and leads_to(history, at, here)
    }
  }
}

pub proof fn past_is_shared(history: [Update], here: Int, whole: [Update], there: Int) {
  require is_part_of(history, whole), 0 <= here < history.size, 0 <= there < whole.size
  require history[here] == whole[there]
  decreases here
  claim has_same_past(history, here, whole, there)

  prove every step in 0..here {
    every other in 0..whole.size {
      if history[step].id == whole[other].id { has_same_past(history, step, whole, other) }
    }
  } by {
    past_is_shared(history, step, whole, other)
  }

  // The update has the same prerequisites in both.
  prove every step in 0..here {
    if is_prerequisite(history, step, here) {
      any other in 0..there {
        history[step].id == whole[other].id and is_prerequisite(whole, other, there)
      }
    }
  }

  prove every other in 0..there {
    if is_prerequisite(whole, other, there) {
      any step in 0..here {
        history[step].id == whole[other].id and is_prerequisite(history, step, here)
      }
    }
  }

  prove every other in 0..there {
    every ancestor in 0..whole.size {
      if is_prerequisite(whole, other, there) and leads_to(whole, ancestor, other) {
        any at in 0..history.size {
          history[at].id == whole[ancestor].id and leads_to(history, at, here)
        }
      }
    }
  }
}

pub proof fn has_all_ancestors(history: [Update], whole: [Update]) {
  require is_part_of(history, whole)
  claim every update in history {
    every id: UpdateId {
      if is_ancestor(whole, id, update.id) {
        any ancestor in history { ancestor.id == id }
      }
    }
  }

  prove every here in 0..history.size {
    every there in 0..whole.size {
      if history[here].id == whole[there].id { has_same_past(history, here, whole, there) }
    }
  } by {
    past_is_shared(history, here, whole, there)
  }
}
