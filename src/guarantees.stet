// What a device gets from the wall and its journal together. The first two theorems are about a
// journal that holds faithful copies of a history's updates. The next two, with the claims of
// `rewrite`, say which copies are faithful.
part of wall

// Whether a device that sees `cases` can use `held` in place of the history's update with its id.
pub spec fn is_faithful(history: [Update], cases: Set<Text>, held: Update) -> Bool {
  any position in 0..history.size {
    history[position].id == held.id
      and are_visible_ancestors(history, position, cases, held.after)
      and imply_visible_ancestors(history, position, cases, held.after)
  }
}

// Whether the first `count` of `applied` include every visible ancestor of the update with this id.
pub spec fn has_visible_ancestors(
  history: [Update],
  cases: Set<Text>,
  id: UpdateId,
  applied: [Update],
  count: Int,
) -> Bool {
  every position, update in history {
    every earlier in 0..position {
      if update.id == id
          and cases.has(history[earlier].id.case)
          and leads_to(history, earlier, position) {
        any at in 0..applied.size { at < count and applied[at].id == history[earlier].id }
      }
    }
  }
}

// An update is applied after all of its visible ancestors, whatever links them.
pub proof fn applies_in_causal_order(
  history: [Update],
  cases: Set<Text>,
  device: Journal,
  at: Int,
) {
  require is_in_order(history), 0 <= at < device.applied.size
  require every held in device.applied { is_faithful(history, cases, held) }
  decreases at
  claim has_visible_ancestors(history, cases, device.applied[at].id, device.applied, at)

  prove every before in 0..at {
    has_visible_ancestors(history, cases, device.applied[before].id, device.applied, before)
  } by {
    applies_in_causal_order(history, cases, device, before)
  }
}

// An update waits only while one of its visible ancestors hasn't been applied.
pub proof fn waits_only_for_visible_ancestors(
  history: [Update],
  cases: Set<Text>,
  device: Journal,
  held: Update,
) {
  require device.waiting.has(held), is_faithful(history, cases, held)
  claim not has_visible_ancestors(history, cases, held.id, device.applied, device.applied.size)
}

// What a device wrote itself names only its own cases, so it needs no rewriting.
pub proof fn own_update_is_faithful(history: [Update], cases: Set<Text>, position: Int) {
  require is_in_order(history), 0 <= position < history.size
  require every id in history[position].after { cases.has(id.case) }
  claim is_faithful(history, cases, history[position])
}

// A copy that was sent earlier stays faithful as its relay applies more updates.
pub proof fn stays_faithful(history: [Update], longer: [Update], cases: Set<Text>, held: Update) {
  require history.is_prefix_of(longer), is_faithful(history, cases, held)
  claim is_faithful(longer, cases, held)

  prove every later in 0..history.size {
    every earlier in 0..history.size {
      leads_to(history, earlier, later) == leads_to(longer, earlier, later)
    }
  } by {
    past_is_fixed(history, longer, later)
  }
}

proof fn past_is_fixed(history: [Update], longer: [Update], later: Int) {
  require history.is_prefix_of(longer), 0 <= later < history.size
  decreases later
  claim every earlier in 0..history.size {
    leads_to(history, earlier, later) == leads_to(longer, earlier, later)
  }

  prove every step in 0..later {
    every earlier in 0..history.size {
      leads_to(history, earlier, step) == leads_to(longer, earlier, step)
    }
  } by {
    past_is_fixed(history, longer, step)
  }
}
