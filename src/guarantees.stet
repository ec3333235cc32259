// What a device gets from the wall and its journal together. The first two theorems are about a
// journal that holds faithful copies of a history's updates. The next two, with the claims of
// `rewrite`, say which copies are faithful.
part of wall

// Whether a device that sees `cases` can use `held` in place of the history's update with its id.
pub spec fn is_faithful(history: [Update], cases: Set<Text>, held: Update) -> Bool {
  any position in 0..history.size {
    history[position].id == held.id
      and are_visible_ancestors(history, position, cases, held.after)
      and imply_visible_ancestors(history, position, cases, held.after)
  }
}

// Whether this is a visible update of the history, with its own text, and with its latest visible
// ancestors, in order of identifier, as its prerequisites.
pub spec fn is_rewritten(history: [Update], cases: Set<Text>, sent: Update) -> Bool {
  opaque

  cases.has(sent.id.case)
    and (any original in history { original.id == sent.id and original.text == sent.text })
    and is_faithful(history, cases, sent)
    and are_concurrent(history, sent.after)
    and sent.after.strictly_sorted((one, other) => one < other)
}

// Whether the first `count` of `applied` include every visible ancestor of the update with this id.
pub spec fn has_visible_ancestors(
  history: [Update],
  cases: Set<Text>,
  id: UpdateId,
  applied: [Update],
  count: Int,
) -> Bool {
  every position, update in history {
    every earlier in 0..position {
      if update.id == id
          and cases.has(history[earlier].id.case)
          and leads_to(history, earlier, position) {
        any at in 0..applied.size { at < count and applied[at].id == history[earlier].id }
      }
    }
  }
}

// An update is applied after all of its visible ancestors, whatever links them.
pub proof fn applies_in_causal_order(
  history: [Update],
  cases: Set<Text>,
  device: Journal,
  at: Int,
) {
  require is_in_order(history), 0 <= at < device.applied.size
  require every held in device.applied { is_faithful(history, cases, held) }
  decreases at
  claim has_visible_ancestors(history, cases, device.applied[at].id, device.applied, at)

  prove every before in 0..at {
    has_visible_ancestors(history, cases, device.applied[before].id, device.applied, before)
  } by {
    applies_in_causal_order(history, cases, device, before)
  }
}

// An update waits only while one of its visible ancestors hasn't been applied.
pub proof fn waits_only_for_visible_ancestors(
  history: [Update],
  cases: Set<Text>,
  device: Journal,
  held: Update,
) {
  require device.waiting.has(held), is_faithful(history, cases, held)
  claim not has_visible_ancestors(history, cases, held.id, device.applied, device.applied.size)
}

// What a device wrote itself names only its own cases, so it needs no rewriting.
pub proof fn own_update_is_faithful(history: [Update], cases: Set<Text>, position: Int) {
  require is_in_order(history), 0 <= position < history.size
  require every id in history[position].after { cases.has(id.case) }
  claim is_faithful(history, cases, history[position])
}

// A copy that's right for what one relay had applied is right for any history that includes that.
pub proof fn stays_rewritten(history: [Update], whole: [Update], cases: Set<Text>, sent: Update) {
  require is_part_of(history, whole), is_rewritten(history, cases, sent)
  claim is_rewritten(whole, cases, sent)

  prove every here in 0..history.size {
    every there in 0..whole.size {
      if history[here].id == whole[there].id { has_same_past(history, here, whole, there) }
    }
  } by {
    past_is_shared(history, here, whole, there)
  }

  // So the three things that are asked of its prerequisites carry over.
  prove are_concurrent(whole, sent.after)
  prove every there in 0..whole.size {
    if whole[there].id == sent.id { are_visible_ancestors(whole, there, cases, sent.after) }
  }

  prove every there in 0..whole.size {
    if whole[there].id == sent.id { imply_visible_ancestors(whole, there, cases, sent.after) }
  }
}
