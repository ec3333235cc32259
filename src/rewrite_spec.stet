// What a rewritten copy of an update tells a device, and for how long it stays right.
part of wall

// Whether a device can use `held` in place of the history's update with its id.
pub spec fn is_faithful(history: [Update], access: Access, held: Update) -> Bool {
  any position in 0..history.size {
    history[position].id == held.id
      and are_visible_ancestors(history, position, access.cases, held.after)
      and imply_visible_ancestors(history, position, access, held.after)
  }
}

// Whether a copy has its author's text, and its author's mark unless that's hidden.
pub spec fn has_contents(history: [Update], access: Access, sent: Update) -> Bool {
  any original in history {
    original.id == sent.id
      and original.text == sent.text
      and access.visible_mark(original.re) == sent.re
  }
}

// Whether this is a visible update of the history, with its own text and any visible mark, and with
// just the visible ancestors that no later one implies, in order of identifier, as prerequisites.
pub spec fn is_rewritten(history: [Update], access: Access, sent: Update) -> Bool {
  opaque

  access.cases.has(sent.id.case)
    and has_contents(history, access, sent)
    and is_faithful(history, access, sent)
    and are_all_needed(history, access, sent.after)
    and sent.after.strictly_sorted((one, other) => one < other)
}

// Whether the first `count` of `applied` include every visible ancestor of the update with this id.
pub spec fn has_visible_ancestors(
  history: [Update],
  cases: Set<Text>,
  id: UpdateId,
  applied: [Update],
  count: Int,
) -> Bool {
  every position, update in history {
    every earlier in 0..position {
      if update.id == id
          and cases.has(history[earlier].id.case)
          and leads_to(history, earlier, position) {
        any at in 0..applied.size { at < count and applied[at].id == history[earlier].id }
      }
    }
  }
}

// What `is_rewritten` says, in terms of identifiers alone.
pub proof fn names_latest_visible(history: [Update], access: Access, sent: Update) {
  require is_in_order(history), is_rewritten(history, access, sent)
  claim access.cases.has(sent.id.case)
    and sent.after.strictly_sorted((first, second) => first < second)
  claim has_contents(history, access, sent)
  claim every id in sent.after {
    access.cases.has(id.case) and is_ancestor(history, id, sent.id)
  }

  claim every id in sent.after {
    every other in sent.after {
      not (is_ancestor(history, id, other) and access.implies(other, id))
    }
  }

  claim every id: UpdateId {
    if access.cases.has(id.case) and is_ancestor(history, id, sent.id) {
      any latest in sent.after {
        id == latest or (is_ancestor(history, id, latest) and access.implies(latest, id))
      }
    }
  }

  unfold is_rewritten(history, access, sent)
}

// An update waits only while one of its visible ancestors hasn't been applied.
pub proof fn waits_only_for_visible_ancestors(
  history: [Update],
  access: Access,
  device: Journal,
  held: Update,
) {
  require device.waiting.has(held), is_faithful(history, access, held)
  claim not has_visible_ancestors(
    history, access.cases, held.id, device.applied, device.applied.size,
  )
}

// A redacted copy that a change of walls doesn't outdate is just what the relay would now send.
pub proof fn survives_change(
  history: [Update],
  before: Access,
  after: Access,
  change: WallChange,
  sent: Update,
) {
  require is_rewritten(history, before, sent), after.results_from(before, change)
  require not change.outdates(:update(change.redacted(sent)))
  claim is_rewritten(history, after, change.redacted(sent))
}

// A copy that's right for what one relay had applied is right for any history that includes that.
pub proof fn stays_rewritten(history: [Update], whole: [Update], access: Access, sent: Update) {
  require is_part_of(history, whole), is_rewritten(history, access, sent)
  claim is_rewritten(whole, access, sent)

  prove every here in 0..history.size {
    every there in 0..whole.size {
      if history[here].id == whole[there].id { has_same_past(history, here, whole, there) }
    }
  } by {
    past_is_shared(history, here, whole, there)
  }

  prove has_contents(whole, access, sent)

  // So the three things that are asked of its prerequisites carry over.
  prove are_all_needed(whole, access, sent.after)

  // They're visible ancestors, and they imply all of the others.
  prove every there in 0..whole.size {
    if whole[there].id == sent.id {
      are_visible_ancestors(whole, there, access.cases, sent.after)
    }
  }

  prove every there in 0..whole.size {
    if whole[there].id == sent.id { imply_visible_ancestors(whole, there, access, sent.after) }
  }
}
