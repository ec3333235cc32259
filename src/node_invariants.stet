// What an office's nodes may hold and send, given all that has been written. Nothing here runs.
//
// `written` is the true history: each update as its author made it, in order of writing.
import ./access { Access, WallChange }
import ./ancestry { is_ancestor, is_part_of, leads_to }
import ./applied_order { has_own_writes, is_true_past, is_true_to }
import ./clearance { Clearance }
import ./device { Device, is_unwritten }
import ./journal { is_in_order }
import ./lineage { count_written_by }
import ./network { redacted }
import ./relay { Relay }
import ./update { Envelope, Message, Update, UpdateId }
import ./wall { is_rewritten }

pub spec fn is_true_message(written: [Update], clearance: Clearance, message: Message) -> Bool {
  clearance.message_may_go_out(message)
    and if message is :update(update) { clearance.is_true_copy(written, update) }
}

// A relay never holds a rewritten copy, which would have lost some of the order.
pub spec fn is_true_relay(written: [Update], relay: Relay) -> Bool {
  every held in relay.journal.applied_and_waiting() { written.has(held) }
}

// A device holds its own writes, and rewritten copies that it knows better than to send back. Those
// that are waiting are right for its present walls.
pub spec fn is_true_device(written: [Update], device: Device) -> Bool {
  (every held in device.journal.applied {
    device.link.confirmed.has(held.id) or (written.has(held) and held.id.author == device.name)
  })
    and (every held in device.journal.waiting {
      is_rewritten(written, device.access, held) and device.link.confirmed.has(held.id)
    })
    and is_true_past(written, device.access, device.applied_at_change, device.journal.applied)
    and lists_writes(written, device.name, device.writes)
    and every update in written {
      not is_unwritten(device.name, device.write_counts, update.id)
    }
}

// Whether these are just the author's updates, each after the last.
pub spec fn lists_writes(written: [Update], author: Text, writes: [UpdateId]) -> Bool {
  opaque

  (every update in written { update.id.author != author or writes.has(update.id) })
    and every later, id in writes {
      id.author == author
        and (any update in written { update.id == id })
        and every earlier in 0..later { is_ancestor(written, writes[earlier], id) }
    }
}

// A rewritten copy names only visible updates that have been written.
pub proof fn names_what_was_written(written: [Update], access: Access, held: Update) {
  require is_rewritten(written, access, held)
  claim access.cases.has(held.id.case) and any update in written { update.id == held.id }
  claim every id in held.after {
    access.cases.has(id.case) and any update in written { update.id == id }
  }
}

// A new write spoils none of the copies that have been made.
pub proof fn copies_stay_true(written: [Update], update: Update) {
  require is_in_order(written), is_in_order(written + [update])
  claim every access: Access {
    every held: Update {
      if is_rewritten(written, access, held) { is_rewritten(written + [update], access, held) }
    }
  } by {
    wall.stays_rewritten(written, written + [update], access, held)
  }
}

pub proof fn message_survives_change(
  written: [Update],
  before: Access,
  after: Access,
  change: WallChange,
  sent: Envelope,
) {
  spec message = redacted(sent, sent.to, change).message

  require after.results_from(before, change), is_true_message(written, :only(before), sent.message)
  require not change.outdates(message)

  claim is_true_message(written, :only(after), message)

  // Only an update is rewritten for the walls. An ack just has to be visible.
  if sent.message is :update(update) {
    wall.survives_change(written, before, after, change, update)
  }
}

pub proof fn holds_what_was_written(written: [Update], device: Device) {
  require is_true_device(written, device)
  claim every held in device.journal.applied { is_true_to(written, held) }
  claim every held in device.journal.applied_and_waiting() {
    (device.access.cases.has(held.id.case) or device.access.changed.has(held.id.case))
      and any update in written { update.id == held.id }
  }
}

// Whether `after` is the device once it has made this write, as `Device.write` claims.
pub spec fn has_written(before: Device, after: Device, update: Update) -> Bool {
  after.name == before.name
    and identical(after.access, before.access)
    and identical(after.link, before.link)
    and after.applied_at_change == before.applied_at_change
    and after.journal.applied == before.journal.applied + [update]
    and after.journal.waiting == before.journal.waiting
    and after.writes == before.writes + [update.id]
    and update.id.author == before.name
    and before.access.cases.has(update.id.case)
    and (every id in update.after { before.journal.has_applied(id) })
    and (every at in 0..after.journal.applied.size {
      leads_to(after.journal.applied, at, after.journal.applied.size - 1)
    })
    and every id: UpdateId {
      is_unwritten(after.name, after.write_counts, id)
        == (is_unwritten(before.name, before.write_counts, id) and id != update.id)
    }
}

// A write follows all that its device had applied, in the true history too.
pub proof fn author_stays_true(written: [Update], before: Device, after: Device, update: Update) {
  spec longer = written + [update]
  spec applied = after.journal.applied

  require is_in_order(written), is_in_order(longer), is_true_device(written, before)
  require has_own_writes(written, before.name, before.journal.applied),
    has_written(before, after, update)

  claim is_true_device(longer, after)
  claim every at, earlier in written {
    if before.journal.has_applied(earlier.id) { leads_to(longer, at, written.size) }
  }

  applied_order.takes_own_write(
    written, before.access, before.applied_at_change, before.journal.applied, update,
  )
  copies_stay_true(written, update)
  prove every at in 0..applied.size - 1 { is_ancestor(longer, applied[at].id, update.id) } by {
    applied_order.order_is_true(longer, applied, at, applied.size - 1)
  }

  writes_grow(written, update, before.name, before.writes)
}

proof fn writes_grow(written: [Update], update: Update, author: Text, writes: [UpdateId]) {
  spec longer = written + [update]

  require is_in_order(longer), lists_writes(written, author, writes)
  require every earlier in written {
    if earlier.id.author == author and update.id.author == author {
      is_ancestor(longer, earlier.id, update.id)
    }
  }

  claim if update.id.author == author {
    lists_writes(longer, author, writes + [update.id])
  } else {
    lists_writes(longer, author, writes)
  }

  ancestry.ancestors_are_fixed(written, longer)
}

pub proof fn other_device_stays_true(written: [Update], device: Device, update: Update) {
  require is_in_order(written), is_in_order(written + [update]), is_true_device(written, device)
  require update.id.author != device.name
  claim is_true_device(written + [update], device)

  applied_order.survives_any_write(
    written,
    written + [update],
    device.access,
    device.applied_at_change,
    device.journal.applied,
  )
  copies_stay_true(written, update)
  writes_grow(written, update, device.name, device.writes)
}

// The conditions on `after` are what `Device.receive` claims.
pub proof fn recipient_stays_true(
  written: [Update],
  before: Device,
  after: Device,
  message: Message,
) {
  require is_in_order(written), is_true_device(written, before)
  require has_own_writes(written, before.name, before.journal.applied)
  require is_true_message(written, :only(before.access), message)
  require after.name == before.name, identical(after.access, before.access)
  require after.applied_at_change == before.applied_at_change, after.writes == before.writes
  require identical(after.write_counts, before.write_counts)
  require before.journal.applied.is_prefix_of(after.journal.applied)
  require every held in after.journal.applied_and_waiting() {
    before.journal.applied_and_waiting().has(held) or message == :update(held)
  }

  require every id in before.link.confirmed { after.link.confirmed.has(id) }
  require if message is :update(update) { after.link.confirmed.has(update.id) }
  claim is_true_device(written, after)

  prove every at in before.journal.applied.size..after.journal.applied.size {
    spec held = after.journal.applied[at]
    before.journal.waiting.has(held) or message == :update(held)
  } by {
    prove after.journal.applied_and_waiting()[at] == after.journal.applied[at]
    prove not before.journal.applied.has(after.journal.applied[at])
  }

  prove every held in after.journal.waiting {
    before.journal.waiting.has(held) or message == :update(held)
  } by {
    prove after.journal.applied_and_waiting().has(held) and not before.journal.applied.has(held)
  }

  applied_order.takes_copies(
    written, before.access, before.applied_at_change, before.journal.applied, after.journal.applied,
  )
}

// A relay has applied an author's earliest writes, so it's enough to say how many.
pub proof fn tally_is_true(written: [Update], history: [Update], author: Text, writes: [UpdateId]) {
  spec own = history.filter(update => update.id.author == author)
  spec count = count_written_by(history, author)

  require is_part_of(history, written), lists_writes(written, author, writes)

  claim count <= writes.size
  claim every at, id in writes {
    if at < count {
      any update in history { update.id == id }
    }
  }

  pigeonhole(own, update => update.id, writes)

  // A write that's missing would keep out all of the later ones, which leaves too few.
  prove every at, id in writes {
    if not history.any(update => update.id == id) { count <= at }
  } by {
    ancestry.has_all_ancestors(history, written)
    pigeonhole(own, update => update.id, writes[..at])
  }
}
