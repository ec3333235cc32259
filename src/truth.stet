// What an office's nodes may hold and send, given all that has been written. Nothing here runs.
//
// `written` is the true history: each update as its author made it, in order of writing.
import ./ancestry { is_prerequisite, leads_to }
import ./device { Device, is_unwritten }
import ./journal { is_in_order }
import ./link { Clearance }
import ./relay { Relay }
import ./update { Message, Update }
import ./wall { is_faithful, is_rewritten }

pub spec fn is_true_message(written: [Update], clearance: Clearance, message: Message) -> Bool {
  clearance.covers_message(message)
    and if message is :update(update) { clearance.is_true_copy(written, update) }
}

// A relay never holds a rewritten copy, which would have lost some of the order.
pub spec fn is_true_relay(written: [Update], relay: Relay) -> Bool {
  every held in relay.journal.held() { written.has(held) }
}

// A device holds its own writes, and rewritten copies that it knows better than to send back.
pub spec fn may_hold(written: [Update], device: Device, held: Update) -> Bool {
  (is_rewritten(written, device.access.cases, held) and device.link.confirmed.has(held.id))
    or (written.has(held)
      and device.access.cases.has(held.id.case)
      and every id in held.after { device.access.cases.has(id.case) })
}

pub spec fn is_true_device(written: [Update], device: Device) -> Bool {
  (every held in device.journal.held() { may_hold(written, device, held) })
    and every update in written {
      not is_unwritten(device.name, device.write_counts, update.id)
    }
}

// A rewritten copy names only visible updates that have been written.
pub proof fn names_what_was_written(written: [Update], cases: Set<Text>, held: Update) {
  require is_rewritten(written, cases, held)
  claim cases.has(held.id.case) and any update in written { update.id == held.id }
  claim every id in held.after {
    cases.has(id.case) and any update in written { update.id == id }
  }
}

// A new write spoils none of the copies that have been made.
pub proof fn copies_stay_true(written: [Update], update: Update) {
  require is_in_order(written), is_in_order(written + [update])
  claim every cases: Set<Text> {
    every held: Update {
      if is_rewritten(written, cases, held) { is_rewritten(written + [update], cases, held) }
    }
  } by {
    wall.stays_rewritten(written, written + [update], cases, held)
  }
}

pub proof fn holds_what_was_written(written: [Update], device: Device) {
  require is_true_device(written, device)
  claim every held in device.journal.held() {
    device.access.cases.has(held.id.case) and any update in written { update.id == held.id }
  }
}

pub proof fn holds_faithful_copies(written: [Update], device: Device) {
  require is_in_order(written), is_true_device(written, device)
  claim every held in device.journal.held() { is_faithful(written, device.access.cases, held) } by {
    if not is_rewritten(written, device.access.cases, held)
        and written.find(held) is some(position) {
      wall.own_update_is_faithful(written, device.access.cases, position)
    }
  }
}

// Whether every chain that leads to `here` among some copies also leads to `there` in the truth.
spec fn has_true_past(copies: [Update], here: Int, written: [Update], there: Int) -> Bool {
  every at, held in copies {
    every position, original in written {
      if held.id == original.id and leads_to(copies, at, here) {
        leads_to(written, position, there)
      }
    }
  }
}

// Rewriting makes up no order.
proof fn past_is_true(
  written: [Update],
  cases: Set<Text>,
  copies: [Update],
  here: Int,
  there: Int,
) {
  require is_in_order(written),
    is_in_order(copies),
    0 <= here < copies.size,
    0 <= there < written.size
  require copies[here].id == written[there].id,
    every held in copies { is_faithful(written, cases, held) }
  decreases here
  claim has_true_past(copies, here, written, there)

  prove every step in 0..here {
    every other in 0..written.size {
      if copies[step].id == written[other].id { has_true_past(copies, step, written, other) }
    }
  } by {
    past_is_true(written, cases, copies, step, other)
  }

  prove every step in 0..here {
    if is_prerequisite(copies, step, here) {
      any other in 0..there {
        copies[step].id == written[other].id and leads_to(written, other, there)
      }
    }
  }
}

// If a device's last update follows all of its others, it does so in the true history too.
pub proof fn last_follows_all(written: [Update], device: Device, earlier: Int, last: Int) {
  spec applied = device.journal.applied

  require is_in_order(written), is_true_device(written, device), 0 <= earlier <= last < written.size
  require applied.last() == written[last],
    every at in 0..applied.size { leads_to(applied, at, applied.size - 1) }

  claim if device.journal.has_applied(written[earlier].id) { leads_to(written, earlier, last) }

  holds_faithful_copies(written, device)
  past_is_true(written, device.access.cases, applied, applied.size - 1, last)
}
