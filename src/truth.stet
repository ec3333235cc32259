// What an office's nodes may hold and send, given all that has been written. Nothing here runs.
//
// `written` is the true history: each update as its author made it, in order of writing.
import ./device { Device, is_unwritten }
import ./journal { is_in_order }
import ./link { Clearance }
import ./relay { Relay }
import ./update { Message, Update }
import ./wall { is_rewritten }

pub spec fn is_true_message(written: [Update], clearance: Clearance, message: Message) -> Bool {
  clearance.covers_message(message)
    and if message is :update(update) { clearance.is_true_copy(written, update) }
}

// A relay never holds a rewritten copy, which would have lost some of the order.
pub spec fn is_true_relay(written: [Update], relay: Relay) -> Bool {
  every held in relay.journal.held() { written.has(held) }
}

// A device holds its own writes, and rewritten copies that it knows better than to send back.
pub spec fn may_hold(written: [Update], device: Device, held: Update) -> Bool {
  (is_rewritten(written, device.cases, held) and device.link.confirmed.has(held.id))
    or (written.has(held)
      and device.cases.has(held.id.case)
      and every id in held.after { device.cases.has(id.case) })
}

pub spec fn is_true_device(written: [Update], device: Device) -> Bool {
  (every held in device.journal.held() { may_hold(written, device, held) })
    and every update in written {
      not is_unwritten(device.name, device.write_counts, update.id)
    }
}

// A rewritten copy names only visible updates that have been written.
pub proof fn names_what_was_written(written: [Update], cases: Set<Text>, held: Update) {
  require is_rewritten(written, cases, held)
  claim cases.has(held.id.case) and any update in written { update.id == held.id }
  claim every id in held.after {
    cases.has(id.case) and any update in written { update.id == id }
  }

  unfold is_rewritten(written, cases, held)
}

// A new write spoils none of the copies that have been made.
pub proof fn copies_stay_true(written: [Update], update: Update) {
  require is_in_order(written), is_in_order(written + [update])
  claim every cases: Set<Text> {
    every held: Update {
      if is_rewritten(written, cases, held) { is_rewritten(written + [update], cases, held) }
    }
  } by {
    wall.stays_rewritten(written, written + [update], cases, held)
  }
}

pub proof fn holds_what_was_written(written: [Update], device: Device) {
  require is_true_device(written, device)
  claim every held in device.journal.held() {
    device.cases.has(held.id.case) and any update in written { update.id == held.id }
  } by {
    if not written.has(held) { names_what_was_written(written, device.cases, held) }
  }
}
