// The acks that a link owes its peer. An update that's only waiting isn't acknowledged yet, since a
// crash would lose it.
import ./clearance { Clearance }
import ./journal { Journal }
import ./lineage { Lineage, count_written_by }
import ./update { Message, UpdateId }

pub type Acks { pub readonly owed: Set<UpdateId> = Set() }

pub fn Acks.new() -> Acks { Acks {} }

pub fn Acks.owe(edit self, id: UpdateId) { @owed.add(id) }

// Returns the acks that are due, and stops owing them.
pub fn Acks.take_for_relay(edit self, journal: Journal) -> List<Message> {
  claim @are_rest_of(old self, journal)
  claim every message: Message {
    result.has(message) == (message is :ack(id) and (old @owed).has(id) and journal.has_applied(id))
  }

  if @owed.is_empty() { return [] }

  messages = @owed.filter_map(id => if journal.has_applied(id) { Message.ack(id) } else { none })
  @forget_applied(journal)
  messages
}

// Returns the acks that are due, and stops owing them. One tally takes the place of all those that
// can't be named to the device, which is called `peer`.
pub fn Acks.take_for_device(
  edit self,
  journal: Journal,
  lineage: Lineage,
  peer: Text,
  clearance: Clearance,
) -> List<Message> {
  proved require lineage.history == journal.applied
  claim @are_rest_of(old self, journal)
  claim every message in result {
    match message {
      :update(_) => false
      :ack(id) => (old @owed).has(id) and journal.has_applied(id) and clearance.may_go_out(id)
      :tally(count) => count == count_written_by(journal.applied, peer)
    }
  }

  claim every id in old @owed {
    if journal.has_applied(id) {
      if clearance.may_go_out(id) { result.has(:ack(id)) } else { result.last() is some(:tally(_)) }
    }
  }

  if @owed.is_empty() { return [] }

  var messages = List<Message>(), owes_tally = false
  for id in @owed {
    invariant every done in @owed {
      if journal.has_applied(done) and not _rest.has(done) {
        if clearance.may_go_out(done) { messages.has(:ack(done)) } else { owes_tally }
      }
    }

    if not journal.has_applied(id) { continue }
    if clearance.lets_out(id) { messages.push(:ack(id)) } else { owes_tally = true }
  }

  if owes_tally { messages.push(:tally(lineage.count_applied_writes_by(peer))) }
  @forget_applied(journal)
  messages
}

// Whether these are what's left of the acks owed `before`, once those that were due have gone.
pub spec fn Acks.are_rest_of(self, before: Acks, journal: Journal) -> Bool {
  every id: UpdateId {
    @owed.has(id) == (before.owed.has(id) and not journal.has_applied(id))
  }
}

fn Acks.forget_applied(edit self, journal: Journal) {
  @owed.retain(id => not journal.has_applied(id))
}

// An update that the journal has dropped may never be applied, so its ack would be owed for good.
pub fn Acks.forget_dropped(edit self, journal: Journal) {
  @owed.retain(id => journal.has_applied(id) or journal.is_waiting(id))
}

pub fn Acks.clear(edit self) { @owed.clear() }
