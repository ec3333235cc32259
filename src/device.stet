// A staff member's device. It knows only its own cases, and talks only to its relay.
import ./journal { Journal }
import ./link { Link }
import ./update { Envelope, Update, UpdateId }

pub type Device {
  pub readonly name: Text,
  pub readonly cases: Set<Text>,
  pub readonly link: Link,
  pub readonly journal: Journal = Journal(),
  write_counts: Map<Text, Int> = Map(),  // By case.
  last_write: Size = 0,                  // Its position in the journal, or 0 before the first.
}
  claim @link.history.is_prefix_of(@journal.applied)

pub fn Device.new(name: Str, relay: Str, take cases: Set<Text>) -> Device {
  Device { name, cases, link: Link(relay, :every_case) }
}

// Makes and applies an update that follows everything the device has applied. Returns none if the
// case isn't one of its own.
pub fn Device.write(edit self, case: Str, text: Str) -> Update? {
  if not @cases.has(case) { return none }

  @write_counts.increment(case)
  id = UpdateId { case, author: @name, number: @write_counts[case] }

  // The last write already follows everything before it.
  update = Update { id, text, after: latest(@journal.applied[@last_write..]) }
  @last_write = @journal.applied.size
  @journal.receive(update)
  update
}

// The updates that aren't a prerequisite of any of the others.
fn latest(updates: [Update]) -> List<UpdateId> {
  followed = Set.of(updates.flat_map(update => update.after))
  updates.map(update => update.id).filter(id => not followed.has(id)).sorted()
}

pub fn Device.receive(edit self, envelope: Envelope) {
  require envelope.from == @link.peer

  @link.receive(edit @journal, envelope.message)
}

pub fn Device.send(edit self, now: Int) -> List<Envelope> {
  // The relay is sent the updates and acks that are due to it.
  claim @link.offers_oldest_needed(@journal.applied)
  claim every offer in @link.in_flight {
    result.has(Envelope { from: @name, to: @link.peer, message: :update(offer.update) })
      or ((old @link.in_flight).has(offer) and now < offer.send_at)
  }

  claim every id in old @link.acks_owed {
    if @journal.has_applied(id) {
      result.has(Envelope { from: @name, to: @link.peer, message: :ack(id) })
    }
  }

  messages = @link.send(@journal, now)
  messages.map(message => Envelope { from: @name, to: @link.peer, message })
}

// Forgets what isn't on disk.
pub fn Device.crash(edit self) {
  @journal.crash()
  @link.crash()
}
