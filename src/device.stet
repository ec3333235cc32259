// A staff member's device. It knows only its own cases, and talks only to its relay.
import ./access { Access, WallChange }
import ./ancestry { all_lead_to_last, are_followed, leads_to }
import ./journal { Journal }
import ./link { Link }
import ./update { Envelope, Mark, Message, Update, UpdateId }

pub type Device {
  pub readonly name: Text,
  pub readonly access: Access,
  pub readonly link: Link,
  pub readonly journal: Journal = Journal(),
  pub readonly write_counts: Map<Text, Int> = Map(),  // By case.
  pub readonly writes: List<UpdateId> = [],  // In all cases, oldest first.
  tallied: Size = 0,  // How many of those a tally has acknowledged.
  last_write: Size = 0,  // Its position in the journal, or 0 before the first.

  // How many updates it had applied when its walls last changed.
  pub readonly applied_at_change: ProofOnly<Int> = proof_only(0),
}
  claim @link.clearance is :every_case and @access.device == @name
  claim every method { @name == old @name and @link.peer == old @link.peer }
  claim every method except [change_wall] {
    identical(@access, old @access) and @applied_at_change == old @applied_at_change
  }
  claim @applied_at_change <= @journal.applied.size
  claim @link.outbox.history.is_prefix_of(@journal.applied)
  claim @last_write <= @journal.applied.size and are_followed(@journal.applied, @last_write)

  // It holds no mention of a write that it has yet to make.
  claim every held in @journal.applied_and_waiting() {
    not names_unwritten(@name, @write_counts, held)
  }
  claim every method except [write] {
    identical(@write_counts, old @write_counts) and @writes == old @writes
  }
  claim @tallied <= @writes.size and every id in @writes[..@tallied] { @link.confirmed.has(id) }

  // Nothing that it has applied is ever lost or changed.
  claim every method { (old @journal.applied).is_prefix_of(@journal.applied) }

// Whether this is an identifier that the author has yet to give out.
pub spec fn is_unwritten(author: Text, write_counts: Map<Text, Int>, id: UpdateId) -> Bool {
  id.author == author and id.number > (write_counts.get(id.case) else 0)
}

spec fn names_unwritten(author: Text, write_counts: Map<Text, Int>, update: Update) -> Bool {
  is_unwritten(author, write_counts, update.id)
    or update.after.any(id => is_unwritten(author, write_counts, id))
}

pub fn Device.new(name: Str, relay: Str, take cases: Set<Text>) -> Device {
  Device { name, access: Access(name, cases), link: Link(relay, :every_case) }
}

pub spec fn Device.may_write(self, case: Str, re: Mark?) -> Bool {
  @access.cases.has(case)
    and if re is some(mark) {
      @access.cases.has(mark.case) and any update in @journal.applied { update.id == mark.value }
    }
}

// Makes and applies an update that follows everything the device has applied. Returns none if the
// case isn't one of its own, or if it's a reply to an update that's sealed or hasn't been applied.
pub fn Device.write(edit self, case: Str, text: Str, re: Mark? = none) -> Update? {
  claim (result is not none) == @may_write(case, re)
  claim if result is none { identical(self, old self) }
  claim identical(@link, old @link) and @journal.waiting == old @journal.waiting
  claim if result is some(update) {
    update.id.case == case
      and update.id.author == @name
      and update.text == text
      and update.re == re
      and @journal.applied == old @journal.applied + [update]
      and @writes == old @writes + [update.id]
  }

  // Its identifier is new, and counts only the author's writes in this case.
  claim if result is some(update) {
    not (old @journal).is_applied_or_waiting(update.id)
      and update.id.number == ((old @write_counts).get(case) else 0) + 1
  }

  claim if result is some(update) {
    every id: UpdateId {
      is_unwritten(@name, @write_counts, id)
        == (is_unwritten(@name, old @write_counts, id) and id != update.id)
    }
  }

  // It follows everything that the device had applied, and nothing else.
  claim if result is some(update) {
    every id in update.after { (old @journal).has_applied(id) }
  }

  claim if result is not none {
    every at in 0..@journal.applied.size {
      leads_to(@journal.applied, at, @journal.applied.size - 1)
    }
  }

  if not @access.cases.has(case) { return none }
  if re is some(mark) and not (@access.sees(mark.value) and @journal.has_applied(mark.value)) {
    return none
  }

  @write_counts.get_or_insert(case, 0) += 1
  id = UpdateId { case, author: @name, number: @write_counts[case] }

  // The last write already follows everything before it.
  update = Update { id, text, after: latest(@journal.applied[@last_write..]), re }
  prove every earlier in update.after {
    @journal.has_applied(earlier) and not is_unwritten(@name, @write_counts, earlier)
  }

  prove every held in @journal.applied_and_waiting() {
    held.id != id and not held.after.has(id) and not names_unwritten(@name, @write_counts, held)
  }

  @writes.push(id)
  @last_write = @journal.applied.size
  @journal.receive(update)
  proof all_lead_to_last(@journal.applied, 0)
  update
}

// The updates that aren't a prerequisite of any of the others.
fn latest(updates: [Update]) -> List<UpdateId> {
  claim every id in result {
    any update in updates { update.id == id }
  }

  claim every update in updates {
    result.has(update.id) or any other in updates { other.after.has(update.id) }
  }

  followed = Set.of(updates.flat_map(update => update.after))
  updates.map(update => update.id).filter(id => not followed.has(id)).sorted()
}

pub fn Device.receive(edit self, envelope: Envelope) {
  require envelope.from == @link.peer
  proved require not (envelope.message is :update(update)
    and names_unwritten(@name, @write_counts, update))

  // It takes in the update, and nothing else.
  claim if envelope.message is :update(update) { @journal.is_applied_or_waiting(update.id) }
  claim every held in @journal.applied_and_waiting() {
    (old @journal).applied_and_waiting().has(held) or envelope.message == :update(held)
  }

  claim every id: UpdateId {
    @link.confirmed.has(id)
      == ((old @link.confirmed).has(id) or @is_confirmed_by(envelope.message, id))
  }

  if envelope.message is :tally(count) {
    while @tallied < count {
      invariant every id: UpdateId {
        @link.confirmed.has(id) == ((old @link.confirmed).has(id) or @writes[..@tallied].has(id))
      }

      @link.receive(edit @journal, :ack(@writes[@tallied]))
      @tallied += 1
    }
  } else {
    @link.receive(edit @journal, envelope.message)
  }
}

// Whether a message says that the relay has applied this update.
pub spec fn Device.is_confirmed_by(self, message: Message, id: UpdateId) -> Bool {
  if message is :tally(count) {
    any at, own in @writes { at < count and own == id }
  } else {
    message.subject() == id
  }
}

pub fn Device.send(edit self, now: Int) -> List<Envelope> {
  // It sends only what it has applied, and never returns an update to the relay that sent it.
  claim every envelope in result {
    envelope.from == @name and envelope.to == @link.peer and match envelope.message {
      :update(update) => @journal.applied.has(update) and not @link.confirmed.has(update.id)
      :ack(id) => @journal.has_applied(id)
      :tally(_) => false
    }
  }

  // No update goes out but those in flight.
  claim every envelope in result { @link.accounts_for(envelope.message) }

  // The relay is sent the updates and acks that are due to it.
  claim @link.offers_oldest_needed(@journal.applied)
  claim @link.has_sent_due_offers(old @link, @name, now, result)

  claim every id in old @link.acks.owed {
    if @journal.has_applied(id) {
      result.has(Envelope { from: @name, to: @link.peer, message: :ack(id) })
    }
  }

  messages = @link.send_to_relay(@journal, now)
  messages.map(message => Envelope { from: @name, to: @link.peer, message })
}

// What the device has applied stays in its journal, where later writes follow it. It's sealed for
// as long as its case is hidden.
pub fn Device.change_wall(edit self, change: WallChange) {
  claim @access.results_from(old @access, change)
  claim @journal.applied == old @journal.applied and @applied_at_change == @journal.applied.size
  claim identical(@link.confirmed, old @link.confirmed)

  // Just the outdated updates stop waiting, and the rest lose just their hidden marks.
  claim every held: Update {
    @journal.waiting.has(held)
      == ((any was in old @journal.waiting { held == change.redacted(was) })
        and not change.outdates(:update(held)))
  }

  @applied_at_change = proof_only(@journal.applied.size)
  @access.apply(change)
  @journal.drop_outdated(change)
  @link.forget_dropped(@journal)
}

// Forgets what isn't on disk.
pub fn Device.crash(edit self) {
  @journal.crash()
  @link.crash()
}
