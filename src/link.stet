// One node's end of its conversation with another. It sends each update that the peer may see
// until the peer has applied it.
import ./access { Access }
import ./acks { Acks }
import ./clearance { Clearance, stays_true_copy }
import ./journal { Journal }
import ./lineage { Lineage, count_written_by }
import ./outbox { Offer, Outbox, are_before, count_offers_by }
import ./update { Envelope, Message, Update, UpdateId }
import ./visible_index { VisibleIndex }
import ./wall

pub type Link {
  pub readonly peer: Text,
  pub readonly clearance: Clearance,
  pub readonly confirmed: Set<UpdateId> = Set(),  // What the peer is known to have applied.
  pub readonly acks: Acks = Acks(),
  pub readonly outbox: Outbox = Outbox(),
  pub readonly visible: VisibleIndex = VisibleIndex(),  // Empty unless the peer is a device.
}
  claim every id in @acks.owed { @clearance.may_come_in(id) }

  // The outbox has only what the peer may see, and offers it in the form that the peer should get.
  claim every offer in @outbox.in_flight { @clearance.update_may_go_out(offer.update) }
  claim every offer in @outbox.in_flight { @clearance.is_true_copy(@outbox.history, offer.update) }
  claim every at, update in @outbox.history {
    if @outbox.has(at) { @clearance.may_go_out(update.id) }
  }

  // No update that the peer needs is skipped, even in a crash.
  claim every at, update in @outbox.history {
    if at < @outbox.next_position and @clearance.may_go_out(update.id) {
      @confirmed.has(update.id) or @outbox.has(at)
    }
  }

  claim if @clearance is :only(_) { @visible.next_position == @outbox.next_position }

  claim every method except [receive] { identical(@confirmed, old @confirmed) }
  claim every method except [
    send,
    send_to_relay,
    send_to_device,
    queue_all,
    queue_visible,
    set_access,
  ] {
    @outbox.history == old @outbox.history and identical(@visible, old @visible)
  }

  claim every method { @peer == old @peer }
  claim every method except [set_access] { identical(@clearance, old @clearance) }

pub fn Link.new(peer: Str, take clearance: Clearance) -> Link { Link { peer, clearance } }

// A message that names a case which the peer has never seen is ignored, since even an ack would
// tell the peer that an identifier it had guessed was real.
pub fn Link.receive(edit self, edit journal: Journal, message: Message) {
  // Only the peer's word confirms an update.
  claim every id: UpdateId {
    @confirmed.has(id)
      == ((old @confirmed).has(id)
        or (@clearance.message_may_come_in(message) and message.subject() == id))
  }

  claim @outbox.in_flight == old @outbox.in_flight
  claim (old journal.applied).is_prefix_of(journal.applied)
  claim every held in journal.applied_and_waiting() {
    (old journal).applied_and_waiting().has(held) or message == :update(held)
  }

  claim if message is :update(update) and @clearance.message_may_come_in(message) {
    journal.is_applied_or_waiting(update.id) and @acks.owed.has(update.id)
  } else {
    identical(journal, old journal) and identical(@acks.owed, old @acks.owed)
  }

  if not @clearance.lets_in(message) { return }

  if message.subject() is some(id) { @confirmed.add(id) }
  if message is :update(update) {
    journal.receive(update)
    @acks.owe(update.id)
  }
}

pub spec fn Link.is_indexed_by(self, lineage: Lineage) -> Bool {
  if @clearance is :only(access) { @visible.matches(lineage, access) }
}

pub spec fn Link.needs(self, id: UpdateId) -> Bool {
  @clearance.may_go_out(id) and not @confirmed.has(id)
}

// Whether the message answers this update: by name if the peer may see it, or else with a tally.
pub spec fn Link.acknowledges(self, message: Message, id: UpdateId) -> Bool {
  if @clearance.may_go_out(id) { message == :ack(id) } else { message is :tally(_) }
}

// Whether the message is an ack, or else carries one of the updates in flight.
pub spec fn Link.accounts_for(self, message: Message) -> Bool {
  if message is :update(update) {
    any offer in @outbox.in_flight { offer.update == update }
  }
}

// The updates in flight are those that the peer may see and hasn't confirmed, or the 32 oldest of
// an author who has more.
pub spec fn Link.offers_oldest_needed(self, applied: [Update]) -> Bool {
  (every offer in @outbox.in_flight { not @confirmed.has(offer.update.id) })
    and every at, update in applied {
      if @needs(update.id) {
        (any offer in @outbox.in_flight { offer.update.id == update.id })
          or (count_offers_by(@outbox.in_flight, update.id.author) == 32
            and are_before(@outbox.in_flight, update.id.author, at))
      }
    }
}

// Each update in flight is in one of the envelopes, unless it went out before and isn't yet due.
pub spec fn Link.has_sent_due_offers(
  self,
  before: Link,
  from: Text,
  now: Int,
  envelopes: [Envelope],
) -> Bool {
  every offer in @outbox.in_flight {
    envelopes.has(Envelope { from, to: @peer, message: :update(offer.update) })
      or (before.outbox.in_flight.has(offer) and now < offer.send_at)
  }
}

// Whether the message is fit for the peer, and is about an update that has been applied. An update
// in it has to be a true copy, which is in flight and which the peer isn't known to have.
pub spec fn Link.may_send(self, journal: Journal, message: Message) -> Bool {
  @clearance.message_may_go_out(message)
    and @accounts_for(message)
    and (if message.subject() is some(id) { journal.has_applied(id) })
    and match message {
      :update(update) =>
        @clearance.is_true_copy(journal.applied, update) and not @confirmed.has(update.id)
      :ack(_) => true
      :tally(count) => @clearance is :only(_) and count == count_written_by(journal.applied, @peer)
    }
}

// An update that the peer sent is acknowledged once it's applied, and not before.
pub spec fn Link.has_sent_acks(self, before: Link, journal: Journal, messages: [Message]) -> Bool {
  (every id: UpdateId {
    messages.has(:ack(id))
      == (before.acks.owed.has(id) and journal.has_applied(id) and @clearance.may_go_out(id))
  })
    and every id in before.acks.owed {
      if journal.has_applied(id) {
        any message in messages { @acknowledges(message, id) }
      } else {
        @acks.owed.has(id)
      }
    }
}

// An update goes out as soon as it's in flight, and then every five ticks until it's confirmed.
pub spec fn Link.has_sent_updates(self, before: Link, now: Int, messages: [Message]) -> Bool {
  every offer in @outbox.in_flight {
    (messages.has(:update(offer.update)) and offer.send_at == now + 5)
      or (before.outbox.in_flight.has(offer) and now < offer.send_at)
  }
}

// Returns the messages that a relay sends to either kind of peer at this tick.
pub fn Link.send(edit self, journal: Journal, lineage: Lineage, now: Int) -> List<Message> {
  proved require @outbox.history.is_prefix_of(journal.applied)
  proved require lineage.history == journal.applied, @is_indexed_by(lineage)
  claim @outbox.history == journal.applied and @is_indexed_by(lineage)
  claim every message in result { @may_send(journal, message) }
  claim @has_sent_acks(old self, journal, result)
  claim @offers_oldest_needed(journal.applied) and @has_sent_updates(old self, now, result)

  match @clearance {
    :every_case => @send_to_relay(journal, now)
    :only(_) => @send_to_device(journal, lineage, now)
  }
}

// A relay gets every update as it was written. That takes no lineage, so a device keeps none.
pub fn Link.send_to_relay(edit self, journal: Journal, now: Int) -> List<Message> {
  proved require @clearance is :every_case, @outbox.history.is_prefix_of(journal.applied)
  claim @outbox.history == journal.applied
  claim every message in result { @may_send(journal, message) }
  claim @has_sent_acks(old self, journal, result)
  claim @offers_oldest_needed(journal.applied) and @has_sent_updates(old self, now, result)

  var messages = @acks.take_for_relay(journal)
  @queue_all(journal)
  @offer_originals(journal, now)
  @outbox.send_due(now, edit messages)
  messages
}

// A device gets only its own cases, rewritten.
fn Link.send_to_device(edit self, journal: Journal, lineage: Lineage, now: Int) -> List<Message> {
  proved require @clearance is :only(_), @outbox.history.is_prefix_of(journal.applied)
  proved require lineage.history == journal.applied, @is_indexed_by(lineage)
  claim @outbox.history == journal.applied and @is_indexed_by(lineage)
  claim every message in result { @may_send(journal, message) }
  claim @has_sent_acks(old self, journal, result)
  claim @offers_oldest_needed(journal.applied) and @has_sent_updates(old self, now, result)

  var messages = @acks.take_for_device(journal, lineage, @peer, @clearance)
  @queue_visible(journal, lineage)
  @offer_rewritten(journal, lineage, now)
  @outbox.send_due(now, edit messages)
  messages
}

fn Link.queue_all(edit self, journal: Journal) {
  proved require @clearance is :every_case, @outbox.history.is_prefix_of(journal.applied)
  claim @outbox.has_considered(journal) and @outbox.in_flight == old @outbox.in_flight

  while @outbox.next_position < journal.applied.size {
    @outbox.consider_next(journal, @confirmed, is_visible: true)
  }
}

fn Link.queue_visible(edit self, journal: Journal, lineage: Lineage) {
  proved require @clearance is :only(_), @outbox.history.is_prefix_of(journal.applied)
  proved require lineage.history == journal.applied, @is_indexed_by(lineage)
  claim @outbox.has_considered(journal) and @outbox.in_flight == old @outbox.in_flight
  claim @is_indexed_by(lineage)

  prove every offer in @outbox.in_flight {
    @clearance.is_true_copy(journal.applied, offer.update)
  } by {
    stays_true_copy(@clearance, @outbox.history, journal.applied, offer.update)
  }

  access = @clearance.access()
  while @outbox.next_position < journal.applied.size {
    is_visible = @visible.add_next(journal, lineage, access)
    @outbox.consider_next(journal, @confirmed, is_visible)
  }
}

// The offers that the peer has confirmed have made way for the next that it needs, which are due.
spec fn Link.is_refilled(self, before: Link, journal: Journal, now: Int) -> Bool {
  @outbox.has_considered(journal)
    and @offers_oldest_needed(journal.applied)
    and every offer in @outbox.in_flight {
      before.outbox.in_flight.has(offer) or offer.send_at == now
    }
}

fn Link.offer_originals(edit self, journal: Journal, now: Int) {
  proved require @clearance is :every_case, @outbox.has_considered(journal)
  claim @is_refilled(old self, journal, now)

  if @outbox.is_empty() { return }

  chosen = @outbox.choose_next(journal, @confirmed)
  offers =
    chosen.map(position => Offer { update: journal.applied[position], position, send_at: now })
  prove offers.map(offer => offer.position) == chosen
  @outbox.put_in_flight(offers)
  prove every position in chosen { @outbox.has_offered(position) }
}

fn Link.offer_rewritten(edit self, journal: Journal, lineage: Lineage, now: Int) {
  proved require @clearance is :only(_), @outbox.has_considered(journal)
  proved require lineage.history == journal.applied, @is_indexed_by(lineage)
  claim @is_refilled(old self, journal, now)

  if @outbox.is_empty() { return }

  chosen = @outbox.choose_next(journal, @confirmed)
  offers = chosen.map(position => {
    update = wall.rewrite(journal, lineage, position, @clearance.access(), @visible)
      else panic("the backlog has nothing hidden")
    Offer { update, position, send_at: now }
  })

  prove offers.map(offer => offer.position) == chosen
  @outbox.put_in_flight(offers)
  prove every position in chosen { @outbox.has_offered(position) }
}

pub spec fn Link.has_all_confirmed(self, applied: [Update]) -> Bool {
  every update in applied {
    if @clearance.may_go_out(update.id) { @confirmed.has(update.id) }
  }
}

// Whether the peer has confirmed every applied update that it may see.
pub fn Link.is_caught_up(self, journal: Journal) -> Bool {
  claim if result and @outbox.history.is_prefix_of(journal.applied) {
    @has_all_confirmed(journal.applied)
  }

  @outbox.is_empty() and @outbox.next_position == journal.applied.size
}

// What's in flight and queued was chosen and rewritten for the old walls, so the link goes through
// the journal again, for whatever the device now sees and hasn't confirmed.
pub fn Link.set_access(edit self, take access: Access) {
  proved require every id in @acks.owed { Clearance.only(access).may_come_in(id) }
  claim identical(@clearance, :only(old access)) and @outbox.history.is_empty()

  @clearance = :only(access)
  @outbox = Outbox()
  @visible = VisibleIndex()
}

pub fn Link.forget_dropped(edit self, journal: Journal) { @acks.forget_dropped(journal) }

// Only what the peer has confirmed is on disk, so sending resumes at each author's first update
// that it hasn't. The backlog and `visible` are kept, since they're only indexes of what's on disk.
pub fn Link.crash(edit self) {
  claim @outbox.in_flight.is_empty() and @acks.owed.is_empty()

  @outbox.recall_offers()
  @acks.clear()
}
