// One node's end of its conversation with another. It sends each update that the peer may see
// until the peer has applied it.
part link_spec

import ./access { Access }
import ./acks { Acks }
import ./clearance { Clearance, stays_true_copy }
import ./journal { Journal }
import ./lineage { Lineage, count_written_by }
import ./outbox { Offer, Outbox, are_before, count_offers_by }
import ./update { Envelope, Message, Update, UpdateId }
import ./visible_index { VisibleIndex }
import ./wall

pub type Link {
  pub readonly peer: Text,
  pub readonly clearance: Clearance,
  pub readonly confirmed: Set<UpdateId> = Set(),  // What the peer is known to have applied.
  pub readonly acks: Acks = Acks(),
  pub readonly outbox: Outbox = Outbox(),
  pub readonly visible: VisibleIndex = VisibleIndex(),  // Empty unless the peer is a device.
}
  claim every id in @acks.owed { @clearance.may_come_in(id) }

  // The outbox has only what the peer may see, and offers it in the form that the peer should get.
  claim every offer in @outbox.in_flight { @clearance.update_may_go_out(offer.update) }
  claim every offer in @outbox.in_flight { @clearance.is_true_copy(@outbox.history, offer.update) }
  claim every at, update in @outbox.history {
    if @outbox.has(at) { @clearance.may_go_out(update.id) }
  }

  // No update that the peer needs is skipped, even in a crash.
  claim every at, update in @outbox.history {
    if at < @outbox.next_position and @clearance.may_go_out(update.id) {
      @confirmed.has(update.id) or @outbox.has(at)
    }
  }

  claim if @clearance is :only(_) { @visible.next_position == @outbox.next_position }

  claim every method except [receive] { identical(@confirmed, old @confirmed) }
  claim every method except [
    send,
    send_to_relay,
    send_to_device,
    queue_all,
    queue_visible,
    set_access,
  ] {
    @outbox.history == old @outbox.history and identical(@visible, old @visible)
  }

  claim every method { @peer == old @peer }
  claim every method except [set_access] { identical(@clearance, old @clearance) }

pub fn Link.new(peer: Str, take clearance: Clearance) -> Link { Link { peer, clearance } }

// A message that names a case which the peer has never seen is ignored, since even an ack would
// tell the peer that an identifier it had guessed was real.
pub fn Link.receive(edit self, edit journal: Journal, message: Message) {
  // Only the peer's word confirms an update.
  claim every id: UpdateId {
    @confirmed.has(id)
      == ((old @confirmed).has(id)
        or (@clearance.message_may_come_in(message) and message.subject() == id))
  }

  claim @outbox.in_flight == old @outbox.in_flight
  claim (old journal.applied).is_prefix_of(journal.applied)
  claim every held in journal.applied_and_waiting() {
    (old journal).applied_and_waiting().has(held) or message == :update(held)
  }

  claim if message is :update(update) and @clearance.message_may_come_in(message) {
    journal.is_applied_or_waiting(update.id) and @acks.owed.has(update.id)
  } else {
    identical(journal, old journal) and identical(@acks.owed, old @acks.owed)
  }

  if not @clearance.lets_in(message) { return }

  if message.subject() is some(id) { @confirmed.add(id) }
  if message is :update(update) {
    journal.receive(update)
    @acks.owe(update.id)
  }
}

// Returns the messages that a relay sends to either kind of peer at this tick.
pub fn Link.send(edit self, journal: Journal, lineage: Lineage, now: Int) -> List<Message> {
  proved require @outbox.history.is_prefix_of(journal.applied)
  proved require lineage.history == journal.applied, @is_indexed_by(lineage)
  claim @outbox.history == journal.applied and @is_indexed_by(lineage)
  claim every message in result { @may_send(journal, message) }
  claim @has_sent_acks(old self, journal, result)
  claim @offers_oldest_needed(journal.applied) and @has_sent_updates(old self, now, result)

  match @clearance {
    :every_case => @send_to_relay(journal, now)
    :only(_) => @send_to_device(journal, lineage, now)
  }
}

// A relay gets every update as it was written. That takes no lineage, so a device keeps none.
pub fn Link.send_to_relay(edit self, journal: Journal, now: Int) -> List<Message> {
  proved require @clearance is :every_case, @outbox.history.is_prefix_of(journal.applied)
  claim @outbox.history == journal.applied
  claim every message in result { @may_send(journal, message) }
  claim @has_sent_acks(old self, journal, result)
  claim @offers_oldest_needed(journal.applied) and @has_sent_updates(old self, now, result)

  var messages = @acks.take_for_relay(journal)
  @queue_all(journal)
  @offer_originals(journal, now)
  @outbox.send_due(now, edit messages)
  messages
}

// A device gets only its own cases, rewritten.
fn Link.send_to_device(edit self, journal: Journal, lineage: Lineage, now: Int) -> List<Message> {
  proved require @clearance is :only(_), @outbox.history.is_prefix_of(journal.applied)
  proved require lineage.history == journal.applied, @is_indexed_by(lineage)
  claim @outbox.history == journal.applied and @is_indexed_by(lineage)
  claim every message in result { @may_send(journal, message) }
  claim @has_sent_acks(old self, journal, result)
  claim @offers_oldest_needed(journal.applied) and @has_sent_updates(old self, now, result)

  var messages = @acks.take_for_device(journal, lineage, @peer, @clearance)
  @queue_visible(journal, lineage)
  @offer_rewritten(journal, lineage, now)
  @outbox.send_due(now, edit messages)
  messages
}

fn Link.queue_all(edit self, journal: Journal) {
  proved require @clearance is :every_case, @outbox.history.is_prefix_of(journal.applied)
  claim @outbox.has_considered(journal) and @outbox.in_flight == old @outbox.in_flight

  while @outbox.next_position < journal.applied.size {
    @outbox.consider_next(journal, @confirmed, is_visible: true)
  }
}

fn Link.queue_visible(edit self, journal: Journal, lineage: Lineage) {
  proved require @clearance is :only(_), @outbox.history.is_prefix_of(journal.applied)
  proved require lineage.history == journal.applied, @is_indexed_by(lineage)
  claim @outbox.has_considered(journal) and @outbox.in_flight == old @outbox.in_flight
  claim @is_indexed_by(lineage)

  prove every offer in @outbox.in_flight {
    @clearance.is_true_copy(journal.applied, offer.update)
  } by {
    stays_true_copy(@clearance, @outbox.history, journal.applied, offer.update)
  }

  access = @clearance.access()
  while @outbox.next_position < journal.applied.size {
    is_visible = @visible.add_next(journal, lineage, access)
    @outbox.consider_next(journal, @confirmed, is_visible)
  }
}

// Replaces the offers that the peer has confirmed with the next updates that it needs.
fn Link.offer_originals(edit self, journal: Journal, now: Int) {
  proved require @clearance is :every_case, @outbox.has_considered(journal)
  claim @is_refilled(old self, journal, now)

  if @outbox.is_empty() { return }

  chosen = @outbox.choose_next(journal, @confirmed)
  offers =
    chosen.map(position => Offer { update: journal.applied[position], position, send_at: now })
  prove offers.map(offer => offer.position) == chosen
  @outbox.put_in_flight(offers)
  prove every position in chosen { @outbox.has_offered(position) }
}

// As `offer_originals`, but each update is rewritten for the device.
fn Link.offer_rewritten(edit self, journal: Journal, lineage: Lineage, now: Int) {
  proved require @clearance is :only(_), @outbox.has_considered(journal)
  proved require lineage.history == journal.applied, @is_indexed_by(lineage)
  claim @is_refilled(old self, journal, now)

  if @outbox.is_empty() { return }

  chosen = @outbox.choose_next(journal, @confirmed)
  offers = chosen.map(position => {
    update = wall.rewrite(journal, lineage, position, @clearance.access(), @visible)
      else panic("the backlog has nothing hidden")
    Offer { update, position, send_at: now }
  })

  prove offers.map(offer => offer.position) == chosen
  @outbox.put_in_flight(offers)
  prove every position in chosen { @outbox.has_offered(position) }
}

// Whether the peer has confirmed every applied update that it may see.
pub fn Link.is_caught_up(self, journal: Journal) -> Bool {
  claim if result and @outbox.history.is_prefix_of(journal.applied) {
    @has_all_confirmed(journal.applied)
  }

  @outbox.is_empty() and @outbox.next_position == journal.applied.size
}

// What's in flight and queued was chosen and rewritten for the old walls, so the link goes through
// the journal again, for whatever the device now sees and hasn't confirmed.
pub fn Link.set_access(edit self, take access: Access) {
  proved require every id in @acks.owed { Clearance.only(access).may_come_in(id) }
  claim identical(@clearance, :only(old access)) and @outbox.history.is_empty()

  @clearance = :only(access)
  @outbox = Outbox()
  @visible = VisibleIndex()
}

pub fn Link.forget_dropped(edit self, journal: Journal) { @acks.forget_dropped(journal) }

// Only what the peer has confirmed is on disk, so sending resumes at each author's first update
// that it hasn't. The backlog and `visible` are kept, since they're only indexes of what's on disk.
pub fn Link.crash(edit self) {
  claim @outbox.in_flight.is_empty() and @acks.owed.is_empty()

  @outbox.recall_offers()
  @acks.clear()
}
