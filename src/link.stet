// One node's end of its conversation with another. It sends each update that the peer may see
// until the peer has applied it.
import ./access { Access }
import ./acks { Acks }
import ./backlog { Backlog }
import ./clearance { Clearance, stays_true_copy }
import ./journal { Journal, is_in_order }
import ./lineage { Lineage, count_written_by }
import ./update { Envelope, Message, Update, UpdateId }
import ./visible_index { VisibleIndex }
import ./wall

const resend_ticks = 5

// This keeps a peer that's unreachable from being sent its whole backlog again and again. An
// author's updates each follow the last, and the oldest go first, so any that this holds back come
// after one that the peer hasn't confirmed. A limit that authors shared would hold up others too.
const max_per_author = 32

// An update that the peer has yet to confirm, with its position in the journal.
pub data Offer { update: Update, position: Size, send_at: Int }

pub spec fn count_offers_by(offers: [Offer], author: Text) -> Int {
  offers.count(offer => offer.update.id.author == author)
}

// Whether the offers of this author's updates all come before this position.
pub spec fn are_before(offers: [Offer], author: Text, position: Int) -> Bool {
  every offer in offers {
    offer.update.id.author != author or offer.position < position
  }
}

pub type Link {
  pub readonly peer: Text,
  pub readonly clearance: Clearance,
  pub readonly confirmed: Set<UpdateId> = Set(),  // What the peer is known to have applied.
  pub readonly acks: Acks = Acks(),
  pub readonly in_flight: List<Offer> = [],
  backlog: Backlog = Backlog(),
  next_position: Size = 0,  // The first of the journal's updates that hasn't been considered.
  pub readonly visible: VisibleIndex = VisibleIndex(),  // Empty unless the peer is a device.

  // What the node had applied when the link last looked.
  pub readonly history: ProofOnly<List<Update>> = proof_only([]),
}
  claim every id in @acks.owed { @clearance.may_come_in(id) }
  claim every offer in @in_flight { @clearance.update_may_go_out(offer.update) }

  // The offers are the history's updates, oldest first.
  claim is_in_order(@history) and @next_position <= @history.size
  claim every offer in @in_flight { @clearance.is_true_copy(@history, offer.update) }
  claim every offer in @in_flight {
    offer.position < @next_position and @history.get(offer.position)?.id == offer.update.id
  }

  claim every at, offer in @in_flight {
    every earlier in 0..at { @in_flight[earlier].position < offer.position }
  }

  claim every author: Text { count_offers_by(@in_flight, author) <= 32 }

  // The backlog has updates that the peer may see, each behind its author's offers.
  claim every author: Text {
    every at: Int {
      if @backlog.has(author, at) {
        0 <= at < @next_position
          and @history[at].id.author == author
          and @clearance.may_go_out(@history[at].id)
          and are_before(@in_flight, author, at)
      }
    }
  }

  // No update that the peer needs is skipped, even in a crash.
  claim every at, update in @history {
    if at < @next_position and @clearance.may_go_out(update.id) and not @confirmed.has(update.id) {
      @backlog.has(update.id.author, at) or any offer in @in_flight { offer.position == at }
    }
  }

  claim if @clearance is :only(_) { @visible.next_position == @next_position }

  claim every method except [receive] { identical(@confirmed, old @confirmed) }
  claim every method except [send, refill] { @history == old @history }
  claim every method except [send, refill, set_access] { identical(@visible, old @visible) }
  claim every method { @peer == old @peer }
  claim every method except [set_access] { identical(@clearance, old @clearance) }

pub fn Link.new(peer: Str, take clearance: Clearance) -> Link { Link { peer, clearance } }

// A message that names a case which the peer has never seen is ignored, since even an ack would
// tell the peer that an identifier it had guessed was real.
pub fn Link.receive(edit self, edit journal: Journal, message: Message) {
  // Only the peer's word confirms an update.
  claim every id: UpdateId {
    @confirmed.has(id)
      == ((old @confirmed).has(id)
        or (@clearance.message_may_come_in(message) and message.subject() == id))
  }

  claim @in_flight == old @in_flight
  claim (old journal.applied).is_prefix_of(journal.applied)
  claim every held in journal.applied_and_waiting() {
    (old journal).applied_and_waiting().has(held) or message == :update(held)
  }

  claim if message is :update(update) and @clearance.message_may_come_in(message) {
    journal.is_applied_or_waiting(update.id) and @acks.owed.has(update.id)
  } else {
    identical(journal, old journal) and identical(@acks.owed, old @acks.owed)
  }

  if not @clearance.lets_in(message) { return }

  if message.subject() is some(id) { @confirmed.add(id) }
  if message is :update(update) {
    journal.receive(update)
    @acks.owe(update.id)
  }
}

pub spec fn Link.is_indexed_by(self, lineage: Lineage) -> Bool {
  if @clearance is :only(access) { @visible.matches(lineage, access) }
}

pub spec fn Link.needs(self, id: UpdateId) -> Bool {
  @clearance.may_go_out(id) and not @confirmed.has(id)
}

// Whether the message answers this update: by name if the peer may see it, or else with a tally.
pub spec fn Link.acknowledges(self, message: Message, id: UpdateId) -> Bool {
  if @clearance.may_go_out(id) { message == :ack(id) } else { message is :tally(_) }
}

// Whether the message is an ack, or else carries one of the updates in flight.
pub spec fn Link.accounts_for(self, message: Message) -> Bool {
  if message is :update(update) {
    any offer in @in_flight { offer.update == update }
  }
}

// The updates in flight are those that the peer may see and hasn't confirmed, or the 32 oldest of
// an author who has more.
pub spec fn Link.offers_oldest_needed(self, applied: [Update]) -> Bool {
  (every offer in @in_flight { not @confirmed.has(offer.update.id) })
    and every at, update in applied {
      if @needs(update.id) {
        (any offer in @in_flight { offer.update.id == update.id })
          or (count_offers_by(@in_flight, update.id.author) == 32
            and are_before(@in_flight, update.id.author, at))
      }
    }
}

// Each update in flight is in one of the envelopes, unless it went out before and isn't yet due.
pub spec fn Link.has_sent_due_offers(
  self,
  before: Link,
  from: Text,
  now: Int,
  envelopes: [Envelope],
) -> Bool {
  every offer in @in_flight {
    envelopes.has(Envelope { from, to: @peer, message: :update(offer.update) })
      or (before.in_flight.has(offer) and now < offer.send_at)
  }
}

// Returns the messages to send to the peer at this tick. Only a link to a device needs the
// journal's lineage.
pub fn Link.send(
  edit self,
  journal: Journal,
  now: Int,
  lineage: Lineage = Lineage(),
) -> List<Message> {
  proved require @history.is_prefix_of(journal.applied)
  proved require @clearance is :every_case
    or (lineage.history == journal.applied and @is_indexed_by(lineage))
  claim @history == journal.applied and @is_indexed_by(lineage)
  claim every message in result { @clearance.message_may_go_out(message) }

  // What's sent is a true copy of an applied update, which the peer isn't known to have.
  claim every message in result {
    if message is :update(update) {
      @clearance.is_true_copy(journal.applied, update) and not @confirmed.has(update.id)
    }
  }

  claim every message in result {
    if message.subject() is some(id) { journal.has_applied(id) }
  }

  claim every message in result { @accounts_for(message) }

  // An update that the peer sent is acknowledged once it's applied, and not before.
  claim every id: UpdateId {
    result.has(:ack(id))
      == ((old @acks.owed).has(id) and journal.has_applied(id) and @clearance.may_go_out(id))
  }

  claim every message in result {
    if message is :tally(count) {
      @clearance is :only(_) and count == count_written_by(journal.applied, @peer)
    }
  }

  claim every id in old @acks.owed {
    if journal.has_applied(id) {
      any message in result { @acknowledges(message, id) }
    } else {
      @acks.owed.has(id)
    }
  }

  // An update goes out as soon as it's in flight, and then every five ticks until it's confirmed.
  claim @offers_oldest_needed(journal.applied)
  claim every offer in @in_flight {
    (result.has(:update(offer.update)) and offer.send_at == now + 5)
      or ((old @in_flight).has(offer) and now < offer.send_at)
  }

  var messages = match @clearance {
    :every_case => @acks.take_for_relay(journal)
    :only(_) => @acks.take_for_device(journal, lineage, @peer, @clearance)
  }

  spec acks = messages
  @refill(journal, now, lineage)
  for edit offer in @in_flight {
    invariant acks.is_prefix_of(messages)
    invariant every message in messages { message is :update(_) or acks.has(message) }

    if offer.send_at <= now {
      messages.push(:update(offer.update))
      offer.send_at = now + resend_ticks
    }
  }

  messages
}

// Replaces the offers that the peer has confirmed with the next updates that it needs.
fn Link.refill(edit self, journal: Journal, now: Int, lineage: Lineage) {
  proved require @history.is_prefix_of(journal.applied)
  proved require @clearance is :every_case
    or (lineage.history == journal.applied and @is_indexed_by(lineage))
  claim @history == journal.applied and @is_indexed_by(lineage)
  claim @offers_oldest_needed(journal.applied)
  claim every offer in @in_flight { (old @in_flight).has(offer) or offer.send_at == now }

  prove every offer in @in_flight { @clearance.is_true_copy(journal.applied, offer.update) } by {
    stays_true_copy(@clearance, @history, journal.applied, offer.update)
  }

  @history = proof_only(journal.applied)
  @in_flight.retain(offer => not @confirmed.has(offer.update.id))
  while @next_position < journal.applied.size {
    id = journal.applied[@next_position].id
    is_visible = match @clearance {
      :every_case => true
      :only(access) => @visible.add_next(journal, lineage, access)
    }

    if is_visible and not @confirmed.has(id) { @backlog.push_newest(id.author, @next_position) }
    @next_position += 1
  }

  if not @backlog.is_empty() { @offer_backlog(journal, now, lineage) }
}

// Whether all of the author's 32 places are taken, or else they have no backlog.
spec fn is_topped_up(offers: [Offer], backlog: Backlog, author: Text) -> Bool {
  count_offers_by(offers, author) == 32 or every at: Int { not backlog.has(author, at) }
}

// What's left of the offers' order while new ones are being added: each is a different update of
// the history, and comes before its author's backlog.
spec fn are_sortable(offers: [Offer], backlog: Backlog, history: [Update]) -> Bool {
  (every at, offer in offers {
    history.get(offer.position)?.id == offer.update.id
      and every earlier in 0..at { offers[earlier].position != offer.position }
  })
    and every author: Text {
      every at: Int {
        are_before(offers, author, at) or not backlog.has(author, at)
      }
    }
}

spec fn are_counted(offers: [Offer], counts: Map<Text, Int>) -> Bool {
  every author: Text {
    (counts.get(author) else 0) == count_offers_by(offers, author)
  }
}

// Puts as much of each author's backlog in flight as that author has room for.
fn Link.offer_backlog(edit self, journal: Journal, now: Int, lineage: Lineage) {
  proved require @history == journal.applied and @next_position == @history.size
  proved require @is_indexed_by(lineage)
  proved require @clearance is :every_case or lineage.history == journal.applied
  claim every author: Text { is_topped_up(@in_flight, @backlog, author) }

  claim every offer in @in_flight {
    (old @in_flight).has(offer) or (offer.send_at == now and not @confirmed.has(offer.update.id))
  }

  var counts = counts_by_author(@in_flight)
  authors = @backlog.authors()
  for done, author in authors {
    invariant are_sortable(@in_flight, @backlog, @history)
    invariant every name: Text { count_offers_by(@in_flight, name) <= 32 }
    invariant @backlog.is_part_of(old @backlog)
    invariant every earlier in 0..done { is_topped_up(@in_flight, @backlog, authors[earlier]) }

    while (counts.get(author) else 0) < max_per_author {
      invariant are_sortable(@in_flight, @backlog, @history)
      invariant are_counted(@in_flight, counts)
      invariant every name: Text { count_offers_by(@in_flight, name) <= 32 }
      invariant @backlog.is_part_of(old @backlog)

      position = @backlog.pop_oldest(author) else break

      // The peer may have got it from another relay while it was queued.
      if @confirmed.has(journal.applied[position].id) { continue }

      update = match @clearance {
        :every_case => journal.applied[position]
        :only(access) => wall.rewrite(journal, lineage, position, access, @visible)
          else panic("the backlog has nothing hidden")
      }

      // The new offer takes one of this author's places, and nobody else's.
      spec before = @in_flight
      prove update.id.author == author
      @in_flight.push(Offer { update, position, send_at: now })
      prove every name: Text {
        count_offers_by(@in_flight, name) == count_offers_by(before, name) + Int(name == author)
      }

      counts.increment(author)
    }
  }

  @in_flight.sort_by_int(offer => offer.position)
}

fn counts_by_author(offers: [Offer]) -> Map<Text, Int> {
  claim are_counted(offers, result)

  var counts = Map<Text, Int>()
  for offer in offers { counts.increment(offer.update.id.author) }
  counts
}

pub spec fn Link.has_all_confirmed(self, applied: [Update]) -> Bool {
  every update in applied {
    if @clearance.may_go_out(update.id) { @confirmed.has(update.id) }
  }
}

// Whether the peer has confirmed every applied update that it may see.
pub fn Link.is_caught_up(self, journal: Journal) -> Bool {
  claim if result and @history.is_prefix_of(journal.applied) { @has_all_confirmed(journal.applied) }

  @in_flight.is_empty() and @backlog.is_empty() and @next_position == journal.applied.size
}

// What's in flight and queued was chosen and rewritten for the old walls, so the link goes through
// the journal again, for whatever the device now sees and hasn't confirmed.
pub fn Link.set_access(edit self, take access: Access) {
  proved require every id in @acks.owed { Clearance.only(access).may_come_in(id) }
  claim identical(@clearance, :only(old access)) and @visible.next_position == 0

  @clearance = :only(access)
  @in_flight.clear()
  @backlog = Backlog()
  @visible = VisibleIndex()
  @next_position = 0
}

pub fn Link.forget_dropped(edit self, journal: Journal) { @acks.forget_dropped(journal) }

// Only what the peer has confirmed is on disk, so sending resumes at each author's first update
// that it hasn't. The backlog and `visible` are kept, since they're only indexes of what's on disk.
pub fn Link.crash(edit self) {
  claim @in_flight.is_empty() and @acks.owed.is_empty()

  while @in_flight.pop() is some(offer) {
    @backlog.push_oldest(offer.update.id.author, offer.position)
  }

  @acks.clear()
}
