// The updates that a link has yet to get to its peer. Each author has 32 places in flight, and the
// rest wait in a backlog. It's for the link to say which the peer may see, and in what form.
import ./backlog { Backlog }
import ./journal { Journal, is_in_order }
import ./update { Message, Update, UpdateId }

const resend_ticks = 5

// This keeps a peer that's unreachable from being sent its whole backlog again and again. An
// author's updates each follow the last, and the oldest go first, so any that this holds back come
// after one that the peer hasn't confirmed. A limit that authors shared would hold up others too.
const max_per_author = 32

// An update that the peer has yet to confirm, with its position in the journal.
pub data Offer { update: Update, position: Size, send_at: Int }

pub spec fn count_offers_by(offers: [Offer], author: Text) -> Int {
  offers.count(offer => offer.update.id.author == author)
}

// Whether the offers of this author's updates all come before this position.
pub spec fn are_before(offers: [Offer], author: Text, position: Int) -> Bool {
  every offer in offers {
    offer.update.id.author != author or offer.position < position
  }
}

pub type Outbox {
  pub readonly in_flight: List<Offer> = [],
  backlog: Backlog = Backlog(),
  pub readonly next_position: Size = 0,  // The journal's first update that hasn't been considered.

  // What the node had applied when the outbox last looked.
  pub readonly history: ProofOnly<List<Update>> = proof_only([]),
}
  // The offers are the history's updates, oldest first.
  claim is_in_order(@history) and @next_position <= @history.size
  claim every offer in @in_flight {
    offer.position < @next_position and @history.get(offer.position)?.id == offer.update.id
  }

  claim every at, offer in @in_flight {
    every earlier in 0..at { @in_flight[earlier].position < offer.position }
  }

  claim every author: Text { count_offers_by(@in_flight, author) <= 32 }

  // Each update in the backlog is behind its author's offers.
  claim every author: Text {
    every at: Int {
      if @backlog.has(author, at) {
        0 <= at < @next_position
          and @history[at].id.author == author
          and are_before(@in_flight, author, at)
      }
    }
  }

  claim every method except [consider_next] {
    @history == old @history and @next_position == old @next_position
  }

pub fn Outbox.new() -> Outbox { Outbox {} }

pub spec fn Outbox.has_considered(self, journal: Journal) -> Bool {
  @history == journal.applied and @next_position == @history.size
}

pub spec fn Outbox.has_offered(self, position: Int) -> Bool {
  any offer in @in_flight { offer.position == position }
}

pub spec fn Outbox.has_queued(self, position: Int) -> Bool {
  0 <= position < @history.size and @backlog.has(@history[position].id.author, position)
}

// Whether the update at this position is in flight or in the backlog.
pub spec fn Outbox.has(self, position: Int) -> Bool {
  @has_queued(position) or @has_offered(position)
}

pub fn Outbox.is_empty(self) -> Bool {
  claim every at: Int { not (result and @has(at)) }

  @in_flight.is_empty() and @backlog.is_empty()
}

// Queues the journal's next update, or skips it if it's hidden from the peer or confirmed.
pub fn Outbox.consider_next(
  edit self,
  journal: Journal,
  confirmed: Set<UpdateId>,
  is_visible: Bool,
) {
  proved require @history.is_prefix_of(journal.applied), @next_position < journal.applied.size

  spec next = old @next_position
  spec is_needed = is_visible and not confirmed.has(journal.applied[next].id)
  claim @history == journal.applied and @next_position == next + 1 and @in_flight == old @in_flight
  claim every at: Int {
    @has_queued(at) == ((old self).has_queued(at) or (at == next and is_needed))
  }

  @history = proof_only(journal.applied)
  if is_visible {
    id = journal.applied[@next_position].id
    if not confirmed.has(id) { @backlog.push_newest(id.author, @next_position) }
  }

  @next_position += 1
}

// How many of the author's places would be taken, if these updates were in flight too.
pub spec fn places_taken(offers: [Offer], history: [Update], chosen: [Size], author: Text) -> Int {
  count_offers_by(offers, author) + chosen.count(at => history.get(at)?.id.author == author)
}

// Whether these are different updates that aren't in flight, and each is next in line for a place.
pub spec fn Outbox.has_room_for(self, chosen: [Size]) -> Bool {
  (every author: Text { places_taken(@in_flight, @history, chosen, author) <= 32 })
    and every at, position in chosen {
      position < @next_position
        and (every earlier in 0..at { chosen[earlier] != position })
        and (every offer in @in_flight { offer.position != position })
        and every other: Int {
          position < other or not @backlog.has(@history[position].id.author, other)
        }
    }
}

// Drops the offers that the peer has confirmed, and takes as much of each author's backlog as they
// then have room for. The caller makes an offer of each, for `put_in_flight`.
pub fn Outbox.choose_next(edit self, journal: Journal, confirmed: Set<UpdateId>) -> List<Size> {
  proved require @history == journal.applied
  claim @has_room_for(result)
  claim every offer: Offer {
    @in_flight.has(offer) == ((old @in_flight).has(offer) and not confirmed.has(offer.update.id))
  }

  claim every at, update in @history {
    @has_offered(at) == ((old self).has_offered(at) and not confirmed.has(update.id))
  }

  claim every at in result {
    (old self).has_queued(at) and not confirmed.has(@history[at].id)
  }

  // An update stays queued only if all of its author's 32 places are taken, and none is lost.
  claim every at, update in @history {
    if @has_queued(at) {
      (old self).has_queued(at)
        and places_taken(@in_flight, @history, result, update.id.author) == 32
    } else if (old self).has_queued(at) {
      result.has(at) or confirmed.has(update.id)
    }
  }

  @in_flight.retain(offer => not confirmed.has(offer.update.id))
  if @backlog.is_empty() { return [] }

  var chosen = List<Size>()
  counts = counts_by_author(@in_flight)
  authors = @backlog.authors()
  for done, author in authors {
    invariant are_taken_from(chosen, old @backlog, @backlog, @history, confirmed)
    invariant every name: Text {
      spec places = places_taken(@in_flight, @history, chosen, name)
      if authors[..done].has(name) {
        places == 32 or (places < 32 and every at: Int { not @backlog.has(name, at) })
      } else {
        places == count_offers_by(@in_flight, name)
      }
    }

    spec before = chosen
    spec queued = @backlog
    var taken = counts.get(author) else 0
    while taken < max_per_author {
      invariant are_taken_from(chosen, old @backlog, @backlog, @history, confirmed)
      invariant taken <= 32 and @backlog.is_part_of(queued)
      invariant every name: Text {
        places_taken(@in_flight, @history, chosen, name)
          == if name == author { taken } else { places_taken(@in_flight, @history, before, name) }
      }

      position = @backlog.pop_oldest(author) else break

      // The peer may have got it from another relay while it was queued.
      if confirmed.has(journal.applied[position].id) { continue }

      chosen.push(position)
      taken += 1
    }
  }

  chosen
}

// Whether these are the unconfirmed updates that have left the front of a backlog, once each.
spec fn are_taken_from(
  chosen: [Size],
  before: Backlog,
  after: Backlog,
  history: [Update],
  confirmed: Set<UpdateId>,
) -> Bool {
  after.is_part_of(before)
    and (every at, position in chosen {
      position < history.size
        and before.has(history[position].id.author, position)
        and not confirmed.has(history[position].id)
        and (every earlier in 0..at { chosen[earlier] != position })
        and every other: Int {
          position < other or not after.has(history[position].id.author, other)
        }
    })
    and every at, update in history {
      if before.has(update.id.author, at) {
        after.has(update.id.author, at)
          or confirmed.has(update.id)
          or any position in chosen { position == at }
      }
    }
}

fn counts_by_author(offers: [Offer]) -> Map<Text, Int> {
  claim every author: Text {
    (result.get(author) else 0) == count_offers_by(offers, author)
  }

  var counts = Map<Text, Int>()
  for offer in offers { counts.increment(offer.update.id.author) }
  counts
}

pub fn Outbox.put_in_flight(edit self, take offers: List<Offer>) {
  proved require @has_room_for(offers.map(offer => offer.position))
  proved require every offer in offers { @history.get(offer.position)?.id == offer.update.id }

  spec chosen = (old offers).map(offer => offer.position)
  claim every at: Int { @has_queued(at) == (old self).has_queued(at) }
  claim every offer: Offer {
    @in_flight.has(offer) == ((old @in_flight).has(offer) or (old offers).has(offer))
  }

  claim every at in 0..@history.size {
    @has_offered(at) == ((old self).has_offered(at) or any position in chosen { position == at })
  }

  claim every author: Text {
    count_offers_by(@in_flight, author) == places_taken(old @in_flight, @history, chosen, author)
  }

  if offers.is_empty() { return }

  @in_flight.append(offers)
  @in_flight.sort_by_int(offer => offer.position)
}

// An update goes out as soon as it's in flight, and then every five ticks until it's confirmed.
pub fn Outbox.send_due(edit self, now: Int, edit messages: List<Message>) {
  claim every at: Int { @has_queued(at) == (old self).has_queued(at) }
  claim @in_flight.size == old @in_flight.size and every at, was in old @in_flight {
    if was.send_at <= now {
      messages.has(:update(was.update)) and @in_flight[at] == Offer { ..was, send_at: now + 5 }
    } else {
      @in_flight[at] == was
    }
  }

  claim every author: Text {
    count_offers_by(@in_flight, author) == count_offers_by(old @in_flight, author)
  }

  claim (old messages).is_prefix_of(messages)
  claim every message in messages {
    (old messages).has(message) or any offer in @in_flight { message == :update(offer.update) }
  }

  for edit offer in @in_flight {
    if offer.send_at <= now {
      messages.push(:update(offer.update))
      offer.send_at = now + resend_ticks
    }
  }
}

// Puts every offer back at the front of the backlog.
pub fn Outbox.recall_offers(edit self) {
  claim @in_flight.is_empty()
  claim every at: Int { @has(at) == (old self).has(at) }

  while @in_flight.pop() is some(offer) {
    @backlog.push_oldest(offer.update.id.author, offer.position)
  }
}
