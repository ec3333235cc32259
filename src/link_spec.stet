// The terms that claims about a link use. Nothing here runs.
part of link

// Whether the link's index of visible updates, if it has one, is right for this lineage.
pub spec fn Link.is_indexed_by(self, lineage: Lineage) -> Bool {
  if @clearance is :only(access) { @visible.matches(lineage, access) }
}

pub spec fn Link.needs(self, id: UpdateId) -> Bool {
  @clearance.may_go_out(id) and not @confirmed.has(id)
}

// Whether the message answers this update: by name if the peer may see it, or else with a tally.
pub spec fn Link.acknowledges(self, message: Message, id: UpdateId) -> Bool {
  if @clearance.may_go_out(id) { message == :ack(id) } else { message is :tally(_) }
}

// Whether the message is an ack, or else carries one of the updates in flight.
pub spec fn Link.accounts_for(self, message: Message) -> Bool {
  if message is :update(update) {
    any offer in @outbox.in_flight { offer.update == update }
  }
}

// The updates in flight are those that the peer may see and hasn't confirmed, or the 32 oldest of
// an author who has more.
pub spec fn Link.offers_oldest_needed(self, applied: [Update]) -> Bool {
  (every offer in @outbox.in_flight { not @confirmed.has(offer.update.id) })
    and every at, update in applied {
      if @needs(update.id) {
        (any offer in @outbox.in_flight { offer.update.id == update.id })
          or (count_offers_by(@outbox.in_flight, update.id.author) == 32
            and are_before(@outbox.in_flight, update.id.author, at))
      }
    }
}

// Each update in flight is in one of the envelopes, unless it went out before and isn't yet due.
pub spec fn Link.has_sent_due_offers(
  self,
  before: Link,
  from: Text,
  now: Int,
  envelopes: [Envelope],
) -> Bool {
  every offer in @outbox.in_flight {
    envelopes.has(Envelope { from, to: @peer, message: :update(offer.update) })
      or (before.outbox.in_flight.has(offer) and now < offer.send_at)
  }
}

// Whether the message is fit for the peer, and is about an update that has been applied. An update
// in it has to be a true copy, which is in flight and which the peer isn't known to have.
pub spec fn Link.may_send(self, journal: Journal, message: Message) -> Bool {
  @clearance.message_may_go_out(message)
    and @accounts_for(message)
    and (if message.subject() is some(id) { journal.has_applied(id) })
    and match message {
      :update(update) =>
        @clearance.is_true_copy(journal.applied, update) and not @confirmed.has(update.id)
      :ack(_) => true
      :tally(count) => @clearance is :only(_) and count == count_written_by(journal.applied, @peer)
    }
}

// An update that the peer sent is acknowledged once it's applied, and not before.
pub spec fn Link.has_sent_acks(self, before: Link, journal: Journal, messages: [Message]) -> Bool {
  (every id: UpdateId {
    messages.has(:ack(id))
      == (before.acks.owed.has(id) and journal.has_applied(id) and @clearance.may_go_out(id))
  })
    and every id in before.acks.owed {
      if journal.has_applied(id) {
        any message in messages { @acknowledges(message, id) }
      } else {
        @acks.owed.has(id)
      }
    }
}

// An update goes out as soon as it's in flight, and then every five ticks until it's confirmed.
pub spec fn Link.has_sent_updates(self, before: Link, now: Int, messages: [Message]) -> Bool {
  every offer in @outbox.in_flight {
    (messages.has(:update(offer.update)) and offer.send_at == now + 5)
      or (before.outbox.in_flight.has(offer) and now < offer.send_at)
  }
}

pub spec fn Link.has_all_confirmed(self, applied: [Update]) -> Bool {
  every update in applied {
    if @clearance.may_go_out(update.id) { @confirmed.has(update.id) }
  }
}

// The offers that the peer has confirmed have made way for the next that it needs, which are due.
spec fn Link.is_refilled(self, before: Link, journal: Journal, now: Int) -> Bool {
  @outbox.has_considered(journal)
    and @offers_oldest_needed(journal.applied)
    and every offer in @outbox.in_flight {
      before.outbox.in_flight.has(offer) or offer.send_at == now
    }
}
