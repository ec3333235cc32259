// An office relay. It holds every case, and passes updates on to other relays and its own devices.
import ./access { Access }
import ./clearance { Clearance }
import ./journal { Journal }
import ./lineage { Lineage, count_written_by }
import ./link { Link }
import ./update { Envelope }

pub type Relay {
  pub readonly name: Text,
  pub readonly journal: Journal = Journal(),
  pub readonly links: List<Link> = [],
  lineage: Lineage = Lineage(),
}
  claim @lineage.history == @journal.applied
  claim every at, link in @links {
    every earlier in 0..at { @links[earlier].peer != link.peer }
  }

  claim every link in @links { link.outbox.history.is_prefix_of(@journal.applied) }
  claim every link in @links { link.is_indexed_by(@lineage) }

  // Nothing that it has applied is ever lost or changed.
  claim every method { (old @journal.applied).is_prefix_of(@journal.applied) }

  // Only a message confirms an update.
  claim every method except [connect, receive] {
    @links.size == old @links.size
      and every at, link in @links { identical(link.confirmed, (old @links)[at].confirmed) }
  }

  // Its name never changes, and nor does a link's peer. Only a change of walls alters a clearance.
  claim every method { @name == old @name }
  claim every method except [connect] {
    @links.size == old @links.size
      and every at, link in @links { link.peer == (old @links)[at].peer }
  }

  claim every method except [connect, set_access] {
    @links.size == old @links.size
      and every at, link in @links { identical(link.clearance, (old @links)[at].clearance) }
  }

pub fn Relay.new(name: Str) -> Relay { Relay { name } }

pub spec fn Relay.is_linked_to(self, peer: Text) -> Bool {
  any link in @links { link.peer == peer }
}

pub fn Relay.connect(edit self, take link: Link) {
  require @links.all(other => other.peer != link.peer)
  proved require link.outbox.history.is_empty()

  @links.push(link)
}

pub fn Relay.receive(edit self, envelope: Envelope) {
  // It takes in an update that names only cases which its sender has seen, and nothing else.
  spec is_allowed = any link in old @links {
    link.peer == envelope.from and link.clearance.message_may_come_in(envelope.message)
  }

  claim if is_allowed and envelope.message is :update(update) {
    @journal.is_applied_or_waiting(update.id)
  } else {
    identical(@journal, old @journal)
  }

  claim every held in @journal.applied_and_waiting() {
    (old @journal).applied_and_waiting().has(held) or envelope.message == :update(held)
  }

  // A message confirms only its own update, and only for its sender.
  claim every at, link in @links {
    every id in link.confirmed {
      (old @links)[at].confirmed.has(id)
        or (link.peer == envelope.from and envelope.message.subject() == id)
    }
  }

  edit link = @links.first_where(each => each.peer == envelope.from)
    else panic("only a relay's peers send to it")
  link.receive(edit @journal, envelope.message)
  @lineage.catch_up(@journal)
}

pub fn Relay.send(edit self, now: Int) -> List<Envelope> {
  // No message goes beyond the clearance of the peer that it's addressed to, and each update is a
  // true copy for that peer.
  claim every envelope in result {
    any link in @links {
      link.peer == envelope.to
        and link.clearance.message_may_go_out(envelope.message)
        and if envelope.message is :update(update) {
          link.clearance.is_true_copy(@journal.applied, update)
        }
    }
  }

  claim every envelope in result {
    envelope.from == @name and match envelope.message {
      :update(update) => @journal.has_applied(update.id)
      :ack(id) => @journal.has_applied(id)
      :tally(count) => count == count_written_by(@journal.applied, envelope.to)
        and any link in @links { link.peer == envelope.to and link.clearance is :only(_) }
    }
  }

  // No update goes out but those in flight, of which a link has at most 32 by one author.
  claim every envelope in result {
    any link in @links {
      link.peer == envelope.to and link.accounts_for(envelope.message)
    }
  }

  // Every peer is sent the updates and acks that are due to it.
  claim every link in @links { link.offers_oldest_needed(@journal.applied) }
  claim every at, link in @links {
    link.has_sent_due_offers((old @links)[at], @name, now, result)
  }

  claim every link in old @links {
    every id in link.acks.owed {
      if @journal.has_applied(id) {
        any envelope in result {
          envelope.to == link.peer and link.acknowledges(envelope.message, id)
        }
      }
    }
  }

  var envelopes = List<Envelope>()
  for at, edit link in @links {
    // A later link only adds envelopes, so what the earlier ones sent is still there.
    invariant every done in 0..at {
      @links[done].has_sent_due_offers((old @links)[done], @name, now, envelopes)
    }

    for message in take link.send(@journal, @lineage, now) {
      envelopes.push(Envelope { from: @name, to: link.peer, message })
    }
  }

  envelopes
}

// Changes the walls of one of the relay's own devices.
pub fn Relay.set_access(edit self, access: Access) {
  proved require every link in @links {
    every id in link.acks.owed {
      link.peer != access.device or Clearance.only(access).may_come_in(id)
    }
  }

  claim identical(@journal, old @journal)
  claim every at, link in @links {
    identical(
      link.clearance,
      if link.peer == access.device { :only(access) } else { (old @links)[at].clearance },
    )
  }

  edit link = @links.first_where(each => each.peer == access.device)
    else panic("a relay has a link to each of its devices")
  link.set_access(access)
}

// Forgets what isn't on disk.
pub fn Relay.crash(edit self) {
  claim @journal.applied == old @journal.applied and @journal.waiting.is_empty()

  @journal.crash()
  for edit link in @links { link.crash() }
}
