// The rules in NOTES.md, for any member of staff in any office, whatever has happened in it. These
// follow from the claims on Office, and "ancestor" means one in its true history.
part of office

// I see the cases on my line of the script, but for those that a bar or an admit has changed.
pub proof fn walls_are_as_planned(office: Office, member: Member, case: Text) {
  require office.plan.staff.has(member)
  claim office.devices.get(member.name) is some(device)
    and (device.access.changed.has(case) or device.access.cases.has(case) == member.cases.has(case))
}

// No message that can still reach my device has text or an identifier from a case that I can't see
// now, whenever it was sent.
pub proof fn nothing_hidden_is_sent(office: Office, envelope: Envelope) {
  require office.network.sent.has(envelope), office.devices.has(envelope.to)

  spec cases = office.devices[envelope.to].access.cases
  claim match envelope.message {
    :ack(id) => cases.has(id.case)
    :tally(count) => count <= office.devices[envelope.to].writes.size
    :update(update) => cases.has(update.id.case)
      and (every id in update.after { cases.has(id.case) })
      and (if update.re is some(mark) { cases.has(mark.case) })
      and any original in office.written {
        original.id == update.id and original.text == update.text
      }
  }
}

// A message has just the mark that the update's author gave it, or none if it's a plain write. The
// one exception is a device that can't see the update answered, which is sent no mark.
pub proof fn sent_marks_are_true(office: Office, envelope: Envelope, original: Update) {
  require office.network.sent.has(envelope), office.written.has(original)

  spec is_hidden = office.devices.get(envelope.to) is some(device)
    and original.re is some(mark)
    and not device.access.cases.has(mark.case)
  claim if envelope.message is :update(sent) and sent.id == original.id {
    if is_hidden { sent.re is none } else { sent.re == original.re }
  }
}

// No device has my reply down as answering any update but the one that I named, or my plain write
// as answering anything. One that has always seen the update answered does have the mark.
pub proof fn applied_marks_are_true(office: Office, name: Text, held: Update, original: Update) {
  require office.devices.has(name), office.devices[name].journal.applied.has(held)
  require office.written.has(original), original.id == held.id
  claim held.re is none or held.re == original.re
  claim if original.re is some(mark) and office.devices[name].access.has_always_seen(mark.case) {
    held.re == original.re
  }

  node_invariants.holds_what_was_written(office.written, office.devices[name])
}

// My device applies an update once, as it was written, and after every ancestor that I can see.
pub proof fn order_is_kept(office: Office, name: Text, at: Int) {
  require office.devices.has(name), 0 <= at < office.devices[name].journal.applied.size

  spec device = office.devices[name]
  spec applied = device.journal.applied
  claim every earlier in 0..at { applied[earlier].id != applied[at].id }
  claim any original in office.written {
    original.id == applied[at].id and original.text == applied[at].text
  }

  // This is true of the office at every moment, so it covers each update under the walls that stood
  // when it was applied.
  claim if at >= device.applied_at_change and applied[at].id.author != name {
    has_visible_ancestors(office.written, device.access.cases, applied[at].id, applied, at)
  }

  // Even my own write, or one from before a change, comes after its ancestors in the cases that
  // I've always seen, and after those that I wrote.
  claim every id: UpdateId {
    if is_ancestor(office.written, id, applied[at].id)
        and (device.access.has_always_seen(id.case) or id.author == name) {
      any earlier in 0..at { applied[earlier].id == id }
    }
  }

  node_invariants.holds_what_was_written(office.written, device)
  prove follows_ancestors(office.written, device.access, device.applied_at_change, applied, at)
}

// My device holds an update back only while it lacks an ancestor that I can see, and all that it
// waits for are such ancestors.
pub proof fn no_wait_is_needless(office: Office, name: Text, held: Update) {
  require office.devices.has(name), office.devices[name].journal.waiting.has(held)

  spec device = office.devices[name]
  spec applied = device.journal.applied
  claim not has_visible_ancestors(
    office.written, device.access.cases, held.id, applied, applied.size,
  )
  claim device.access.cases.has(held.id.case)
  claim any position, original in office.written {
    original.id == held.id
      and ancestry.are_visible_ancestors(office.written, position, device.access.cases, held.after)
  }

  wall.waits_only_for_visible_ancestors(office.written, device.access, device.journal, held)
}

// The prerequisites that I'm sent depend only on the order among the updates that I can see, and
// on which cases I've been admitted to.
pub proof fn only_visible_order_shows(
  one: Office,
  other: Office,
  in_one: Envelope,
  in_other: Envelope,
) {
  require one.network.sent.has(in_one), other.network.sent.has(in_other)
  require one.devices.has(in_one.to), other.devices.has(in_other.to)

  spec access = one.devices[in_one.to].access
  spec other_access = other.devices[in_other.to].access

  require have_same_cases_and_admits(access, other_access)
  require have_same_visible_order(one.written, other.written, access.cases)

  claim if in_one.message is :update(first)
      and in_other.message is :update(second)
      and first.id == second.id {
    first.after == second.after
  }

  if in_one.message is :update(first)
      and in_other.message is :update(second)
      and first.id == second.id {
    secrecy.prerequisites_show_only_visible_order(
      one.written, other.written, access, other_access, first, second,
    )
  }
}

// Each applied update that the peer needs is in flight, unless it has an ancestor that the peer may
// see and hasn't confirmed.
spec fn offers_all_that_is_ready(written: [Update], applied: [Update], to_peer: Link) -> Bool {
  every update in applied {
    if to_peer.needs(update.id) {
      (any offer in to_peer.outbox.in_flight { offer.update.id == update.id })
        or any other in applied {
          to_peer.needs(other.id) and is_ancestor(written, other.id, update.id)
        }
    }
  }
}

// A lost update holds up only the updates that come after it. The `require` on the link is what
// `Relay.send` claims, so this holds whenever a relay has sent.
pub proof fn relay_offers_all_that_is_ready(office: Office, name: Text, to_peer: Link) {
  require office.relays.has(name), office.relays[name].links.has(to_peer)

  spec applied = office.relays[name].journal.applied

  require to_peer.offers_oldest_needed(applied)

  claim offers_all_that_is_ready(office.written, applied, to_peer)

  prove every later, update in applied {
    every earlier in 0..later {
      not is_ancestor(office.written, update.id, applied[earlier].id)
    }
  } by {
    if office.written.find(applied[earlier]) is some(there) {
      ancestry.past_is_shared(applied, earlier, office.written, there)
    }
  }

  oldest_include_ready(office.written, applied, to_peer)
}

// The same holds after `Device.send`.
pub proof fn device_offers_all_that_is_ready(office: Office, name: Text) {
  require office.devices.has(name)

  spec device = office.devices[name]
  spec applied = device.journal.applied

  require device.link.offers_oldest_needed(applied)

  claim offers_all_that_is_ready(office.written, applied, device.link)

  node_invariants.holds_what_was_written(office.written, device)
  prove every later, update in applied {
    every earlier in 0..later {
      if device.link.needs(update.id) {
        not is_ancestor(office.written, update.id, applied[earlier].id)
      }
    }
  } by {
    order_is_kept(office, name, earlier)
  }

  oldest_include_ready(office.written, applied, device.link)
}

// An update is left out only for older ones by its own author, and those are its ancestors.
proof fn oldest_include_ready(written: [Update], applied: [Update], to_peer: Link) {
  require is_in_order(written), is_in_order(applied), has_author_chains(written)
  require to_peer.outbox.history.is_prefix_of(applied), to_peer.offers_oldest_needed(applied)
  require every update in applied {
    any original in written { original.id == update.id }
  }

  require every later, update in applied {
    every earlier in 0..later {
      not (to_peer.needs(update.id) and is_ancestor(written, update.id, applied[earlier].id))
    }
  }

  claim offers_all_that_is_ready(written, applied, to_peer)

  prove every later, update in applied {
    every earlier in 0..later {
      if to_peer.needs(update.id) and applied[earlier].id.author == update.id.author {
        is_ancestor(written, applied[earlier].id, update.id)
      }
    }
  }
}
