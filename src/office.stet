// A simulated office: relays and devices on one network, moved along a tick at a time.
part office_rules

import random { Rng }
import ./access { WallChange }
import ./ancestry { has_author_chains, is_ancestor, leads_to }
import ./applied_order { follows_ancestors }
import ./clearance
import ./delivery { are_confirmations_true, has_applied, is_all_delivered, is_borne_out }
import ./device { Device }
import ./journal { Journal, is_in_order }
import ./link { Link }
import ./network { Block, Faults, Network, redacted }
import ./node_invariants { is_true_device, is_true_message, is_true_relay }
import ./plan { Member, Plan }
import ./relay { Relay }
import ./secrecy { have_same_visible_order, have_same_cases_and_admits }
import ./update { Envelope, Mark, Update, UpdateId }
import ./wall { has_visible_ancestors, is_rewritten }
import ./wiring { clearance_of, is_wired }

const longest_outage = 10  // In ticks, for a node that crashes at random.

pub type Action =
  | write(author: Text, case: Text, text: Text, re: Mark?)
  | change_wall(device: Text, WallChange)
  | run(ticks: Size)
  | set_faults(Faults)
  | block(Block)
  | heal
  | crash(node: Text)
  | restart(node: Text)
  | settle

pub type Refusal = down | barred | unavailable(UpdateId)

pub type Event =
  | wrote(Update)
  | refused(author: Text, case: Text, Refusal)
  | changed_wall(device: Text, WallChange)
  | received(Envelope)
  | lost(Envelope)
  | repeated(Envelope)
  | applied(node: Text, id: UpdateId)
  | waiting(node: Text, id: UpdateId, missing: List<UpdateId>)
  | crashed(node: Text)
  | restarted(node: Text)

type Outage = until(tick: Int) | until_restarted

pub type Office {
  pub readonly now: Int = 0,
  pub readonly devices: Map<Text, Device> = Map(),
  pub readonly relays: Map<Text, Relay> = Map(),
  network: Network,
  rng: Rng,
  outages: Map<Text, Outage> = Map(),
  events: List<Event> = [],  // Those that haven't been flushed yet.
  pub readonly plan: ProofOnly<Plan>,
  pub readonly written: ProofOnly<List<Update>> = proof_only([]),  // The true history.
}
  claim is_wired(@plan, @relays, @devices)

  // No two writes have the same identifier, and each stays on its author's device.
  claim is_in_order(@written)
  claim every update in @written {
    @devices.get(update.id.author) is some(author) and author.journal.applied.has(update)
  }

  claim has_author_chains(@written)

  // All that a node holds, or may yet be sent, is true to what was written and to the present
  // walls.
  claim every _, relay in @relays { is_true_relay(@written, relay) }
  claim every _, device in @devices { is_true_device(@written, device) }
  claim every envelope in @network.sent {
    is_true_message(@written, clearance_of(@devices, envelope.to), envelope.message)
  }

  // A node sends or acknowledges only what it has applied, so no link stops sending too soon.
  claim every envelope in @network.sent { is_borne_out(@relays, @devices, envelope) }
  claim are_confirmations_true(@relays, @devices)

  // Nothing that a device wrote or applied is ever lost, even in a crash.
  claim every method {
    every name, was in old @devices {
      @devices.get(name) is some(device)
        and was.journal.applied.is_prefix_of(device.journal.applied)
    }
  }

  claim every method except [perform, change_wall] { keeps_walls(old @devices, @devices) }
  claim every method { @plan == old @plan }
  claim every method except [perform, write] { @written == old @written }

// Whether all is as it was, but for the events to flush.
spec fn is_unchanged(before: Office, after: Office) -> Bool {
  identical(after, Office { ..before, events: after.events })
}

spec fn are_walls_untouched(was: Device, device: Device) -> Bool {
  identical(device.access, was.access) and device.applied_at_change == was.applied_at_change
}

spec fn keeps_walls(before: Map<Text, Device>, after: Map<Text, Device>) -> Bool {
  every name, was in before {
    after.get(name) is some(device) and are_walls_untouched(was, device)
  }
}

// Just this wall has changed, unless it was that way already, and no device has applied anything.
spec fn changes_wall(
  before: Map<Text, Device>,
  after: Map<Text, Device>,
  name: Text,
  change: WallChange,
) -> Bool {
  every each, was in before {
    after.get(each) is some(device)
      and device.journal.applied == was.journal.applied
      and if each == name and not was.access.agrees_with(change) {
        device.access.results_from(was.access, change)
      } else {
        are_walls_untouched(was, device)
      }
  }
}

pub fn Office.new(plan: Plan, seed: Int) -> Office {
  proved require plan.is_valid()
  claim result.plan == plan
  claim every _, device in result.devices { device.access.changed.is_empty() }

  (relays, devices) = wiring.set_up(plan)
  network = Network(random.stream(seed, 0))
  Office { devices, relays, network, rng: random.stream(seed, 1), plan: proof_only(plan) }
}

pub fn Office.is_down(self, node: Str) -> Bool { @outages.has(node) }

// Carries out an action, and passes each event to `observe`, with its tick.
pub fn Office.perform<E>(edit self, action: Action, observe: fn(Int, Event) fails E) {
  claim if succeeds and action is :settle { is_all_delivered(@written, @devices) }

  // Only a bar or an admit changes a wall, and it does so whether or not the nodes are up.
  claim if action is :change_wall(name, change) {
    changes_wall(old @devices, @devices, name, change)
  } else {
    keeps_walls(old @devices, @devices)
  }

  // Only a write adds to the history. It adds what was asked for, unless it has to be refused.
  spec count = old @written.size
  claim if action is :write(author, case, text, re)
      and not (old @outages).has(author)
      and (old @devices).get(author) is some(device)
      and device.may_write(case, re) {
    @written.size == count + 1
      and (old @written).is_prefix_of(@written)
      and @written[count].id.author == author
      and @written[count].id.case == case
      and @written[count].text == text
      and @written[count].re == re
  } else {
    @written == old @written
  }

  // A refused write or reply changes nothing, not even a device's count of its writes.
  claim if action is :write(_, _, _, _) and @written.size == count { is_unchanged(old self, self) }

  match action {
    :write(author, case, text, re) => @write(author, case, text, re)
    :change_wall(device, change) => @change_wall(device, change)
    :run(ticks) => for _ in 0..ticks { @tick(observe) }
    :set_faults(faults) => @network.faults = faults
    :block(block) => @network.blocks.push(block)
    :heal => @network.heal()
    :crash(node) => @crash(node, :until_restarted)
    :restart(node) => @restart(node)
    :settle => {
      @network.heal()
      for node in @outages.keys() { @restart(node) }
      @flush_events(observe)
      while not @is_settled() { @tick(observe) }
    }
  }

  @flush_events(observe)
}

fn Office.flush_events<E>(edit self, observe: fn(Int, Event) fails E) {
  for event in replace(edit @events, []) { observe(@now, event) }
}

fn Office.is_settled(self) -> Bool {
  claim if result { is_all_delivered(@written, @devices) } by {
    delivery.all_is_delivered(@plan, @written, @relays, @devices)
  }

  @devices.all((_, device) => device.link.is_caught_up(device.journal))
    and @relays.all((_, relay) => relay.links.all(link => link.is_caught_up(relay.journal)))
}

fn Office.write(edit self, author: Str, case: Str, text: Str, re: Mark?) {
  // A write is made exactly when its device is up, sees the case, and can read what it answers.
  spec count = old @written.size
  claim (old @written).is_prefix_of(@written)
  claim @written.size
    == if not @is_down(author) and (old @devices)[author].may_write(case, re) {
      count + 1
    } else {
      count
    }

  claim if @written.get(count) is some(update) {
    update.id.author == author
      and update.id.case == case
      and update.text == text
      and update.re == re
  }

  claim if @written.size == count { is_unchanged(old self, self) }

  // In the true history, it follows all that the device had applied, even as rewritten copies.
  claim every at, earlier in old @written {
    if @written.size > count and (old @devices)[author].journal.has_applied(earlier.id) {
      leads_to(@written, at, count)
    }
  }

  proof if @devices.get(author) is some(device) {
    node_invariants.holds_what_was_written(@written, device)
  }

  if @is_down(author) {
    @events.push(:refused(author, case, :down))
  } else if @devices[author].write(case, text, re) is some(update) {
    prove every id in update.after {
      any earlier in @written { earlier.id == id }
    }

    prove every earlier in @written { earlier.id != update.id }
    prove is_in_order(@written + [update])
    proof node_invariants.copies_stay_true(@written, update)
    proof node_invariants.author_stays_true(
      @written,
      (old @devices)[author],
      @devices[author],
      update,
    )
    prove every name, device in @devices { is_true_device(@written + [update], device) } by {
      if name != author {
        node_invariants.other_device_stays_true(@written, device, update)
      }
    }

    @written = proof_only(@written + [update])
    prove every at, earlier in old @written {
      if earlier.id.author == author { leads_to(@written, at, count) }
    }

    proof ancestry.author_chains_grow(old @written, @written)
    @events.push(:wrote(update))
  } else if re is some(mark) and @devices[author].access.cases.has(case) {
    @events.push(:refused(author, case, :unavailable(mark.value)))
  } else {
    @events.push(:refused(author, case, :barred))
  }
}

// This takes effect at once, even on a node that's down or cut off.
fn Office.change_wall(edit self, name: Str, change: WallChange) {
  claim changes_wall(old @devices, @devices, name, change)

  if not @devices[name].access.is_changed_by(change) { return }

  spec was = @devices[name]
  @devices[name].change_wall(change)
  device = @devices[name]
  @relays[device.link.peer].set_access(device.access)
  @network.withdraw(name, change)

  proof wiring.stays_wired(@plan, old @relays, old @devices, @relays, @devices, name, change)

  // What the device has applied, and whatever wasn't dropped, is right for the new walls.
  proof applied_order.survives_change(
    @written, was.access, device.access, change, was.applied_at_change, was.journal.applied,
  )
  prove every held: Update {
    spec kept = change.redacted(held)
    if is_rewritten(@written, was.access, held) and not change.outdates(:update(kept)) {
      is_rewritten(@written, device.access, kept)
    }
  } by {
    wall.survives_change(@written, was.access, device.access, change, held)
  }

  prove is_true_device(@written, device)
  prove every envelope in old @network.sent {
    spec kept = redacted(envelope, name, change)
    if @network.sent.has(kept) {
      is_true_message(@written, clearance_of(@devices, envelope.to), kept.message)
    }
  } by {
    if envelope.to == name {
      node_invariants.message_survives_change(@written, was.access, device.access, change, envelope)
    } else {
      prove identical(clearance_of(@devices, envelope.to), clearance_of(old @devices, envelope.to))
    }
  }

  prove every node: Text {
    every id: UpdateId {
      has_applied(old @relays, old @devices, node, id) == has_applied(@relays, @devices, node, id)
    }
  }

  @events.push(:changed_wall(name, change))
}

fn Office.tick<E>(edit self, observe: fn(Int, Event) fails E) {
  @now += 1
  nodes = @relays.keys() + @devices.keys()
  for node in nodes { @crash_or_restart_at_random(node) }

  for arrival in take @network.arrivals(@now) {
    match take arrival {
      :delivered(envelope) if not @is_down(envelope.to) => @deliver(envelope)
      :delivered(envelope) | :lost(envelope) => @events.push(:lost(envelope))
    }
  }

  for node in nodes {
    if not @is_down(node) { @send_from(node) }
  }

  @flush_events(observe)
}

fn Office.send_from(edit self, node: Str) {
  envelopes = if @relays.has(node) { @relays[node].send(@now) } else { @devices[node].send(@now) }

  // What's true to a relay's own journal is true to the whole history.
  prove every envelope in envelopes {
    is_true_message(@written, clearance_of(@devices, envelope.to), envelope.message)
  } by {
    if @relays.has(node) and envelope.message is :update(update) {
      clearance.stays_true_copy(
        clearance_of(@devices, envelope.to),
        @relays[node].journal.applied,
        @written,
        update,
      )
    }
  }

  // Sending applies nothing, so the earlier messages are still borne out.
  prove every name: Text {
    every id: UpdateId {
      has_applied(old @relays, old @devices, name, id) == has_applied(@relays, @devices, name, id)
    }
  }

  prove every envelope in @network.sent { is_borne_out(@relays, @devices, envelope) }

  // So are the new ones, since a tally counts just the writes that the relay has applied.
  prove every envelope in envelopes { is_borne_out(@relays, @devices, envelope) } by {
    prove envelope.from == node
    if envelope.message is :tally(_) {
      prove @relays.has(node) and @devices.has(envelope.to)
      spec history = @relays[node].journal.applied
      prove ancestry.is_part_of(history, @written)
      node_invariants.tally_is_true(@written, history, envelope.to, @devices[envelope.to].writes)
    } else {
      prove envelope.message.subject() is some(id) and has_applied(@relays, @devices, node, id)
    }
  }

  for envelope in envelopes {
    invariant every sent in @network.sent { (old @network.sent).has(sent) or envelopes.has(sent) }

    if @network.send(envelope, @now) { @events.push(:repeated(envelope)) }
  }
}

fn Office.deliver(edit self, envelope: Envelope) {
  proved require @network.sent.has(envelope)
  claim @network.sent == old @network.sent

  node = envelope.to
  proof if @devices.get(node) is some(device) and envelope.message is :update(update) {
    node_invariants.names_what_was_written(@written, device.access, update)
  }

  applied_before = @journal_of(node).applied.size
  if @relays.has(node) { @relays[node].receive(envelope) } else { @devices[node].receive(envelope) }

  proof if @devices.get(node) is some(device) {
    node_invariants.recipient_stays_true(@written, (old @devices)[node], device, envelope.message)
  }

  prove every name, was in old @relays {
    every peer: Text {
      if was.is_linked_to(peer) { @relays[name].is_linked_to(peer) }
    }
  }

  // No node has lost an update, so what was confirmed is still true.
  prove every name: Text {
    every id: UpdateId {
      if has_applied(old @relays, old @devices, name, id) {
        has_applied(@relays, @devices, name, id)
      }
    }
  }

  proof delivery.confirmations_stay_true(old @relays, old @devices, @relays, @devices)

  journal = @journal_of(node)
  var events: List<Event> = [:received(envelope)]
  for update in journal.applied[applied_before..] { events.push(:applied(node, update.id)) }
  if envelope.message is :update(update) and not journal.has_applied(update.id) {
    events.push(:waiting(node, update.id, journal.missing(update)))
  }

  @events.append(events)
}

fn Office.journal_of(self, node: Str) -> read Journal {
  if @relays.has(node) { @relays[node].journal } else { @devices[node].journal }
}

fn Office.crash_or_restart_at_random(edit self, node: Str) {
  if @outages.get(node) == :until(@now) {
    @restart(node)
  } else if not @is_down(node) and @rng.below(100) < @network.faults.crash {
    @crash(node, :until(@now + 1 + @rng.below(longest_outage)))
  }
}

fn Office.crash(edit self, node: Str, outage: Outage) {
  if not @is_down(node) {
    if @relays.has(node) { @relays[node].crash() } else { @devices[node].crash() }
    @events.push(:crashed(node))
  }

  @outages[node] = outage
}

fn Office.restart(edit self, node: Str) {
  if @outages.swap_remove(node) is not none { @events.push(:restarted(node)) }
}
