// A simulated office: relays and devices on one network, moved along a tick at a time.
part promises

import random { Rng }
import ./access { WallChange }
import ./ancestry { has_author_chains, leads_to }
import ./delivery { are_confirmations_true, has_applied, is_all_delivered }
import ./device { Device }
import ./journal { Journal, is_in_order }
import ./link { Link }
import ./network { Block, Faults, Network }
import ./plan { Member, Plan }
import ./relay { Relay }
import ./secrecy { have_same_visible_order, is_ancestor }
import ./truth { is_true_device, is_true_message, is_true_relay }
import ./update { Envelope, Update, UpdateId }
import ./wall { has_visible_ancestors }
import ./wiring { clearance_of, is_wired }

const longest_outage = 10  // In ticks, for a node that crashes at random.

pub type Action =
  | write(author: Text, case: Text, text: Text)
  | change_wall(device: Text, WallChange)
  | run(ticks: Size)
  | set_faults(Faults)
  | block(Block)
  | heal
  | crash(node: Text)
  | restart(node: Text)
  | settle

pub type Refusal = down | barred

pub type Event =
  | wrote(Update)
  | refused(author: Text, case: Text, Refusal)
  | changed_wall(device: Text, WallChange)
  | received(Envelope)
  | lost(Envelope)
  | repeated(Envelope)
  | applied(node: Text, id: UpdateId)
  | held(node: Text, id: UpdateId, missing: List<UpdateId>)
  | crashed(node: Text)
  | restarted(node: Text)

type Outage = until(tick: Int) | until_restarted

pub type Office {
  pub readonly now: Int = 0,
  pub readonly devices: Map<Text, Device> = Map(),
  pub readonly relays: Map<Text, Relay> = Map(),
  network: Network,
  rng: Rng,
  outages: Map<Text, Outage> = Map(),
  events: List<Event> = [],  // Those that haven't been reported yet.
  pub readonly plan: ProofOnly<Plan>,
  pub readonly written: ProofOnly<List<Update>> = proof_only([]),  // The true history.
}
  claim is_wired(@plan, @relays, @devices)

  // No two writes have the same identifier, and each stays on its author's device.
  claim is_in_order(@written)
  claim every update in @written {
    @devices.get(update.id.author) is some(author) and author.journal.applied.has(update)
  }

  claim has_author_chains(@written)

  // All that a node holds, or has ever been sent, is true to what was written.
  claim every _, relay in @relays { is_true_relay(@written, relay) }
  claim every _, device in @devices { is_true_device(@written, device) }
  claim every envelope in @network.sent {
    is_true_message(@written, clearance_of(@devices, envelope.to), envelope.message)
  }

  // A node sends or acknowledges only what it has applied, so no link stops sending too soon.
  claim every envelope in @network.sent {
    if envelope.message.subject() is some(id) { has_applied(@relays, @devices, envelope.from, id) }
  }
  claim are_confirmations_true(@relays, @devices)

  // Nothing that a device wrote or applied is ever lost, even in a crash.
  claim every method {
    every name, was in old @devices {
      @devices.get(name) is some(device)
        and was.journal.applied.is_prefix_of(device.journal.applied)
    }
  }

  claim every method { @plan == old @plan }
  claim every method except [perform, write] { @written == old @written }

pub fn Office.new(plan: Plan, seed: Int) -> Office {
  proved require plan.is_valid()
  claim result.plan == plan

  (relays, devices) = wiring.set_up(plan)
  network = Network(random.stream(seed, 0))
  Office { devices, relays, network, rng: random.stream(seed, 1), plan: proof_only(plan) }
}

pub fn Office.is_down(self, node: Str) -> Bool { @outages.has(node) }

// Carries out an action, and passes each event to `observe`, with its tick.
pub fn Office.perform<E>(edit self, action: Action, observe: fn(Int, Event) fails E) {
  claim if succeeds and action is :settle { is_all_delivered(@written, @devices) }

  // Only a write adds to the history. It adds what was asked for, unless it has to be refused.
  spec count = old @written.size
  claim if action is :write(author, case, text)
      and not (old @outages).has(author)
      and (old @devices).get(author) is some(device)
      and device.access.cases.has(case) {
    @written.size == count + 1
      and (old @written).is_prefix_of(@written)
      and @written[count].id.author == author
      and @written[count].id.case == case
      and @written[count].text == text
  } else {
    @written == old @written
  }

  match action {
    :write(author, case, text) => @write(author, case, text)
    :change_wall(device, change) => @change_wall(device, change)
    :run(ticks) => for _ in 0..ticks { @tick(observe) }
    :set_faults(faults) => @network.faults = faults
    :block(block) => @network.blocks.push(block)
    :heal => @network.heal()
    :crash(node) => @crash(node, :until_restarted)
    :restart(node) => @restart(node)
    :settle => {
      @network.heal()
      for node in @outages.keys() { @restart(node) }
      @report(observe)
      while not @is_settled() { @tick(observe) }
    }
  }

  @report(observe)
}

fn Office.report<E>(edit self, observe: fn(Int, Event) fails E) {
  for event in replace(edit @events, []) { observe(@now, event) }
}

fn Office.is_settled(self) -> Bool {
  claim if result { is_all_delivered(@written, @devices) } by {
    delivery.all_is_delivered(@plan, @written, @relays, @devices)
  }

  @devices.all((_, device) => device.link.is_caught_up(device.journal))
    and @relays.all((_, relay) => relay.links.all(link => link.is_caught_up(relay.journal)))
}

fn Office.write(edit self, author: Str, case: Str, text: Str) {
  // A write is made exactly when its device is up and sees the case.
  spec count = old @written.size
  claim (old @written).is_prefix_of(@written)
  claim @written.size
    == if not @is_down(author) and @devices[author].access.cases.has(case) {
      count + 1
    } else {
      count
    }

  claim if @written.get(count) is some(update) {
    update.id.author == author and update.id.case == case and update.text == text
  }

  // In the true history, it follows all that the device had applied, even as rewritten copies.
  claim every at, earlier in old @written {
    if @written.size > count and (old @devices)[author].journal.has_applied(earlier.id) {
      leads_to(@written, at, count)
    }
  } by {
    if @written.size > count {
      truth.last_follows_all(@written, @devices[author], at, count)
    }
  }

  proof if @devices.get(author) is some(device) { truth.holds_what_was_written(@written, device) }
  if @is_down(author) {
    @events.push(:refused(author, case, :down))
  } else if @devices[author].write(case, text) is some(update) {
    prove every id in update.after {
      any earlier in @written { earlier.id == id }
    }

    prove every earlier in @written { earlier.id != update.id }
    prove is_in_order(@written + [update])
    proof truth.copies_stay_true(@written, update)
    @written = proof_only(@written + [update])
    prove every at, earlier in old @written {
      if earlier.id.author == author { leads_to(@written, at, count) }
    } by {
      truth.last_follows_all(@written, @devices[author], at, count)
    }

    proof ancestry.author_chains_grow(old @written, @written)
    @events.push(:wrote(update))
  } else {
    @events.push(:refused(author, case, :barred))
  }
}

// This takes effect at once, even on a node that's down or cut off.
fn Office.change_wall(edit self, name: Str, change: WallChange) {
  if not @devices[name].access.is_changed_by(change) { return }

  @devices[name].change_wall(change)
  @relays[@devices[name].link.peer].change_wall(name, change)
  @network.withdraw(name, change)
  @events.push(:changed_wall(name, change))
}

fn Office.tick<E>(edit self, observe: fn(Int, Event) fails E) {
  @now += 1
  nodes = @relays.keys() + @devices.keys()
  for node in nodes { @crash_or_restart_at_random(node) }

  for arrival in take @network.arrivals(@now) {
    match take arrival {
      :delivered(envelope) if not @is_down(envelope.to) => @deliver(envelope)
      :delivered(envelope) | :lost(envelope) => @events.push(:lost(envelope))
    }
  }

  for node in nodes {
    if not @is_down(node) { @send_from(node) }
  }

  @report(observe)
}

fn Office.send_from(edit self, node: Str) {
  envelopes = if @relays.has(node) { @relays[node].send(@now) } else { @devices[node].send(@now) }

  // What's true to a relay's own journal is true to the whole history.
  prove every envelope in envelopes {
    is_true_message(@written, clearance_of(@devices, envelope.to), envelope.message)
  } by {
    if @relays.has(node) and envelope.message is :update(update) {
      link.stays_true_copy(
        clearance_of(@devices, envelope.to),
        @relays[node].journal.applied,
        @written,
        update,
      )
    }
  }

  for envelope in envelopes {
    if @network.send(envelope, @now) { @events.push(:repeated(envelope)) }
  }
}

fn Office.deliver(edit self, envelope: Envelope) {
  proved require @network.sent.has(envelope)
  claim @network.sent == old @network.sent

  node = envelope.to
  proof if @devices.get(node) is some(device) and envelope.message is :update(update) {
    truth.names_what_was_written(@written, device.access.cases, update)
  }

  applied_before = @journal_of(node).applied.size
  if @relays.has(node) { @relays[node].receive(envelope) } else { @devices[node].receive(envelope) }

  prove every name, was in old @relays {
    every peer: Text {
      if was.is_linked_to(peer) { @relays[name].is_linked_to(peer) }
    }
  }

  // No node has lost an update, so what was confirmed is still true.
  prove every name: Text {
    every id: UpdateId {
      if has_applied(old @relays, old @devices, name, id) {
        has_applied(@relays, @devices, name, id)
      }
    }
  }

  proof delivery.confirmations_stay_true(old @relays, old @devices, @relays, @devices, envelope)

  journal = @journal_of(node)
  var events: List<Event> = [:received(envelope)]
  for update in journal.applied[applied_before..] { events.push(:applied(node, update.id)) }
  if envelope.message is :update(update) and not journal.has_applied(update.id) {
    events.push(:held(node, update.id, journal.missing(update)))
  }

  @events.append(events)
}

fn Office.journal_of(self, node: Str) -> read Journal {
  if @relays.has(node) { @relays[node].journal } else { @devices[node].journal }
}

fn Office.crash_or_restart_at_random(edit self, node: Str) {
  if @outages.get(node) == :until(@now) {
    @restart(node)
  } else if not @is_down(node) and @rng.below(100) < @network.faults.crash {
    @crash(node, :until(@now + 1 + @rng.below(longest_outage)))
  }
}

fn Office.crash(edit self, node: Str, outage: Outage) {
  if not @is_down(node) {
    if @relays.has(node) { @relays[node].crash() } else { @devices[node].crash() }
    @events.push(:crashed(node))
  }

  @outages[node] = outage
}

fn Office.restart(edit self, node: Str) {
  if @outages.swap_remove(node) is not none { @events.push(:restarted(node)) }
}
