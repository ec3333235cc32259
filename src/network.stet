// A simulated network that loses, repeats and reorders messages. The same seed gives the same run.
import random { Rng }
import ./access { WallChange }
import ./update { Envelope, UpdateId }

pub type Percent = Int where 0 <= it <= 100

// The faults that happen at random.
pub data Faults {
  loss: Percent = 0,    // For each message.
  repeat: Percent = 0,  // For each message.
  crash: Percent = 0,   // For each node, at each tick.
  delay: Size = 0,      // The most ticks that a message can be late by.
}

// A fault that's aimed at certain messages, and loses all of them.
pub type Block = between(one: Text, other: Text) | update_to(id: UpdateId, node: Text)

fn Block.stops(self, envelope: Envelope) -> Bool {
  Envelope { from, to, message } = envelope
  match self {
    :between(one, other) => (from == one and to == other) or (from == other and to == one)
    :update_to(id, node) => to == node and message is :update(update) and update.id == id
  }
}

pub type Arrival = delivered(Envelope) | lost(Envelope)

pub type Network {
  pub faults: Faults = Faults {},
  pub blocks: List<Block> = [],
  rng: Rng,
  in_transit: Map<Int, List<Envelope>> = Map(),  // By the tick at which they arrive.

  // Every message that it has ever been given, but for those that have been withdrawn.
  pub readonly sent: ProofOnly<List<Envelope>> = proof_only([]),
}
  claim every _, due in @in_transit {
    every envelope in due { @sent.has(envelope) }
  }
  claim every method except [send, withdraw] { @sent == old @sent }

pub fn Network.new(take rng: Rng) -> Network { Network { rng } }

// Sends a message, which takes at least one tick. Returns whether the network made a second copy.
pub fn Network.send(edit self, envelope: Envelope, now: Int) -> Bool {
  claim @sent == old @sent + [envelope]

  @sent = proof_only(@sent + [envelope])
  is_repeated = @rng.below(100) < @faults.repeat
  @schedule(envelope, now)
  if is_repeated { @schedule(envelope, now) }
  is_repeated
}

fn Network.schedule(edit self, envelope: Envelope, now: Int) {
  proved require @sent.has(envelope)

  due = now + 1 + @rng.below(@faults.delay + 1)
  @in_transit.get_or_insert(due, []).push(envelope)
}

// Removes the messages that are due at this tick, and says what became of each.
pub fn Network.arrivals(edit self, now: Int) -> List<Arrival> {
  // No message is made up or changed.
  claim every arrival in result {
    match arrival {
      :delivered(envelope) | :lost(envelope) => @sent.has(envelope)
    }
  }

  due = @in_transit.swap_remove(now) else return []
  var arrivals = List<Arrival>()
  for envelope in take due {
    is_lost = @rng.below(100) < @faults.loss or @blocks.any(block => block.stops(envelope))
    arrivals.push(if is_lost { :lost(envelope) } else { :delivered(envelope) })
  }

  arrivals
}

// Takes back the marks and messages on their way to a device that a change of walls has outdated.
pub fn Network.withdraw(edit self, device: Str, change: WallChange) {
  claim every envelope: Envelope {
    @sent.has(envelope)
      == ((any was in old @sent { envelope == redacted(was, device, change) })
        and not is_outdated(envelope, device, change))
  }

  spec kept = @sent
    .map(envelope => redacted(envelope, device, change))
    .filter(envelope => not is_outdated(envelope, device, change))
  for _, edit due in @in_transit {
    invariant every tick, envelopes in @in_transit {
      every envelope in envelopes {
        if _rest.has(tick) { @sent.has(envelope) } else { kept.has(envelope) }
      }
    }

    spec before = due
    for at, edit envelope in due {
      invariant due.size == before.size and due[at..] == before[at..]
      invariant every done in 0..at { due[done] == redacted(before[done], device, change) }

      redact(edit envelope, device, change)
    }

    prove every envelope in due { kept.has(envelope) or is_outdated(envelope, device, change) }
    due.retain(envelope => not is_outdated(envelope, device, change))
  }

  @sent = proof_only(kept)
}

pub spec fn redacted(envelope: Envelope, device: Str, change: WallChange) -> Envelope {
  if envelope.to == device and envelope.message is :update(update) {
    Envelope { ..envelope, message: :update(change.redacted(update)) }
  } else {
    envelope
  }
}

fn redact(edit envelope: Envelope, device: Str, change: WallChange) {
  claim envelope == redacted(old envelope, device, change)

  if envelope.to != device { return }
  if edit envelope.message is :update(update) { change.redact(edit update) }
}

fn is_outdated(envelope: Envelope, device: Str, change: WallChange) -> Bool {
  envelope.to == device and change.outdates(envelope.message)
}

// Ends every fault. Messages that are already late stay late.
pub fn Network.heal(edit self) {
  @faults = Faults {}
  @blocks.clear()
}
