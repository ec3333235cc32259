// The causal order rule, which devices and relays both follow: an update is applied once, as soon
// as its prerequisites have been.
import ./access { WallChange }
import ./ancestry { is_prerequisite }
import ./update { Update, UpdateId }

spec fn has_no_repeats(updates: [Update]) -> Bool {
  every at, update in updates {
    every earlier in 0..at { updates[earlier].id != update.id }
  }
}

// No update appears twice, and each comes after all of its prerequisites.
pub spec fn is_in_order(updates: [Update]) -> Bool {
  has_no_repeats(updates) and every at, update in updates {
    every id in update.after {
      any earlier in 0..at { updates[earlier].id == id }
    }
  }
}

pub type Journal {
  pub readonly applied: List<Update> = [],
  pub readonly waiting: List<Update> = [],
  positions: Map<UpdateId, Int> = Map(),  // Where each update is in `applied`.
  waiting_ids: Set<UpdateId> = Set(),
}
  claim is_in_order(@applied)

  // An update waits only while one of its prerequisites is missing.
  claim every held in @waiting {
    any id in held.after { not @positions.has(id) }
  }

  // Each update is kept once, and both indexes are exact.
  claim every held in @waiting { not @positions.has(held.id) }
  claim has_no_repeats(@waiting)
  claim every at, update in @applied { @positions.get(update.id) == at }
  claim every id, at in @positions { 0 <= at < @applied.size and @applied[at].id == id }
  claim every id: UpdateId {
    @waiting_ids.has(id) == any held in @waiting { held.id == id }
  }

pub fn Journal.new() -> Journal { Journal {} }

pub fn Journal.has_applied(self, id: UpdateId) -> Bool {
  claim result == any update in @applied { update.id == id }

  @positions.has(id)
}

pub fn Journal.is_waiting(self, id: UpdateId) -> Bool { @waiting_ids.has(id) }

pub spec fn Journal.applied_and_waiting(self) -> [Update] { @applied + @waiting }

// Whether an update has been applied or is waiting.
pub spec fn Journal.is_applied_or_waiting(self, id: UpdateId) -> Bool {
  @has_applied(id) or any held in @waiting { held.id == id }
}

// The prerequisites that an update is still waiting for.
pub fn Journal.missing(self, update: Update) -> List<UpdateId> {
  claim every id: UpdateId {
    result.has(id) == (update.after.has(id) and not @has_applied(id))
  }

  update.after.filter(id => not @has_applied(id))
}

// The positions in `applied` of the prerequisites of the update at `position`.
pub fn Journal.prerequisites(self, position: Int) -> List<Int> {
  require 0 <= position < @applied.size
  claim every at: Int { result.has(at) == is_prerequisite(@applied, at, position) }

  @applied[position].after.map(id => @positions[id])
}

fn is_ready(update: Update, positions: Map<UpdateId, Int>) -> Bool {
  update.after.all(id => positions.has(id))
}

fn first_ready(waiting: [Update], positions: Map<UpdateId, Int>) -> Int? {
  waiting.find_where(held => is_ready(held, positions))
}

// Takes in an update, unless it's a repeat, and applies everything that's now ready.
pub fn Journal.receive(edit self, update: Update) {
  // Nothing is lost, and nothing is made up.
  claim (old @applied).is_prefix_of(@applied)
  claim @is_applied_or_waiting(update.id)
  claim every held in old @waiting { @applied.has(held) or @waiting.has(held) }
  claim every held in @applied + @waiting {
    held == update or (old @applied).has(held) or (old @waiting).has(held)
  }

  // A new update that's ready is applied at once, and alone if nothing was waiting for it.
  spec goes_alone = not (old self).is_applied_or_waiting(update.id)
    and (every id in update.after { (old self).has_applied(id) })
    and every held in old @waiting { not held.after.has(update.id) }
  claim if goes_alone {
    @applied == old @applied + [update] and @waiting == old @waiting
  }

  if @has_applied(update.id) or @is_waiting(update.id) { return }

  @waiting.push(update)
  @waiting_ids.add(update.id)

  // Nothing else can be ready unless this is.
  if not is_ready(update, @positions) { return }

  while first_ready(@waiting, @positions) is some(at) {
    invariant every held in @waiting { not @positions.has(held.id) }
    invariant @positions.has(update.id) or @waiting.has(update)
    invariant every id: UpdateId {
      @waiting_ids.has(id) == any held in @waiting { held.id == id }
    }

    invariant if goes_alone {
      (@applied == old @applied and @waiting == old @waiting + [update])
        or (@applied == old @applied + [update] and @waiting == old @waiting)
    }

    ready = @waiting.remove(at)
    @waiting_ids.swap_remove(ready.id)
    @positions[ready.id] = @applied.size
    @applied.push(ready)
  }
}

// Drops the waiting updates that a change of walls has outdated. They haven't been acknowledged, so
// the relay sends again those that are still visible, with their new prerequisites. The rest lose
// any mark that's now hidden.
pub fn Journal.drop_outdated(edit self, change: WallChange) {
  claim @applied == old @applied
  claim every held: Update {
    @waiting.has(held)
      == ((any was in old @waiting { held == change.redacted(was) })
        and not change.outdates(:update(held)))
  }

  for edit held in @waiting { change.redact(edit held) }
  @waiting.retain(held => not change.outdates(:update(held)))
  @waiting_ids = Set.of(@waiting.map(held => held.id))
}

// Applied updates are on disk, but those that are waiting are only in memory.
pub fn Journal.crash(edit self) {
  claim @applied == old @applied and @waiting.is_empty()

  @waiting.clear()
  @waiting_ids.clear()
}
