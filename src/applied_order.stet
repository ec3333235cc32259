// What a device has applied, through any writes and changes of walls. Nothing here runs.
//
// `written` is the true history, and `applied` is the device's own list of copies. Its walls last
// changed when that list had `since` items.
import ./access { Access, WallChange }
import ./ancestry { is_ancestor, is_prerequisite, leads_to }
import ./journal { is_in_order }
import ./update { Update, UpdateId }
import ./wall { is_rewritten }

// The copy has its author's text, no mark but its author's, and only true ancestors.
pub spec fn is_true_to(written: [Update], held: Update) -> Bool {
  (any original in written {
    original.id == held.id
      and original.text == held.text
      and (held.re is none or held.re == original.re)
  }) and every id in held.after { is_ancestor(written, id, held.id) }
}

// An update comes after the ancestors that it implies. One that came from the relay under the
// present walls comes after every visible one.
pub spec fn follows_ancestors(
  written: [Update],
  access: Access,
  since: Int,
  applied: [Update],
  at: Int,
) -> Bool {
  every id: UpdateId {
    if 0 <= at < applied.size
        and is_ancestor(written, id, applied[at].id)
        and (access.implies(applied[at].id, id)
          or (at >= since
            and applied[at].id.author != access.device
            and access.cases.has(id.case))) {
      any before in 0..at { applied[before].id == id }
    }
  }
}

// A copy lacks its mark only if the update answered has at some time been hidden from the device.
pub spec fn keeps_mark(written: [Update], access: Access, held: Update) -> Bool {
  any original in written {
    original.id == held.id
      and if original.re is some(mark) and access.has_always_seen(mark.case) {
        held.re == original.re
      }
  }
}

pub spec fn is_true_past(written: [Update], access: Access, since: Int, applied: [Update]) -> Bool {
  opaque

  every at, held in applied {
    (access.cases.has(held.id.case) or access.changed.has(held.id.case))
      and is_true_to(written, held)
      and keeps_mark(written, access, held)
      and follows_ancestors(written, access, since, applied, at)
  }
}

pub spec fn has_own_writes(written: [Update], author: Text, applied: [Update]) -> Bool {
  every update in written { update.id.author != author or applied.has(update) }
}

pub proof fn survives_any_write(
  written: [Update],
  longer: [Update],
  access: Access,
  since: Int,
  applied: [Update],
) {
  require written.is_prefix_of(longer),
    is_in_order(longer),
    is_true_past(written, access, since, applied)
  claim is_true_past(longer, access, since, applied)

  ancestry.ancestors_are_fixed(written, longer)
}

// A change of walls only makes an update imply less.
pub proof fn survives_change(
  written: [Update],
  before: Access,
  after: Access,
  change: WallChange,
  since: Int,
  applied: [Update],
) {
  require is_true_past(written, before, since, applied), after.results_from(before, change)
  claim is_true_past(written, after, applied.size, applied)
}

proof fn grows_by_one(
  written: [Update],
  access: Access,
  since: Int,
  applied: [Update],
  longer: [Update],
) {
  spec next = applied.size

  require is_true_past(written, access, since, applied),
    applied.is_prefix_of(longer),
    longer.size == next + 1
  require access.cases.has(longer[next].id.case), is_true_to(written, longer[next])
  require keeps_mark(written, access, longer[next])
  require follows_ancestors(written, access, since, longer, next)

  claim is_true_past(written, access, since, longer)
}

// The device's own write has just the prerequisites that it names, and it has applied those.
pub proof fn takes_own_write(
  written: [Update],
  access: Access,
  since: Int,
  applied: [Update],
  own: Update,
) {
  spec longer = written + [own]

  require is_in_order(longer), is_true_past(written, access, since, applied)
  require has_own_writes(written, access.device, applied)
  require own.id.author == access.device, access.cases.has(own.id.case)
  require every id in own.after {
    any held in applied { held.id == id }
  }

  claim is_true_past(longer, access, since, applied + [own])

  survives_any_write(written, longer, access, since, applied)
  ancestry.has_just_its_prerequisites(longer, written.size)
  prove every id: UpdateId {
    if is_ancestor(longer, id, own.id) and access.implies(own.id, id) {
      any held in applied { held.id == id }
    }
  }

  // So the write can join the device's past, as a copy would.
  grows_by_one(longer, access, since, applied, applied + [own])
}

// Each visible ancestor of a rewritten copy is a prerequisite or is implied by one, so it has been
// applied if they have.
proof fn takes_copy(
  written: [Update],
  access: Access,
  since: Int,
  applied: [Update],
  longer: [Update],
) {
  spec next = applied.size

  require is_in_order(written), is_true_past(written, access, since, applied)
  require has_own_writes(written, access.device, applied)
  require applied.is_prefix_of(longer),
    longer.size == next + 1,
    is_rewritten(written, access, longer[next])
  require every id in longer[next].after {
    any held in applied { held.id == id }
  }

  claim is_true_past(written, access, since, longer)

  wall.names_latest_visible(written, access, longer[next])
  prove every id: UpdateId {
    if is_ancestor(written, id, longer[next].id)
        and (access.cases.has(id.case) or id.author == access.device) {
      any held in applied { held.id == id }
    }
  }

  // Those include every ancestor that the copy implies, so later copies can rely on it in turn.
  grows_by_one(written, access, since, applied, longer)
}

pub proof fn takes_copies(
  written: [Update],
  access: Access,
  since: Int,
  applied: [Update],
  longer: [Update],
) {
  require is_in_order(written), is_true_past(written, access, since, applied)
  require has_own_writes(written, access.device, applied)
  require applied.is_prefix_of(longer), is_in_order(longer)
  require every at in applied.size..longer.size { is_rewritten(written, access, longer[at]) }
  decreases longer.size - applied.size
  claim is_true_past(written, access, since, longer)

  if applied.size < longer.size {
    takes_copy(written, access, since, applied, longer[..applied.size + 1])
    takes_copies(written, access, since, longer[..applied.size + 1], longer)
  }
}

// Rewriting makes up no order.
pub proof fn order_is_true(written: [Update], copies: [Update], earlier: Int, later: Int) {
  require is_in_order(written), every held in copies { is_true_to(written, held) }
  require 0 <= earlier < later < copies.size
  decreases later
  claim if leads_to(copies, earlier, later) {
    is_ancestor(written, copies[earlier].id, copies[later].id)
  }

  prove every step in earlier + 1..later {
    if is_prerequisite(copies, step, later) and leads_to(copies, earlier, step) {
      is_ancestor(written, copies[earlier].id, copies[later].id)
    }
  } by {
    order_is_true(written, copies, earlier, step)
  }
}
