// Just what a rewritten update keeps secret: all but the order among the updates that its recipient
// can see. That order isn't secret, even where only a hidden update could have caused it.
import ./ancestry { leads_to }
import ./journal { is_in_order }
import ./update { Update, UpdateId }
import ./wall { is_rewritten }

pub spec fn is_ancestor(history: [Update], first: UpdateId, second: UpdateId) -> Bool {
  any later in 0..history.size {
    history[later].id == second and any earlier in 0..later {
      history[earlier].id == first and leads_to(history, earlier, later)
    }
  }
}

pub spec fn have_same_visible_order(one: [Update], other: [Update], cases: Set<Text>) -> Bool {
  every first: UpdateId {
    every second: UpdateId {
      if cases.has(first.case) and cases.has(second.case) {
        is_ancestor(one, first, second) == is_ancestor(other, first, second)
      }
    }
  }
}

// Two histories may differ in any way behind the wall. If they order the visible updates alike, a
// device is given the very same list of prerequisites in both.
pub proof fn prerequisites_show_only_visible_order(
  one: [Update],
  other: [Update],
  cases: Set<Text>,
  from_one: Update,
  from_other: Update,
) {
  require is_in_order(one), is_in_order(other), have_same_visible_order(one, other, cases)
  require is_rewritten(one, cases, from_one), is_rewritten(other, cases, from_other)
  require from_one.id == from_other.id
  claim from_one.after == from_other.after

  names_latest_visible(one, cases, from_one)
  names_latest_visible(other, cases, from_other)

  // Each list has the other's members, and both are sorted.
  prove (every id in from_one.after { from_other.after.has(id) })
    and every id in from_other.after { from_one.after.has(id) }
  same_members_sorted(from_one.after, from_other.after, (first, second) => first < second)
}

// What `is_rewritten` says of prerequisites, in terms of visible identifiers alone.
proof fn names_latest_visible(history: [Update], cases: Set<Text>, sent: Update) {
  require is_in_order(history), is_rewritten(history, cases, sent)
  claim cases.has(sent.id.case) and sent.after.strictly_sorted((first, second) => first < second)
  claim every id in sent.after { cases.has(id.case) and is_ancestor(history, id, sent.id) }
  claim every id in sent.after {
    every other in sent.after { not is_ancestor(history, id, other) }
  }

  claim every id: UpdateId {
    if cases.has(id.case) and is_ancestor(history, id, sent.id) {
      any latest in sent.after { id == latest or is_ancestor(history, id, latest) }
    }
  }

  unfold is_rewritten(history, cases, sent)
}
