// Just what a rewritten update keeps secret: all but the order among the updates that its recipient
// can see. That order isn't secret, even where only a hidden update could have caused it.
import ./access { Access }
import ./ancestry { is_ancestor }
import ./journal { is_in_order }
import ./update { Update, UpdateId }
import ./wall { is_rewritten }

pub spec fn have_same_visible_order(one: [Update], other: [Update], cases: Set<Text>) -> Bool {
  every first: UpdateId {
    every second: UpdateId {
      if cases.has(first.case) and cases.has(second.case) {
        is_ancestor(one, first, second) == is_ancestor(other, first, second)
      }
    }
  }
}

// Whether two devices see the same cases, and have been admitted to the same ones. An admitted
// device's own writes count too, so then it has to be the same device.
pub spec fn have_same_cases_and_admits(one: Access, other: Access) -> Bool {
  every case: Text {
    one.cases.has(case) == other.cases.has(case)
      and one.has_always_seen(case) == other.has_always_seen(case)
      and (one.device == other.device or one.has_always_seen(case) or not one.cases.has(case))
  }
}

// Two histories may differ in any way behind the wall. If they order the visible updates alike, a
// device is given the very same list of prerequisites in both.
pub proof fn prerequisites_show_only_visible_order(
  one: [Update],
  other: [Update],
  in_one: Access,
  in_other: Access,
  from_one: Update,
  from_other: Update,
) {
  require is_in_order(one), is_in_order(other), have_same_cases_and_admits(in_one, in_other)
  require have_same_visible_order(one, other, in_one.cases)
  require is_rewritten(one, in_one, from_one), is_rewritten(other, in_other, from_other)
  require from_one.id == from_other.id
  claim from_one.after == from_other.after

  wall.names_latest_visible(one, in_one, from_one)
  wall.names_latest_visible(other, in_other, from_other)

  // Each list has the other's members, and both are sorted.
  prove (every id in from_one.after { from_other.after.has(id) })
    and every id in from_other.after { from_one.after.has(id) }
  same_members_sorted(from_one.after, from_other.after, (first, second) => first < second)
}
