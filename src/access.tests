import ./samples { follow_up, note, opening }

test "a bar takes away one case, and leaves the others in their order" {
  var access = Access("cal", Set.of(["harbor", "checklist", "orchard"]))
  access.apply(:bar("harbor"))
  expect access.cases.keys() == ["checklist", "orchard"]
  expect not access.sees(note().id) and access.has_seen(note().id)
  expect not access.is_changed_by(:bar("harbor"))
}

test "a bar outdates just the messages that name its case" {
  bar = WallChange.bar("harbor")
  expect bar.outdates(each(:update(note()), :update(follow_up()), :ack(note().id)))
  expect not bar.outdates(each(:update(opening()), :ack(follow_up().id)))
}

test "an admitted case goes at the end, even if the device has seen it before" {
  var access = Access("cal", Set.of(["harbor", "checklist"]))
  for change in [WallChange.bar("harbor"), :admit("orchard"), :admit("harbor")] {
    access.apply(change)
  }

  expect access.cases.keys() == ["checklist", "orchard", "harbor"]
  expect not access.is_changed_by(:admit("harbor"))
}
