import ./samples { follow_up, note, opening, reply }

fn device_for(name: Str) -> Device { Device(name, "north", Set.of(["checklist", "harbor"])) }

fn Device.hear(edit self, update: Update) {
  @receive(Envelope { from: "north", to: @name, message: :update(update) })
}

test "writes follow one another, and are numbered within their own case" {
  var bo = device_for("bo")
  bo.hear(opening())
  expect bo.write("harbor", "The witness recanted") == note()
  expect bo.write("checklist", "Cancel the room") == follow_up()
  expect bo.journal.applied == [opening(), note(), follow_up()]
}

test "a write follows both of two concurrent updates, but not one that's waiting" {
  var dee = device_for("dee")
  first = dee.write("checklist", "Call the clerk") else panic("dee sees the checklist")
  dee.hear(opening())
  dee.hear(follow_up())
  expect dee.write("checklist", "Done")?.after == [opening().id, first.id]
}

test "a device can't write in a case that it doesn't see" {
  var bo = device_for("bo")
  expect bo.write("orchard", "Hello") is none
  expect bo.journal.applied.is_empty() and bo.send(0).is_empty()
}

test "a reply has a write's number and prerequisites, whatever it answers" {
  var bo = device_for("bo")
  bo.hear(opening())
  for update in [note(), follow_up(), reply()] {
    expect bo.write(update.id.case, update.text, update.re) == update
  }
}

test "a reply to an update that's missing, waiting or sealed is refused, and uses no number" {
  (heard, is_barred): (List<Update>, Bool) =
    each(([], false), ([note()], false), ([opening(), note()], true))
  var dee = device_for("dee")
  for update in heard { dee.hear(update) }
  if is_barred { dee.change_wall(:bar("harbor")) }
  expect dee.write("checklist", "I will", Box.of(note().id)) is none
  expect dee.write("checklist", "Hello")?.id.number == 1
}

test "a write survives a crash, and its number isn't used again" {
  var ann = device_for("ann")
  _ = ann.write("checklist", "Book a room")
  ann.crash()
  expect ann.send(0) == [Envelope { from: "ann", to: "north", message: :update(opening()) }]
  expect ann.write("checklist", "Booked")?.id.number == 2
}

test "a tally confirms just the device's earliest writes, even if a smaller one comes later" {
  var bo = device_for("bo")
  bo.hear(opening())
  for case in ["harbor", "checklist", "harbor"] { _ = bo.write(case, "Hi") }
  for count in [2, 1] {
    bo.receive(Envelope { from: "north", to: "bo", message: :tally(count) })
  }

  expect bo.send(0).map(envelope => envelope.message)
    == [:ack(opening().id), :update(bo.journal.applied[3])]
}
