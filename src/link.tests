import ./samples { follow_up, note, opening }

fn journal_of(updates: [Update]) -> Journal {
  var journal = Journal()
  for update in updates { journal.receive(update) }
  journal
}

fn walled_link() -> Link { Link("cal", :only(Set.of(["checklist"]))) }

test "a relay is sent every update, and a device only its own cases, rewritten" {
  journal = journal_of([opening(), note(), follow_up()])
  var to_relay = Link("south", :every_case), to_device = walled_link()
  expect to_relay.send(journal, 0) == [:update(opening()), :update(note()), :update(follow_up())]

  rewritten = Update { ..follow_up(), after: [opening().id] }
  expect to_device.send(journal, 0) == [:update(opening()), :update(rewritten)]
}

test "an update is sent every five ticks until it's acknowledged" {
  var journal = journal_of([opening()]), link = walled_link()
  expect link.send(journal, 0) == [:update(opening())]
  expect link.send(journal, 4).is_empty()
  expect link.send(journal, 5) == [:update(opening())]

  link.receive(edit journal, :ack(opening().id))
  expect link.send(journal, 10).is_empty()
}

test "an update is acknowledged once it's applied, again if it's repeated, and never sent back" {
  var journal = Journal(), link = Link("south", :every_case)
  link.receive(edit journal, :update(note()))
  expect link.send(journal, 0).is_empty()

  link.receive(edit journal, :update(opening()))
  expect link.send(journal, 1) == [:ack(note().id), :ack(opening().id)]

  link.receive(edit journal, :update(note()))
  expect link.send(journal, 2) == [:ack(note().id)]
}

test "a device that names a hidden update changes nothing, and gets no answer" {
  var journal = journal_of([Update { ..note(), after: [] }]), link = walled_link()
  link.receive(edit journal, :update(each(note(), follow_up())))
  expect journal.applied.size == 1 and journal.waiting.is_empty()
  expect link.send(journal, 0).is_empty()
}

test "after a crash, only what wasn't acknowledged is sent again" {
  var journal = journal_of([opening(), note()]), link = Link("south", :every_case)
  _ = link.send(journal, 0)
  link.receive(edit journal, :ack(opening().id))
  link.crash()
  expect link.send(journal, 1) == [:update(note())]
}

test "a backlog goes out 32 updates at a time, oldest first" {
  backlog = List.filled_by(40, at => Update {
    ..opening(),
    id: UpdateId { ..opening().id, number: at + 1 },
  })

  var journal = journal_of(backlog), link = walled_link()
  expect link.send(journal, 0) == backlog[..32].map(update => Message.update(update))

  link.receive(edit journal, :ack(backlog[0].id))
  expect link.send(journal, 1) == [:update(backlog[32])]
}
