import ./plan { Member }
import ./samples { follow_up, note, opening }

fn small_office() -> Office {
  staff: List<Member> = [
    Member { name: "ann", relay: "north", cases: ["checklist"] },
    Member { name: "bo", relay: "north", cases: ["checklist", "harbor"] },
    Member { name: "cal", relay: "south", cases: ["checklist"] },
  ]
  Office(Plan { relays: ["north", "south"], staff }, 1)
}

fn Office.play(edit self, actions: [Action]) -> ignorable List<Event> {
  var events = List<Event>()
  for action in actions { @perform(action, (_, event) => events.push(event)) }
  events
}

fn writing(update: Update) -> Action {
  :write(update.id.author, update.id.case, update.text, update.re)
}

fn Office.write_the_example(edit self) {
  @play([writing(opening()), :run(5), writing(note()), writing(follow_up()), :run(5)])
}

fn follow_up_for_cal() -> Update { Update { ..follow_up(), after: [opening().id] } }

test "a device waits for the shared update behind a hidden note, but not for the note" {
  var office = small_office()
  office.play([:block(:update_to(opening().id, "cal"))])
  office.write_the_example()
  expect office.devices["cal"].journal.applied.is_empty()
  expect office.devices["cal"].journal.waiting == [follow_up_for_cal()]

  office.play([:heal, :run(6)])
  expect office.devices["cal"].journal.applied == [opening(), follow_up_for_cal()]
  expect office.devices["bo"].journal.applied == [opening(), note(), follow_up()]
}

test "an update that was waiting when its node crashed is sent again" {
  node = each("cal", "south")
  var office = small_office()
  office.play([:block(:update_to(opening().id, node))])
  office.write_the_example()
  expect not office.journal_of(node).waiting.is_empty()

  office.play([:crash(node), :heal, :run(20)])
  expect office.journal_of(node).waiting.is_empty() and office.journal_of(node).applied.is_empty()

  office.play([:settle])
  expect office.devices["cal"].journal.applied == [opening(), follow_up_for_cal()]
}

test "a write is refused on a device that's down, or in a case that it's barred from" {
  var office = small_office()
  expect office.play([
    :crash("ann"),
    writing(opening()),
    :restart("ann"),
    :write("ann", "harbor", "Hi", none),
  ])
    == [
      :crashed("ann"),
      :refused("ann", "checklist", :down),
      :restarted("ann"),
      :refused("ann", "harbor", :barred),
    ]
}

test "a reply is refused as a write would be, and only then for what it answers" {
  re = Box.of(note().id)
  var office = small_office()
  office.play([:crash("cal")])
  expect office.play([
    :write("cal", "harbor", "Hi", re),
    :write("ann", "harbor", "Hi", re),
    :write("ann", "checklist", "Hi", re),
  ])
    == [
      :refused("cal", "harbor", :down),
      :refused("ann", "harbor", :barred),
      :refused("ann", "checklist", :unavailable(note().id)),
    ]
}

test "a node that's down sends nothing" {
  var office = small_office()
  office.play([writing(opening()), :crash("ann")])
  expect office.play([:run(20)]).is_empty()
}

test "a node that crashes at random restarts by itself, unlike one that was told to crash" {
  var office = small_office()
  office.play([:set_faults(Faults { crash: 100 }), :run(1)])
  expect office.outages.size == 5

  office.play([:crash("bo"), :heal, :run(10)])
  expect office.outages.keys() == ["bo"]
}

test "updates get through while the faults go on" {
  var office = small_office()
  office.play([
    writing(opening()),
    :set_faults(Faults { loss: 50, repeat: 50, crash: 5, delay: 8 }),
  ])
  office.play([:run(1000)])
  expect office.devices["cal"].journal.applied == [opening()]
}

// What Dee applies when Ann makes these writes and Bo then writes in the Orchard case.
fn seen_by_dee(bo_sees: List<Text>, ann_writes_in: List<Text>) -> List<Update> {
  staff: List<Member> = [
    Member { name: "ann", relay: "north", cases: ["checklist", "harbor"] },
    Member { name: "bo", relay: "north", cases: bo_sees },
    Member { name: "dee", relay: "north", cases: ["checklist", "orchard"] },
  ]
  var office = Office(Plan { relays: ["north"], staff }, 1)
  for case in ann_writes_in { office.play([:write("ann", case, "About the {case}", none)]) }
  office.play([:settle, :write("bo", "orchard", "Move the site visit", none), :settle])
  office.devices["dee"].journal.applied
}

test "a direct order looks the same as one through any number of hidden notes" {
  direct = seen_by_dee(["checklist", "orchard"], ["checklist"])
  var writes: List<Text> = ["checklist"]
  for _ in 0..each(1, 2, 40) { writes.push("harbor") }
  expect seen_by_dee(["harbor", "orchard"], writes) == direct
}

// So if Dee knows that Bo can't see the checklist, she can tell that something hidden came between.
test "an order is shown even where only a hidden note could have caused it" {
  expect seen_by_dee(["harbor", "orchard"], ["checklist", "harbor"])[1].after == [opening().id]
  expect seen_by_dee(["harbor", "orchard"], ["checklist"])[1].after.is_empty()
}
