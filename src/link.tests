import random
import ./samples { follow_up, journal_of, lineage_of, note, opening, reply }

fn Link.poll(edit self, journal: Journal, now: Int) -> List<Message> {
  @send(journal, lineage_of(journal), now)
}

fn walled_link() -> Link { Link("cal", :only(Access("cal", Set.of(["checklist"])))) }

test "a relay is sent every update, and a device only its own cases, rewritten" {
  journal = journal_of([opening(), note(), follow_up()])
  var to_relay = Link("south", :every_case), to_device = walled_link()
  expect to_relay.poll(journal, 0) == [:update(opening()), :update(note()), :update(follow_up())]

  rewritten = Update { ..follow_up(), after: [opening().id] }
  expect to_device.poll(journal, 0) == [:update(opening()), :update(rewritten)]
}

test "an update is sent every five ticks until it's acknowledged" {
  var journal = journal_of([opening()]), link = walled_link()
  expect link.poll(journal, 0) == [:update(opening())]
  expect link.poll(journal, 4).is_empty()
  expect link.poll(journal, 5) == [:update(opening())]

  link.receive(edit journal, :ack(opening().id))
  expect link.poll(journal, 10).is_empty()
}

test "an update is acknowledged once it's applied, again if it's repeated, and never sent back" {
  var journal = Journal(), link = Link("south", :every_case)
  link.receive(edit journal, :update(note()))
  expect link.poll(journal, 0).is_empty()

  link.receive(edit journal, :update(opening()))
  expect link.poll(journal, 1) == [:ack(note().id), :ack(opening().id)]

  link.receive(edit journal, :update(note()))
  expect link.poll(journal, 2) == [:ack(note().id)]
}

test "a device that names a hidden update changes nothing, and gets no answer" {
  var journal = journal_of([Update { ..note(), after: [] }]), link = walled_link()
  link.receive(edit journal, :update(each(note(), follow_up(), reply())))
  expect journal.applied.size == 1 and journal.waiting.is_empty()
  expect link.poll(journal, 0).is_empty()
}

test "after a crash, only what wasn't acknowledged is sent again" {
  var journal = journal_of([opening(), note()]), link = Link("south", :every_case)
  _ = link.poll(journal, 0)
  link.receive(edit journal, :ack(opening().id))
  link.crash()
  expect link.poll(journal, 1) == [:update(note())]
}

test "a backlog goes out 32 updates at a time, oldest first" {
  backlog = List.filled_by(40, at => Update {
    ..opening(),
    id: UpdateId { ..opening().id, number: at + 1 },
  })

  var journal = journal_of(backlog), link = walled_link()
  expect link.poll(journal, 0) == backlog[..32].map(update => Message.update(update))

  link.receive(edit journal, :ack(backlog[0].id))
  expect link.poll(journal, 1) == [:update(backlog[32])]
}

// A chain of updates, each following the last. `is_hidden` says which are restricted notes.
fn chain(is_hidden: [Bool]) -> List<Update> {
  var updates = List<Update>()
  for at, hidden in is_hidden {
    id = UpdateId {
      case: if hidden { "harbor" } else { "checklist" },
      author: "ann",
      number: at + 1,
    }

    after = updates.last_items(1).map(last => last.id)
    updates.push(Update { id, text: "text of {id}", after })
  }

  updates
}

// What a device that sees only the checklist should get of a chain.
fn shared_part(updates: [Update]) -> List<Update> {
  var visible = List<Update>()
  for update in updates.filter(each => each.id.case == "checklist") {
    visible.push(Update { ..update, after: visible.last_items(1).map(last => last.id) })
  }

  visible
}

fn carrying(updates: [Update]) -> List<Message> { updates.map(update => Message.update(update)) }

test "hidden updates take up none of the 32, and a crash resends just the unconfirmed ones" {
  backlog = chain(List.filled_by(80, at => at % 2 == 0))
  visible = shared_part(backlog)
  var journal = journal_of(backlog), link = walled_link()
  expect link.poll(journal, 0) == carrying(visible[..32])

  for at in [0, 2, 31] { link.receive(edit journal, :ack(visible[at].id)) }
  if each(false, true) { expect link.poll(journal, 1) == carrying(visible[32..35]) }
  for _ in 0..each(1, 2) { link.crash() }
  expect link.poll(journal, 2) == carrying(visible[1..2] + visible[3..31] + visible[32..35])
}

fn by_eve(updates: [Update]) -> List<Update> {
  updates.map(update => Update {
    ..update,
    id: UpdateId { ..update.id, author: "eve" },
    after: update.after.map(id => UpdateId { ..id, author: "eve" }),
  })
}

test "each author has 32 places, and what's due goes out oldest first, even after a crash" {
  anns = chain(List.filled(40, false))
  eves = by_eve(anns)
  backlog = List.filled_by(80, at => if at % 2 == 0 { anns[at / 2] } else { eves[at / 2] })
  var journal = journal_of(backlog), link = each(walled_link(), Link("south", :every_case))
  expect link.poll(journal, 0) == carrying(backlog[..64])

  link.receive(edit journal, :ack(eves[0].id))
  expect link.poll(journal, 1) == [:update(eves[32])]

  link.crash()
  expect link.poll(journal, 2) == carrying([anns[0]] + backlog[2..64] + [eves[32]])
}

test "an update that's confirmed while it's in the backlog is never sent" {
  backlog = chain(List.filled(34, false))
  var journal = journal_of(backlog), link = Link("south", :every_case)
  _ = link.poll(journal, 0)
  link.receive(edit journal, :update(backlog[32]))
  link.receive(edit journal, :ack(backlog[0].id))
  expect link.poll(journal, 1) == [:ack(backlog[32].id), :update(backlog[33])]
}

test "an update that a crash made its node forget isn't acknowledged" {
  var journal = Journal(), link = Link("south", :every_case)
  link.receive(edit journal, :update(note()))
  journal.crash()
  link.crash()
  link.receive(edit journal, :update(opening()))
  expect link.poll(journal, 0) == [:ack(opening().id)]
}

test "through any acks and crashes, the 32 oldest unconfirmed updates go out every five ticks" (
  seed: Int,
) {
  var rng = random.new(seed)
  backlog = chain(List.filled_by(150, _ => rng.chance(0.4)))
  var journal = journal_of(backlog[..rng.below(150)]), link = walled_link()
  var confirmed = Set<UpdateId>(), sent_at = Map<UpdateId, Int>()
  for now in 0..80 {
    for update in backlog[journal.applied.size..].first_items(rng.below(8)) {
      journal.receive(update)
    }

    owed = shared_part(journal.applied).filter(update => not confirmed.has(update.id))
    window = owed.first_items(32)
    due = window.filter(update => not (sent_at.get(update.id) is some(tick) and now < tick + 5))
    expect link.poll(journal, now) == carrying(due)
    expect link.is_caught_up(journal) == owed.is_empty()
    for update in due { sent_at[update.id] = now }

    for update in window.filter(_ => rng.chance(0.1)) {
      link.receive(edit journal, :ack(update.id))
      confirmed.add(update.id)
    }

    if rng.chance(0.1) {
      link.crash()
      sent_at.clear()
    }
  }
}

fn link_to(device: Str) -> Link {
  Link(device, :only(Access(device, Set.of(["checklist", "harbor"]))))
}

fn Link.bar_from(edit self, case: Str) {
  :only(before) = @clearance else panic("only a device has walls")
  var access = copy before
  access.apply(:bar(case))
  @set_access(access)
}

test "after a bar, what's unconfirmed goes out again at once, without the case" {
  journal = journal_of([opening(), note(), follow_up()])
  var link = link_to("cal")
  expect link.poll(journal, 0) == carrying(journal.applied)

  link.bar_from("harbor")
  expect link.poll(journal, 1) == carrying(shared_part(journal.applied))
}

test "a barred device's earlier write is taken in, and is answered with a tally once it's applied" {
  var journal = Journal(), link = link_to("bo")
  link.bar_from("harbor")
  for update in [note(), follow_up()] { link.receive(edit journal, :update(update)) }
  expect link.poll(journal, 0).is_empty()

  link.receive(edit journal, :update(opening()))
  expect link.poll(journal, 1) == [:ack(follow_up().id), :ack(opening().id), :tally(2)]
  expect link.poll(journal, 10).is_empty()
}
