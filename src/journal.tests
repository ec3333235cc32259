import ./samples { follow_up, note, opening }

test "an update waits for its prerequisite, and says which" {
  var journal = Journal()
  journal.receive(note())
  expect journal.applied.is_empty() and journal.waiting == [note()]
  expect journal.missing(note()) == [opening().id]

  journal.receive(opening())
  expect journal.applied == [opening(), note()] and journal.waiting.is_empty()
}

test "an update waits for every one of its prerequisites" {
  unrelated = Update { ..note(), after: [] }
  joined = Update { ..follow_up(), after: [opening().id, unrelated.id] }
  var journal = Journal()
  for update in [joined, unrelated] { journal.receive(update) }
  expect journal.applied == [unrelated] and journal.missing(joined) == [opening().id]
}

type Pick = Int where 0 <= it <= 2

test "any order of arrival, with any repeats, applies a chain in order" (picks: List<Pick>) {
  chain = [opening(), note(), follow_up()]
  var journal = Journal()
  for pick in picks { journal.receive(chain[pick]) }

  unbroken = [0, 1, 2].find_where(at => not picks.any(pick => pick == at)) else 3
  expect journal.applied == chain[..unbroken]
  expect journal.waiting.size == Set.of(picks).size - unbroken
}

test "a crash keeps what was applied, and forgets what was waiting" {
  var journal = Journal()
  for update in [opening(), follow_up()] { journal.receive(update) }
  journal.crash()
  for update in [opening(), note()] { journal.receive(update) }
  expect journal.applied == [opening(), note()] and journal.waiting.is_empty()
}
