import ./samples { follow_up, journal_of, lineage_of, note, opening, reply }

const shared_only: Set<Text> = Set.of(["checklist"])

fn rewrite_in(history: [Update], position: Int, cases: Set<Text>) -> Update? {
  rewrite_for(Access("cal", cases), history, position)
}

fn rewrite_for(access: Access, history: [Update], position: Int) -> Update? {
  journal = journal_of(history)
  lineage = lineage_of(journal)
  var visible = VisibleIndex()
  for _ in journal.applied { visible.add_next(journal, lineage, access) }
  rewrite(journal, lineage, position, access, visible)
}

test "an order that passes through a hidden note is kept, without naming the note" {
  history = [opening(), note(), follow_up()]
  expect rewrite_in(history, 0, shared_only) == opening()
  expect rewrite_in(history, 1, shared_only) is none
  expect rewrite_in(history, 2, shared_only) == Update { ..follow_up(), after: [opening().id] }
  expect rewrite_in(history, 2, Set.of(["checklist", "harbor"])) == follow_up()
}

test "an update that follows only hidden ones has no prerequisites" {
  history = [Update { ..note(), after: [] }, follow_up()]
  expect rewrite_in(history, 1, shared_only) == Update { ..follow_up(), after: [] }
}

test "a reply keeps its mark only for a device that sees the update answered" {
  history = [opening(), note(), follow_up(), reply()]
  expect rewrite_in(history, 3, Set.of(["checklist", "harbor"])) == reply()
  expect rewrite_in(history, 3, shared_only) == Update { ..reply(), re: none }
}

// Makes a history of five updates. The number's 15 bits say which are hidden and which are linked.
fn numbered_history(number: Int) -> List<Update> {
  var history = List<Update>(), bits = number
  for author in ["cal", "ann", "eve", "bo", "dee"] {
    var after = List<UpdateId>()
    for earlier in history {
      if bits % 2 == 1 { after.push(earlier.id) }
      bits /= 2
    }

    case = if bits % 2 == 1 { "harbor" } else { "checklist" }
    bits /= 2
    history.push(Update { id: UpdateId { case, author, number: 1 }, text: "by {author}", after })
  }

  history
}

fn follows(history: [Update], later: Update, id: UpdateId) -> Bool {
  later.after.has(id)
    or history.any(step => later.after.has(step.id) and follows(history, step, id))
}

// The expected answer depends only on the order among visible updates, so it can't show what's
// hidden.
test "in every history of five updates, the prerequisites are the latest visible ancestors" {
  for number in 0..(1 << 15) {
    history = numbered_history(number)
    last = history[4]
    ancestors = history.filter(update => {
      update.id.case == "checklist" and follows(history, last, update.id)
    })

    latest =
      ancestors.filter(update => not ancestors.any(other => follows(history, other, update.id)))

    if last.id.case == "harbor" {
      expect rewrite_in(history, 4, shared_only) is none
    } else {
      after = latest.map(update => update.id).sorted()
      expect rewrite_in(history, 4, shared_only) == Update { ..last, after }
    }
  }
}

fn admitted_to_harbor(device: Str) -> Access {
  var access = Access(device, shared_only)
  access.apply(:admit("harbor"))
  access
}

// A chain of updates, from their cases and authors.
fn chain_of(writes: [(Str, Str)]) -> List<Update> {
  var history = List<Update>()
  for at, (case, author) in writes {
    after = history.last_items(1).map(last => last.id)
    history.push(Update { id: UpdateId { case, author, number: at + 1 }, text: "Hi", after })
  }

  history
}

test "an admitted device is told of the case's latest ancestor, even behind a visible one" {
  history =
    chain_of([("harbor", "ann"), ("harbor", "bo"), ("checklist", "bo"), ("checklist", "bo")])
  expect rewrite_for(admitted_to_harbor("dee"), history, 3)?.after == [history[2].id, history[1].id]
}

test "a device's own write doesn't stand for the history that it didn't wait for" {
  history =
    chain_of([("harbor", "ann"), ("checklist", "ann"), ("harbor", "dee"), ("harbor", "ann")])
  expect rewrite_for(admitted_to_harbor("dee"), history, 3)?.after == [history[0].id, history[2].id]
  expect rewrite_for(admitted_to_harbor("eve"), history, 3)?.after == [history[2].id]
}

test "the order is kept through a hidden history of any length" {
  notes = List.filled_by(each(0..40), at => ("harbor", if at % 2 == 0 { "ann" } else { "bo" }))
  history = chain_of([("checklist", "bo"), ("checklist", "eve")] + notes + [("checklist", "bo")])
  expect rewrite_in(history, history.size - 1, shared_only)?.after == [history[1].id]
}
