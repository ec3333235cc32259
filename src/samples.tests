// The spec's example, for other tests: a shared update, a restricted note that follows it, and
// another shared update that follows the note.
import ./journal { Journal }
import ./lineage { Lineage }
import ./update { Update, UpdateId }

pub fn opening() -> Update {
  id = UpdateId { case: "checklist", author: "ann", number: 1 }
  Update { id, text: "Book a room", after: [] }
}

pub fn note() -> Update {
  id = UpdateId { case: "harbor", author: "bo", number: 1 }
  Update { id, text: "The witness recanted", after: [opening().id] }
}

pub fn follow_up() -> Update {
  id = UpdateId { case: "checklist", author: "bo", number: 1 }
  Update { id, text: "Cancel the room", after: [note().id] }
}

// A shared reply to the restricted note. Only its mark names the Harbor case.
pub fn reply() -> Update {
  id = UpdateId { case: "checklist", author: "bo", number: 2 }
  Update { id, text: "I'll tell the judge", after: [follow_up().id], re: Box.of(note().id) }
}

pub fn journal_of(updates: [Update]) -> Journal {
  var journal = Journal()
  for update in updates { journal.receive(update) }
  journal
}

pub fn lineage_of(journal: Journal) -> Lineage {
  var lineage = Lineage()
  lineage.catch_up(journal)
  lineage
}
