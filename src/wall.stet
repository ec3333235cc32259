// The ethical wall: what an update looks like to a device that sees only some of the cases.
//
// A history is a relay's applied updates, in the order in which it applied them.
import ./update { Update, UpdateId }

// Returns the update at `position` as a device that sees `cases` should get it, or none if it's
// hidden from that device.
pub fn rewrite(history: [Update], position: Int, cases: Set<Text>) -> Update? {
  require 0 <= position < history.size
  claim (result is not none) == cases.has(history[position].id.case)
  claim if result is some(sent) {
    sent.id == history[position].id and sent.text == history[position].text
  }

  claim if result is some(sent) {
    every id in sent.after { cases.has(id.case) }
  }

  update = history[position]
  if not cases.has(update.id.case) { return none }

  // Sorting hides the order of the history, which hidden updates can affect.
  Update { ..update, after: nearest_visible(history, position, cases).sorted() }
}

// Finds the visible ancestors of an update that no other visible ancestor follows. Leaving out the
// rest isn't only tidy, since a needless prerequisite would show that a hidden update was replaced.
//
// Walking backward meets each update after all that follow it, so one pass settles them all.
fn nearest_visible(history: [Update], position: Int, cases: Set<Text>) -> List<UpdateId> {
  require 0 <= position < history.size
  claim every id in result { cases.has(id.case) }

  var nearest = List<UpdateId>()
  var open = Set.of(history[position].after)  // Ancestors that the walk has yet to account for.
  var implied = Set<UpdateId>()               // Ancestors of the updates in `nearest`.
  for at in reverse 0..position {
    if open.is_empty() { break }

    update = history[at]
    was_open = open.swap_remove(update.id)
    if implied.has(update.id) {
      implied.extend(update.after)
    } else if was_open and cases.has(update.id.case) {
      nearest.push(update.id)
      implied.extend(update.after)
    } else if was_open {
      open.extend(update.after)
    }
  }

  nearest
}
