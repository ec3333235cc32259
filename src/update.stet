// Updates, and the messages that carry them between nodes.

// Names an update. Each author counts separately in each case, since gaps in one count for all
// cases would show how much they had written behind a wall.
pub data UpdateId { case: Text, author: Text, number: Int }

pub UpdateId is Ordered

pub UpdateId is Shown {
  fn text(self) -> Text { "{@case}/{@author}#{@number}" }
}

pub fn list_ids(ids: [UpdateId]) -> Text {
  if ids.is_empty() { "nothing" } else { ids.map(id => "{id}").join(", ") }
}

// One change to a case file. `after` lists its prerequisites, which have to be applied first.
pub data Update { id: UpdateId, text: Text, after: List<UpdateId> }

// A node sends an update only after applying it, and answers with an `ack` once it has applied one.
pub type Message = update(Update) | ack(UpdateId)

// The update that a message carries or acknowledges.
pub fn Message.subject(self) -> UpdateId {
  match self {
    :update(update) => update.id
    :ack(id) => id
  }
}

// Whether everything in the message comes from these cases. Its text belongs to its update's case.
pub fn Message.is_within(self, cases: Set<Text>) -> Bool {
  match self {
    :update(update) => cases.has(update.id.case) and update.after.all(id => cases.has(id.case))
    :ack(id) => cases.has(id.case)
  }
}

pub data Envelope { from: Text, to: Text, message: Message }
