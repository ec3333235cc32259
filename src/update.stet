// Updates, and the messages that carry them between nodes.

// Names an update. Each author counts separately in each case, since gaps in one count for all
// cases would show how much they had written behind a wall.
pub data UpdateId { case: Text, author: Text, number: Int }

pub UpdateId is Ordered

pub UpdateId is Shown {
  fn text(self) -> Text { "{@case}/{@author}#{@number}" }
}

pub fn list_ids(ids: [UpdateId]) -> Text {
  if ids.is_empty() { "nothing" } else { ids.map(id => "{id}").join(", ") }
}

// Names the update that a reply answers. It's behind a pointer so that a plain write stays small.
pub type Mark = Box<UpdateId>

// One change to a case file. `after` lists its prerequisites, which have to be applied first.
pub data Update { id: UpdateId, text: Text, after: List<UpdateId>, re: Mark? = none }

// What follows an update's identifier in the trace and the report: any mark, and its prerequisites.
pub fn Update.references(self) -> Text {
  after = list_ids(@after)
  if @re is some(mark) { "re {mark.value} after {after}" } else { "after {after}" }
}

// A node sends an update only after applying it, and answers with an `ack` once it has applied one.
// A barred device's own writes can't be named to it, so its relay answers those with a `tally`: how
// many of the device's writes it has applied, in all cases. They're always its earliest ones.
pub type Message = update(Update) | ack(UpdateId) | tally(Int)

// The update that a message carries or acknowledges by name.
pub fn Message.subject(self) -> UpdateId? {
  match self {
    :update(update) => update.id
    :ack(id) => id
    :tally(_) => none
  }
}

// Whether every identifier in the message passes a test. Its text belongs to its update's case.
pub inline fn Message.names_only(self, is_fit: fn(UpdateId) -> Bool) -> Bool {
  match self {
    :update(update) => is_fit(update.id)
      and update.after.all(id => is_fit(id))
      and if update.re is some(mark) { is_fit(mark.value) } else { true }
    :ack(id) => is_fit(id)
    :tally(_) => true
  }
}

pub data Envelope { from: Text, to: Text, message: Message }
