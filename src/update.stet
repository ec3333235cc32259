// Updates, and the messages that carry them between nodes.

// Names an update. Each author counts separately in each case, since gaps in one count for all
// cases would show how much they had written behind a wall.
pub data UpdateId { case: Text, author: Text, number: Int }

pub UpdateId is Ordered

pub UpdateId is Shown {
  fn text(self) -> Text { "{@case}/{@author}#{@number}" }
}

// One change to a case file. `after` lists its prerequisites, which have to be applied first.
pub data Update { id: UpdateId, text: Text, after: List<UpdateId> }
