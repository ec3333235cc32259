// The updates that a link has yet to put in flight, as positions in its node's journal. Each author
// has a queue of their own, oldest first.

pub type Backlog { queues: Map<Text, Deque<Int>> = Map() }
  claim every _, queue in @queues {
    queue.size > 0 and every at, position in queue.items() {
      every earlier in 0..at { queue.items()[earlier] < position }
    }
  }

pub spec fn Backlog.has(self, author: Text, position: Int) -> Bool {
  opaque

  @queues.get(author) is some(queue) and queue.items().has(position)
}

pub spec fn Backlog.is_part_of(self, other: Backlog) -> Bool {
  every author: Text {
    every at: Int { other.has(author, at) or not @has(author, at) }
  }
}

// Whether this has one more update than the other, and is otherwise the same.
pub spec fn Backlog.extends(self, other: Backlog, author: Text, position: Int) -> Bool {
  @has(author, position) and not other.has(author, position) and every name: Text {
    every at: Int {
      (name == author and at == position) or @has(name, at) == other.has(name, at)
    }
  }
}

pub fn Backlog.new() -> Backlog {
  claim every author: Text {
    every at: Int { not result.has(author, at) }
  }

  Backlog {}
}

pub fn Backlog.is_empty(self) -> Bool {
  claim every author: Text {
    every at: Int { not (result and @has(author, at)) }
  }

  @queues.is_empty()
}

pub fn Backlog.authors(self) -> List<Text> {
  claim every author: Text {
    every at: Int { result.has(author) or not @has(author, at) }
  }

  claim every at, author in result {
    every earlier in 0..at { result[earlier] != author }
  }

  @queues.keys()
}

pub fn Backlog.push_newest(edit self, author: Text, position: Int) {
  proved require every at: Int { at < position or not @has(author, at) }
  claim @extends(old self, author, position)

  prove if @queues.get(author) is some(queue) {
    every at in queue.items() { @has(author, at) and at < position }
  }

  @queues.get_or_insert(author, Deque()).push_back(position)
}

pub fn Backlog.push_oldest(edit self, author: Text, position: Int) {
  proved require every at: Int { position < at or not @has(author, at) }
  claim @extends(old self, author, position)

  prove if @queues.get(author) is some(queue) {
    every at in queue.items() { @has(author, at) and position < at }
  }

  @queues.get_or_insert(author, Deque()).push_front(position)
}

pub fn Backlog.pop_oldest(edit self, author: Text) -> Int? {
  claim if result is some(oldest) {
    (old self).extends(self, author, oldest)
      and every at: Int { oldest < at or not @has(author, at) }
  } else {
    identical(self, old self) and every at: Int { not @has(author, at) }
  }

  edit queue = @queues.get(author) else return none
  oldest = queue.pop_front()
  if queue.is_empty() { @queues.swap_remove(author) }
  oldest
}
