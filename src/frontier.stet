// A set of positions in a history, which gives them up latest first.

fn is_later(one: Int, other: Int) -> Bool { one > other }

pub type Frontier { heap: Heap<Int> = Heap() }  // It may have a position more than once.
  claim is_heap(@heap.items(), is_later)

pub spec fn Frontier.has(self, position: Int) -> Bool {
  opaque

  @heap.items().has(position)
}

pub spec fn Frontier.is_empty(self) -> Bool {
  every at: Int { not @has(at) }
}

pub fn Frontier.new() -> Frontier {
  claim every at: Int { not result.has(at) }

  Frontier {}
}

pub fn Frontier.extend(edit self, positions: [Int]) {
  claim every at: Int { @has(at) == ((old self).has(at) or positions.has(at)) }

  for position in positions { @heap.push(position, is_later) }
}

pub fn Frontier.pop_latest(edit self) -> Int? {
  claim every at: Int { @has(at) == ((old self).has(at) and result != at) }
  claim if result is some(latest) { (old self).has(latest) }
  claim every at: Int {
    if @has(at) { result is some(latest) and at < latest }
  }

  latest = try @heap.pop(is_later)
  while @heap.peek() == latest {
    invariant is_heap(@heap.items(), is_later)
    invariant every at in @heap.items() { at <= latest and (old @heap).items().has(at) }
    invariant every at in (old @heap).items() { at == latest or @heap.items().has(at) }

    @heap.pop(is_later)
  }

  latest
}
