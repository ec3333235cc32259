// Positions in a relay's history, kept in order under each key.

pub type PositionIndex<K: Key + Copy> { positions: Map<K, List<Int>> = Map() }
  claim every _, list in @positions {
    every at, position in list {
      every earlier in 0..at { list[earlier] < position }
    }
  }

pub spec fn PositionIndex.has(self, key: K, position: Int) -> Bool {
  opaque

  @positions.get(key) is some(list) and list.has(position)
}

pub fn PositionIndex.new() -> PositionIndex<K> {
  claim every key: K {
    every at: Int { not result.has(key, at) }
  }

  PositionIndex {}
}

pub fn PositionIndex.push(edit self, take key: K, position: Int) {
  proved require every at: Int { at < position or not @has(key, at) }
  claim every under: K {
    every at: Int {
      @has(under, at) == ((old self).has(under, at) or (under == key and at == position))
    }
  }

  prove if @positions.get(key) is some(list) {
    every at in list { @has(key, at) and at < position }
  }

  @positions.get_or_insert(key, []).push(position)
}

// The key's last position that comes before `end`.
pub fn PositionIndex.last_before(self, key: K, end: Int) -> Int? {
  claim if result is some(last) { last < end and @has(key, last) }
  claim every at: Int {
    if at < end and @has(key, at) { result is some(last) and at <= last }
  }

  list = try @positions.get(key)
  list[..list.partition_point(position => position < end)].last()
}
