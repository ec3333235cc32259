// Positions in a relay's history, kept in order under each of its lineage's chains.

pub type PositionIndex { positions: Map<Size, List<Int>> = Map() }
  claim every _, list in @positions {
    every at, position in list {
      every earlier in 0..at { list[earlier] < position }
    }
  }

pub spec fn PositionIndex.has(self, chain: Size, position: Int) -> Bool {
  opaque

  @positions.get(chain) is some(list) and list.has(position)
}

pub fn PositionIndex.new() -> PositionIndex {
  claim every chain: Size {
    every at: Int { not result.has(chain, at) }
  }

  PositionIndex {}
}

// This is inline since each change of walls has it called all through the history.
pub inline fn PositionIndex.push(edit self, chain: Size, position: Int) {
  proved require every at: Int { at < position or not @has(chain, at) }
  claim every under: Size {
    every at: Int {
      @has(under, at) == ((old self).has(under, at) or (under == chain and at == position))
    }
  }

  prove if @positions.get(chain) is some(list) {
    every at in list { @has(chain, at) and at < position }
  }

  if edit @positions.get(chain) is some(list) {
    list.push(position)
  } else {
    @positions[chain] = [position]
  }
}

// The chain's last position that comes before `end`.
pub fn PositionIndex.last_before(self, chain: Size, end: Int) -> Int? {
  claim if result is some(last) { last < end and @has(chain, last) }
  claim every at: Int {
    if at < end and @has(chain, at) { result is some(last) and at <= last }
  }

  list = try @positions.get(chain)
  list[..list.partition_point(position => position < end)].last()
}
