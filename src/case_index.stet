// Where a case's updates are in a relay's history, for each chain of its lineage.

pub type CaseIndex { positions: Map<(Text, Size), List<Int>> = Map() }  // By case and chain.
  claim every _, list in @positions {
    every at, position in list {
      every earlier in 0..at { list[earlier] < position }
    }
  }

pub spec fn CaseIndex.has(self, case: Text, chain: Size, position: Int) -> Bool {
  opaque

  @positions.get((case, chain)) is some(list) and list.has(position)
}

pub fn CaseIndex.new() -> CaseIndex {
  claim every case: Text {
    every chain: Size {
      every at: Int { not result.has(case, chain, at) }
    }
  }

  CaseIndex {}
}

pub fn CaseIndex.push(edit self, case: Text, chain: Size, position: Int) {
  proved require every at: Int { at < position or not @has(case, chain, at) }
  claim every in_case: Text {
    every in_chain: Size {
      every at: Int {
        @has(in_case, in_chain, at)
          == ((old self).has(in_case, in_chain, at)
            or (in_case == case and in_chain == chain and at == position))
      }
    }
  }

  prove if @positions.get((case, chain)) is some(list) {
    every at in list { @has(case, chain, at) and at < position }
  }

  @positions.get_or_insert((case, chain), []).push(position)
}

// The chain's last update in this case that comes before `end`.
pub fn CaseIndex.last_before(self, case: Text, chain: Size, end: Int) -> Int? {
  claim if result is some(last) { last < end and @has(case, chain, last) }
  claim every at: Int {
    if at < end and @has(case, chain, at) { result is some(last) and at <= last }
  }

  list = try @positions.get((case, chain))
  list[..list.partition_point(position => position < end)].last()
}
