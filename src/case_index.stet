// Where a case's updates are in a relay's history, for each chain of its lineage.

pub type CaseIndex { positions: Map<(Text, Size), List<Int>> = Map() }  // By case and chain.
  claim every _, list in @positions {
    every at, position in list {
      every earlier in 0..at { list[earlier] < position }
    }
  }

pub spec fn CaseIndex.has(self, case: Text, chain: Size, position: Int) -> Bool {
  opaque

  @positions.get((case, chain)) is some(list) and list.has(position)
}

pub fn CaseIndex.new() -> CaseIndex { CaseIndex {} }

pub fn CaseIndex.push(edit self, case: Text, chain: Size, position: Int) {
  @positions.get_or_insert((case, chain), []).push(position)
}

// The chain's last update in this case that comes before `end`.
pub fn CaseIndex.last_before(self, case: Text, chain: Size, end: Int) -> Int? {
  list = try @positions.get((case, chain))
  list[..list.partition_point(position => position < end)].last()
}
