// An index of a relay's history, which says in one step whether an update leads to another.
//
// It sorts the updates into chains, in which each leads to the next. An update's ancestors are then
// the start of each chain, so it's enough to record where they stop: a vector clock. Each author
// needs just one chain, since a write follows all of its author's earlier ones.
import ./ancestry { leads_to, past_is_fixed }
import ./journal { Journal }
import ./position_index { PositionIndex }
import ./update { Update }

// For each chain, the position just after the last of its updates that leads to this one.
data Entry { chain: Size, reach: List<Size> }

// A chain that began after an update has none of its ancestors.
fn reach_in(reach: [Size], chain: Size) -> Size { reach.get(chain) else 0 }

spec fn are_exact(entries: [Entry], history: [Update]) -> Bool {
  opaque

  every later, entry in entries {
    (every end in entry.reach { end <= later + 1 }) and every earlier, other in entries {
      leads_to(history, earlier, later) == (earlier < reach_in(entry.reach, other.chain))
    }
  }
}

pub type Lineage {
  entries: List<Entry> = [],  // By position in the history.
  tips: List<Size> = [],      // The position of each chain's last update.
  by_case: Map<Text, PositionIndex> = Map(),
  counts: Map<Text, Int> = Map(),  // By author.
  pub readonly history: ProofOnly<List<Update>> = proof_only([]),
  pub readonly chains: ProofOnly<List<Size>> = proof_only([]),  // By position in the history.
}
  claim @entries.size == @history.size and are_exact(@entries, @history)
  claim @chains.size == @history.size and every at, entry in @entries { @chains[at] == entry.chain }
  claim every tip in @tips { tip < @entries.size }
  claim every at, entry in @entries {
    entry.reach.size <= @tips.size and entry.chain < @tips.size and at <= @tips[entry.chain]
  }

  claim every at, entry in @entries {
    @history[at].id.author == @history[@tips[entry.chain]].id.author
  }

  // Both indexes are exact.
  claim every at, entry in @entries {
    @by_case.get(@history[at].id.case) is some(index) and index.has(entry.chain, at)
  }

  claim every case, index in @by_case {
    every chain: Size {
      every at: Int {
        if index.has(chain, at) {
          0 <= at < @entries.size and @entries[at].chain == chain and @history[at].id.case == case
        }
      }
    }
  }

  claim every author: Text {
    (@counts.get(author) else 0) == count_written_by(@history, author)
  }

pub spec fn count_written_by(history: [Update], author: Text) -> Int {
  history.count(update => update.id.author == author)
}

pub fn Lineage.new() -> Lineage {
  claim result.history.is_empty()

  Lineage {}
}

pub fn Lineage.leads_to(self, earlier: Int, later: Int) -> Bool {
  proved require 0 <= earlier < @history.size, 0 <= later < @history.size
  claim result == leads_to(@history, earlier, later)

  earlier < reach_in(@entries[later].reach, @entries[earlier].chain)
}

pub fn Lineage.chain_count(self) -> Size { @tips.size }

pub fn Lineage.chain_of(self, position: Int) -> Size {
  proved require 0 <= position < @history.size
  claim result == @chains[position]

  @entries[position].chain
}

// Each chain's latest ancestor of the update at `position`, among those in the index that come
// before the position `before`.
pub fn Lineage.last_ancestors(self, index: PositionIndex, position: Int, before: Int) -> List<Int> {
  proved require 0 <= before <= position < @history.size
  proved require every chain: Size {
    every at: Int {
      if index.has(chain, at) { @chains.get(at) == chain }
    }
  }

  claim every at in result {
    0 <= at < before and index.has(@chains[at], at) and leads_to(@history, at, position)
  }

  claim every earlier in 0..before {
    if index.has(@chains[earlier], earlier) and leads_to(@history, earlier, position) {
      any at in result {
        @chains[at] == @chains[earlier] and leads_to(@history, earlier, at)
      }
    }
  }

  var ancestors = List<Int>()
  for chain, reach in @entries[position].reach {
    invariant every at in ancestors {
      0 <= at < before and index.has(@chains[at], at) and leads_to(@history, at, position)
    }

    invariant every earlier in 0..before {
      if @chains[earlier] < chain
          and index.has(@chains[earlier], earlier)
          and leads_to(@history, earlier, position) {
        any at in ancestors { earlier <= at and @chains[at] == @chains[earlier] }
      }
    }

    if index.last_before(chain, min(reach, before)) is some(at) { ancestors.push(at) }
  }

  // Each update of a chain leads to the later ones.
  prove every at in ancestors {
    leads_to(@history, at, at) and every earlier in 0..at + 1 {
      if @chains[at] == @chains[earlier] { leads_to(@history, earlier, at) }
    }
  }

  ancestors
}

// Each chain's latest ancestor in this case, of the update at `position`.
pub fn Lineage.last_ancestors_in(self, case: Text, position: Int) -> List<Int> {
  proved require 0 <= position < @history.size
  claim every at in result {
    0 <= at < position and @history[at].id.case == case and leads_to(@history, at, position)
  }

  claim every earlier in 0..position {
    if @history[earlier].id.case == case and leads_to(@history, earlier, position) {
      any at in result {
        @history[at].id.author == @history[earlier].id.author and leads_to(@history, earlier, at)
      }
    }
  }

  index = @by_case.get(case) else return []
  @last_ancestors(index, position, before: position)
}

pub fn Lineage.count_applied_writes_by(self, author: Text) -> Int {
  claim result == count_written_by(@history, author)

  @counts.get(author) else 0
}

// Takes in the updates that the journal has applied since the last call.
pub fn Lineage.catch_up(edit self, journal: Journal) {
  proved require @history.is_prefix_of(journal.applied)
  claim @history == journal.applied and (old @chains).is_prefix_of(@chains)

  while @entries.size < journal.applied.size { @add_next(journal) }
}

fn Lineage.add_next(edit self, journal: Journal) {
  proved require @history.is_prefix_of(journal.applied), @history.size < journal.applied.size
  claim @history == journal.applied[..old @history.size + 1]
  claim (old @chains).is_prefix_of(@chains)

  position = @entries.size
  var reach = @reach_of_next(journal)

  // The update joins its author's chain if it follows all of that, or else starts another.
  author = journal.applied[position].id.author
  var chain: Size = 0
  while chain < @tips.size {
    tip = @tips[chain]
    if tip < reach[chain] and journal.applied[tip].id.author == author { break }
    chain += 1
  }

  if chain == @tips.size {
    @tips.push(position)
    reach.push(position + 1)
  } else {
    @tips[chain] = position
    reach[chain] = position + 1
  }

  entry = Entry { chain, reach }
  proof stay_exact(@entries, entry, @history, journal.applied)
  @entries.push(entry)
  @by_case.get_or_insert(journal.applied[position].id.case, PositionIndex()).push(chain, position)
  @counts.increment(author)
  @history = proof_only(journal.applied[..position + 1])
  @chains = proof_only(@chains + [chain])
}

// How far along each chain the next update's ancestors reach.
fn Lineage.reach_of_next(self, journal: Journal) -> List<Size> {
  proved require @history.is_prefix_of(journal.applied), @history.size < journal.applied.size

  spec next = @entries.size
  claim result.size == @tips.size and every end in result { end <= next }
  claim every at, entry in @entries {
    leads_to(journal.applied, at, next) == (at < result[entry.chain])
  }

  prerequisites = journal.prerequisites(@entries.size)
  var reach = List<Size>()
  for chain in 0..@tips.size {
    invariant every done, end in reach {
      (every at in prerequisites { reach_in(@entries[at].reach, done) <= end })
        and (end == 0 or any at in prerequisites { reach_in(@entries[at].reach, done) == end })
    }

    reach.push(prerequisites.map(at => reach_in(@entries[at].reach, chain)).max() else 0)
  }

  prove every earlier in 0..next {
    every later in 0..next {
      leads_to(journal.applied, earlier, later) == leads_to(@history, earlier, later)
    }
  } by {
    past_is_fixed(@history, journal.applied, earlier, later)
  }

  reach
}

// An entry that's exact for the next update leaves all of the others exact.
proof fn stay_exact(entries: [Entry], entry: Entry, history: [Update], longer: [Update]) {
  spec next = entries.size

  require history.is_prefix_of(longer), next == history.size < longer.size
  require are_exact(entries, history), every end in entry.reach { end <= next + 1 }
  require reach_in(entry.reach, entry.chain) == next + 1
  require every at, other in entries {
    leads_to(longer, at, next) == (at < reach_in(entry.reach, other.chain))
  }

  claim are_exact(entries + [entry], longer[..next + 1])

  prove every earlier in 0..next + 1 {
    every later in 0..next + 1 {
      leads_to(longer[..next + 1], earlier, later) == leads_to(longer, earlier, later)
    }
  } by {
    past_is_fixed(longer[..next + 1], longer, earlier, later)
  }
}
