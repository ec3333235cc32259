// An index of the updates that one device sees in its relay's history. It finds what's behind a
// long hidden stretch without walking through it.
import ./access { Access }
import ./journal { Journal }
import ./lineage { Lineage }
import ./position_index { PositionIndex }

pub type VisibleIndex {
  pub readonly positions: PositionIndex = PositionIndex(),
  pub readonly next_position: Size = 0,  // The first of the updates that it hasn't looked at.
}
  claim every chain: Size {
    every at: Int {
      if @positions.has(chain, at) { 0 <= at < @next_position }
    }
  }

// Whether it has just the updates that this device sees, as far as it has looked.
pub spec fn VisibleIndex.matches(self, lineage: Lineage, access: Access) -> Bool {
  @next_position <= lineage.history.size and every chain: Size {
    every at in 0..@next_position {
      @positions.has(chain, at)
        == (lineage.chains[at] == chain and access.cases.has(lineage.history[at].id.case))
    }
  }
}

pub spec fn VisibleIndex.is_up_to_date(self, lineage: Lineage, access: Access) -> Bool {
  @matches(lineage, access) and @next_position == lineage.history.size
}

pub fn VisibleIndex.new() -> VisibleIndex { VisibleIndex {} }

// Looks at the journal's next update, and returns whether the device sees it.
pub fn VisibleIndex.add_next(
  edit self,
  journal: Journal,
  lineage: Lineage,
  access: Access,
) -> ignorable Bool {
  proved require lineage.history == journal.applied, @next_position < journal.applied.size
  proved require @matches(lineage, access)
  claim @matches(lineage, access) and @next_position == old @next_position + 1
  claim result == access.cases.has(journal.applied[old @next_position].id.case)

  is_visible = access.sees(journal.applied[@next_position].id)
  if is_visible {
    @positions.push(lineage.chain_of(@next_position), @next_position)
  }

  @next_position += 1
  is_visible
}
