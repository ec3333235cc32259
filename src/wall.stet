// The ethical wall: what an update looks like to a device that sees only some of the cases.
//
// A history is a relay's applied updates, in the order in which it applied them.
part rewrite_spec

import ./access { Access, WallChange }
import ./ancestor_search { nearest_visible }
import ./ancestry {
  are_all_needed, are_visible_ancestors, imply_visible_ancestors, leads_to, is_ancestor, is_part_of,
  past_is_shared, has_same_past,
}
import ./journal { Journal, is_in_order }
import ./lineage { Lineage }
import ./update { Update, UpdateId }
import ./visible_index { VisibleIndex }

// Returns the update at `position` as a device should get it, or none if it's hidden from that
// device.
pub fn rewrite(
  journal: Journal,
  lineage: Lineage,
  position: Int,
  access: Access,
  visible: VisibleIndex,
) -> Update? {
  require 0 <= position < journal.applied.size
  proved require lineage.history == journal.applied, visible.is_up_to_date(lineage, access)

  spec history = journal.applied
  spec cases = access.cases
  claim (result is not none) == cases.has(history[position].id.case)
  claim if result is some(sent) {
    sent.id == history[position].id and sent.text == history[position].text
  }

  claim if result is some(sent) { is_rewritten(history, access, sent) }

  update = journal.applied[position]
  if not access.sees(update.id) { return none }

  // Unlike a prerequisite, a hidden mark has no stand-in, which would be the wrong question.
  re = if update.re is some(mark) and access.sees(mark.value) { update.re } else { none }

  // Sorting hides the order of the history, which hidden updates can affect.
  after = nearest_visible(journal, lineage, position, access, visible).sorted()
  Update { ..update, after, re }
}
