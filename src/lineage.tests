import ./samples { follow_up, journal_of, lineage_of, note, opening }

test "an update leads to itself and to what follows it, and each author has one chain" {
  lineage = lineage_of(journal_of([opening(), note(), follow_up()]))
  earlier = each(0..3)
  later = each(0..3)
  expect lineage.leads_to(earlier, later) == (earlier <= later)
  expect lineage.tips == [0, 2]
}

// No device writes these, but a journal would accept them.
test "two updates by one author aren't taken to be in order unless they are" {
  lineage =
    lineage_of(journal_of([opening(), note(), Update { ..follow_up(), after: [opening().id] }]))
  expect lineage.leads_to(0, 2) and not lineage.leads_to(1, 2)
}
