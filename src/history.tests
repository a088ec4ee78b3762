import ./features { Reading }

const change = Change {
  id: 0,
  placement: Placement { apex: 0, reading: Reading { adduct: :proton, step: 0, mass: 1 } },
}

// Pages a history whose revisions have 1, 2, 5 and 1 changes.
fn page_numbers(first: RevisionNumber, last: Size, max_changes: Size) -> List<Size> {
  var past = History()
  for size in [1, 2, 5, 1] { past.record(List.filled(size, change)) }
  past.page(first, last, max_changes).map(revision => revision.number)
}

test page_numbers {
  1, 9, 100 => [1, 2, 3, 4]
  2, 3, 100 => [2, 3]
  1, 9, 7   => [1, 2]
  1, 9, 8   => [1, 2, 3]
  3, 9, 2   => [3]
  5, 9, 100 => []
  3, 2, 100 => []
}
