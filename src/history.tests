const reading = Reading { adduct: :proton, step: 0, mass: 1 }
const change = Change(0, Placement { apex: 0, reading })

test "a change gives back the placement that it was made from" {
  own = Reading { ..reading, adduct: each(Adduct.all), step: u8(each(0..6)) }
  expect Change(7, Placement { apex: 3, reading: own }).placement()
    == Placement { apex: 3, reading: own }
}

// Pages a history whose revisions have 1, 2, 5 and 1 changes.
fn page_numbers(first: RevisionNumber, last: Size, max_changes: Size) -> List<Size> {
  var past = History()
  for size in [1, 2, 5, 1] { past.record(List.filled(size, change)) }
  past.page(first, last, max_changes).map(revision => revision.number)
}

test page_numbers {
  1, 9, 100 => [1, 2, 3, 4]
  2, 3, 100 => [2, 3]
  1, 9, 7   => [1, 2]
  1, 9, 8   => [1, 2, 3]
  3, 9, 2   => [3]
  5, 9, 100 => []
  3, 2, 100 => []
}
