test "a wording that matches either source is no change, and one that matches neither is one" {
  (own, changes) = each((0, 1), (1, 1), (2, 2))
  found = explain([0, 0, 1, 1], [none, none, none, 2], [none, 0, 1, own], 3)
  expect found.changes == changes
  expect (found.change_at(3) is :certain) == (own == 2)
}

test "a damaged second source may have had what its borrower reads" {
  found = explain([0, 0, 1, 1], [none, none, none, 2], [none, 0, none, 1], 2)
  expect found.changes == 1 and found.wordings_of(2) == [0, 1]
  expect found.change_at(2) is :possible and found.change_at(3) is :possible
}
