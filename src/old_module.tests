test "the shares are exact" {
  expect OldModule.calculate([4, 2], [1, 3]).shares == [
    [Fraction { numerator: 2, denominator: 3 }, Fraction { numerator: 1, denominator: 3 }],
    [Fraction { numerator: 2, denominator: 1 }, Fraction { numerator: 1, denominator: 1 }],
  ]
}

test "a tie for a total goes to the stronger party, and then to the earlier" {
  expect OldModule.calculate([1, 3], [2]).totals == [0, 2]
  expect OldModule.calculate([1, 1], [3]).totals == [2, 1]
}

test "a small party is left out of each committee, and then patched into the last" {
  figures = OldModule.calculate([9, 1], [4, 4, 4, 4, 4])
  expect figures.totals == [18, 2]
  expect figures.table == [[4, 0], [4, 0], [4, 0], [4, 0], [2, 2]]
}
