test "the shares are exact" {
  expect OldModule.calculate([4, 2], [1, 3]).shares == [
    [Fraction { numerator: 2, denominator: 3 }, Fraction { numerator: 1, denominator: 3 }],
    [Fraction { numerator: 2, denominator: 1 }, Fraction { numerator: 1, denominator: 1 }],
  ]
}

test "a tie for a total goes to the stronger party, and then to the earlier" {
  expect OldModule.calculate([1, 3], [2]).totals == [0, 2]
  expect OldModule.calculate([1, 1], [3]).totals == [2, 1]
}

test "a small party is left out of each committee, and then patched into the last" {
  figures = OldModule.calculate([9, 1], [4, 4, 4, 4, 4])
  expect figures.totals == [18, 2]
  expect figures.table == [[4, 0], [4, 0], [4, 0], [4, 0], [2, 2]]
}

// Nothing checks this when the command runs, and a wrong total would be kept by the new table.
test "the totals go by largest remainder" (first: u8, others: [u8; 5], small_sizes: [u8; 3]) {
  strengths = [Int(first) + 1] + others.map(strength => Int(strength))
  sizes = small_sizes.map(size => Int(size))
  totals = OldModule.calculate(strengths, sizes).totals
  whole = strengths.sum()
  shortfalls = List.filled_by(totals.size, p => sizes.sum() * strengths[p] - totals[p] * whole)

  expect totals.sum() == sizes.sum()
  for p, shortfall in shortfalls {
    expect shortfall.abs() < whole
    for q in 0..totals.size {
      // If q was rounded up and p down, q had the better right to the place.
      if shortfalls[q] < 0 < shortfall {
        expect (shortfalls[q] + whole, strengths[q], -q) > (shortfall, strengths[p], -p)
      }
    }
  }
}
