import ./samples { terms_of }

// B's shares are 0.2 and 0.4, and it has one place, so that place belongs on the second committee.
fn shows(prices: Prices, table: Table) -> Bool {
  terms = terms_of([4, 1], [1, 2])
  rules.check_fair(terms, table) and prices.show_closest(terms, table)
}

test "the right prices vouch for the closest table, and wrong ones don't" {
  closest: Table = [[1, 0], [1, 1]]
  expect shows(Prices { parties: [0, 4], committees: [2, 2] }, closest)
  expect not shows(Prices { parties: [0, 0], committees: [0, 0] }, closest)
  expect not shows(Prices { parties: [0], committees: [2, 2] }, closest)
}

test "no prices vouch for a table that's further away" {
  terms = terms_of([4, 1], [1, 2])
  further: Table = [[0, 1], [2, 0]]
  expect rules.check_fair(terms, further)
  for party in -9..=9 {
    for first in -9..=9 {
      for second in -9..=9 {
        prices = Prices { parties: [0, party], committees: [first, second] }
        expect not prices.show_closest(terms, further)
      }
    }
  }
}
