import ./model { Case }
import ./samples { terms_of }

// B's shares are 0.2 and 0.4, and it has one place, so that place belongs on the second committee.
fn shows(prices: Prices, table: Table) -> Bool {
  terms = terms_of(Case([4, 1], [1, 2]))
  rules.check_fair(terms, table) and prices.show_closest(terms, [], table)
}

test "the right prices vouch for the closest table, and wrong ones don't" {
  closest: Table = [[1, 0], [1, 1]]
  expect shows(Prices { parties: [0, 4], committees: [2, 2], premiums: [0, 0] }, closest)
  expect not shows(Prices { parties: [0, 0], committees: [0, 0], premiums: [0, 0] }, closest)
  expect not shows(Prices { parties: [0], committees: [2, 2], premiums: [0, 0] }, closest)
}

test "no prices vouch for a table that's further away" {
  terms = terms_of(Case([4, 1], [1, 2]))
  further: Table = [[0, 1], [2, 0]]
  expect rules.check_fair(terms, further)
  for party in -9..=9 {
    for first in -9..=9 {
      for second in -9..=9 {
        prices = Prices { parties: [0, party], committees: [first, second], premiums: [0, 0] }
        expect not prices.show_closest(terms, [], further)
      }
    }
  }
}

test "a premium only counts on a majority that has to be kept, and has no place to spare" {
  // The closest table gives B its place on the second committee, but its majority is on the first.
  terms = terms_of(Case([4, 1], [1, 2], government: [1]))
  table: Table = [[0, 1], [2, 0]]
  prices = Prices { parties: [0, 2], committees: [3, 1], premiums: [4, 0] }
  expect prices.show_closest(terms, [0], table)
  expect not prices.show_closest(terms, [], table)
  expect not Prices { ..prices, premiums: each([0, 0], [4], [4, -1]) }.show_closest(
    terms,
    [0],
    table,
  )

  // A needs 2 of the 3 places on the second committee, and it's closer if it has just those.
  ample = terms_of(Case([4, 1], [1, 3], government: [0]))
  paid = Prices { parties: [0, 6], committees: [3, 7], premiums: [0, 8] }
  expect not paid.show_closest(ample, [1], [[0, 1], [3, 0]])
}
