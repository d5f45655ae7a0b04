import ./model { Case }
import ./samples { terms_of }

test "the check refuses a table that breaks any one rule" {
  terms = terms_of(Case([1, 1], [3, 3, 2]))
  expect check_fair(terms, [[2, 1], [1, 2], [1, 1]])
  expect not check_fair(terms, [[2, 2], [1, 1], [1, 1]])  // A committee isn't filled.
  expect not check_fair(terms, [[2, 1], [2, 1], [1, 1]])  // A total is missed.
  expect not check_fair(terms, [[3, 0], [0, 3], [1, 1]])  // 1.5 isn't rounded to 3.
  expect not check_fair(terms, [[1, 2], [1, 2], [2, 0]])  // A whole share is changed.
  expect not check_fair(terms_of(Case([1, 1], [3, 3, 2], [(0, 1, 2)])), [[2, 1], [1, 2], [1, 1]])
}

test "the check refuses a table that changes a sitting committee" {
  terms = terms_of(Case([1, 1], [3, 3], sitting: [1]))
  expect check_fair(terms, [[2, 1], [1, 2]])
  expect not check_fair(terms, [[1, 2], [2, 1]])
}
