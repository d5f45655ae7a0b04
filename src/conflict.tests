import ./model { Case }
import ./samples { terms_of }

test "of several majorities that are each impossible, the first in the file is listed" {
  terms = terms_of(Case([9, 1], [8, 8, 8], government: [1], required: [2, 1]))
  expect find(terms, :majority(rounding.new_table(terms))) == [1]
}

test "of several sitting committees that each break a promise, the last in the file is listed" {
  terms = terms_of(Case([9, 1], [4, 4, 4, 4, 4], [(0, 1, 1), (1, 1, 1)], sitting: [0, 1, 2]))
  expect find(terms, :left_alone) == [1]
}
