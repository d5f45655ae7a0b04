import ./mistake { Mistake }
import ./model { Case }
import ./reader { read_chamber }
import ./samples { file_of, terms_of }

fn check_changed(change: fn(edit Figures)) -> Terms {
  var figures = OldModule.calculate([2, 1], [3, 4])
  change(edit figures)
  Terms.check(read_chamber(file_of(Case([2, 1], [3, 4]))), figures)
}

test "the old module's figures are kept" {
  terms = terms_of(Case([2, 1], [3, 4]))
  expect terms.shares == [[6, 3], [8, 4]]
  expect terms.totals == [5, 2] and terms.old_table == [[2, 1], [3, 1]]
}

test "wrong or missing shares are refused" {
  wrong = Fraction { numerator: each(7, Int.max_value()), denominator: 3 }
  expect check_changed(figures => figures.shares[1][0] = wrong) fails :shares
  expect check_changed(figures => figures.shares[1].truncate(1)) fails :shares
  expect check_changed(figures => figures.shares.truncate(1)) fails :shares
}

test "totals and tables that don't add up are refused" {
  expect check_changed(figures => figures.totals = [4, 3]) fails :table
  expect check_changed(figures => figures.totals = [5]) fails :table
  expect check_changed(figures => figures.table = [[3, 1], [2, 1]]) fails :table
  expect check_changed(figures => figures.table = [[4, -1], [1, 3]]) fails :table
  expect check_changed(figures => figures.table = [[2, 1], [4]]) fails :table
  expect check_changed(figures => figures.table = [[2, 1]]) fails :table
  expect check_changed(figures => figures.table[0][0] = Int.max_value()) fails :table
}

test "the old module's figures always pass" (first: u8, others: [u8; 4], small_sizes: List<u8>) {
  strengths = [Int(first) + 1] + others.map(strength => Int(strength))
  sizes = small_sizes.map(size => Int(size))
  if sizes.sum() > 1_000_000 {
    expect terms_of(Case(strengths, sizes)) fails Mistake.too_many_places
  } else {
    expect terms_of(Case(strengths, sizes)).totals.sum() == sizes.sum()
  }
}
