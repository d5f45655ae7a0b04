import ./obstacle { Obstacle }
import ./samples { Source, draw, terms_of }

test "a small party's places are spread out, and not patched into the last committee" {
  table = new_table(terms_of([9, 1], [4, 4, 4, 4, 4]))
  expect table.map(row => row[1]).sorted() == [0, 0, 0, 1, 1]
  expect table[4] == [3, 1]  // It keeps one of the places that it had.
}

test "a promise decides where a place goes" {
  expect new_table(terms_of([9, 1], [4, 4, 4, 4, 4], [(1, 1, 1), (2, 1, 1)]))
    == [[4, 0], [3, 1], [3, 1], [4, 0], [4, 0]]
}

test "an old table that can't be bettered is kept" {
  terms = terms_of([1, 1, 1], [4, 4, 1])
  expect new_table(terms_of([1, 1], [3, 3])) == [[2, 1], [1, 2]]
  expect new_table(terms) == terms.old_table
}

test "one party, no committees, no places and no strength are all allowed" {
  expect new_table(terms_of([7], [3, 0])) == [[3], [0]]
  expect new_table(terms_of([1, 2], [])) == []
  expect new_table(terms_of([0, 2], [5])) == [[0, 5]]
}

test "the largest numbers are exact" {
  terms = terms_of([499_999_999_999, 500_000_000_001], [499_999, 500_001])
  expect new_table(terms) == [[250_000, 249_999], [250_000, 250_001]]
}

test "the table is the best of all the fair tables, and is only refused if there are none" {
  source = each(Source.ordinary, :careless_module)
  var refused = 0, changed = 0
  for seed in 0..3000 {
    (case, terms) = draw(source, seed)
    fair = case.fair_tables(terms.totals)
    if fair.is_empty() {
      expect new_table(terms) fails Obstacle(_)
      refused += 1
      continue
    }

    table = new_table(terms)
    expect fair.has(table)
    expect case.score(table, terms.old_table)
      == fair.map(other => case.score(other, terms.old_table)).min()
    if table != terms.old_table { changed += 1 }
  }

  expect refused > 300 and changed > 300
}
