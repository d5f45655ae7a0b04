import random
import ./samples { Source, draw, terms_of }
import ./model { Case }

test "a small party's places are spread out, and not patched into the last committee" {
  table = new_table(terms_of(Case([9, 1], [4, 4, 4, 4, 4])))
  expect table.map(row => row[1]).sorted() == [0, 0, 0, 1, 1]
  expect table[4] == [3, 1]  // It keeps one of the places that it had.
}

test "a promise decides where a place goes" {
  expect new_table(terms_of(Case([9, 1], [4, 4, 4, 4, 4], [(1, 1, 1), (2, 1, 1)])))
    == [[4, 0], [3, 1], [3, 1], [4, 0], [4, 0]]
}

test "an old table that can't be bettered is kept" {
  terms = terms_of(Case([1, 1, 1], [4, 4, 1]))
  expect new_table(terms_of(Case([1, 1], [3, 3]))) == [[2, 1], [1, 2]]
  expect new_table(terms) == terms.old_table
}

test "one party, no committees, no places and no strength are all allowed" {
  expect new_table(terms_of(Case([7], [3, 0]))) == [[3], [0]]
  expect new_table(terms_of(Case([1, 2], []))) == []
  expect new_table(terms_of(Case([0, 2], [5]))) == [[0, 5]]
}

test "the largest numbers are exact" {
  terms = terms_of(Case([499_999_999_999, 500_000_000_001], [499_999, 500_001]))
  expect new_table(terms) == [[250_000, 249_999], [250_000, 250_001]]
}

test "the table is the best of all the fair tables, and is only refused if there are none" {
  source = each(Source.ordinary, :careless_module)
  var refused = 0, changed = 0
  for seed in 0..3000 {
    (case, terms) = draw(source, seed)
    fair = case.fair_tables(terms.totals)
    if fair.is_empty() {
      expect new_table(terms) fails Obstacle(_)
      refused += 1
      continue
    }

    table = new_table(terms)
    case.expect_best(table, fair, terms.old_table)
    if table != terms.old_table { changed += 1 }
  }

  expect refused > 300 and changed > 300
}

// These are too large for the model, but `new_table` panics unless its answer passes the checks.
test "the search ends with a checked answer on chambers of a real size" (seed: u64) {
  var rng = random.new(seed), strengths = List<Int>(), sizes = List<Int>()
  strongest = [3, 300, 50_000_000_000][rng.below(3)]  // Weak parties tie, and strong ones don't.
  for _ in 0..2 + rng.below(15) { strengths.push(1 + rng.below(strongest)) }
  for _ in 0..10 + rng.below(50) { sizes.push(rng.below(30)) }

  terms = terms_of(Case(strengths, sizes))
  table = new_table(terms) catch Obstacle(_) { return }

  // Promising places from a fair table can't make it impossible, or make another one closer.
  var promises = List<(Int, Int, Int)>()
  for c, row in table {
    for p, places in row {
      if rng.below(4) == 0 { promises.push((c, p, places)) }
    }
  }

  case = Case(strengths, sizes, promises)
  again = new_table(terms_of(case))
  expect case.score(again, terms.old_table) == case.score(table, terms.old_table)

  // Promises to round up are often too many, and then the obstacle has to pass its check.
  greedy = promises.map(((c, p, _)) => (c, p, terms.rounded_up(c, p)))
  _ = new_table(
    terms_of(Case(strengths, sizes, greedy.filter(_ => rng.below(3) == 0)))
  ) catch Obstacle(_) {}
}

test "a table with majorities is the best that has them, and is only refused if there are none" {
  var refused = 0, changed = 0
  for seed in 0..3000 {
    case = model.governed_case(seed)
    terms = terms_of(case)
    closest = new_table(terms) catch Obstacle(_) { continue }
    fair = case.fair_tables(terms.totals)
    asked = case.required + case.wanted
    for count in 0..=asked.size {
      having = case.having(fair, asked[..count])
      expect (find_setback(terms, asked[..count]) is none) == not having.is_empty()
      table = with_majorities(terms, asked[..count], closest) else {
        expect having.is_empty()
        refused += 1
        continue
      }

      case.expect_best(table, having, terms.old_table)
      if having.has(closest) { expect table == closest } else { changed += 1 }
    }
  }

  expect refused > 300 and changed > 300
}
