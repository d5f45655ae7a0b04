import random
import ./conflict
import ./model { Case }
import ./obstacle { Obstacle }
import ./samples { Marks, draw_sitting, terms_of }

test "the table is the best with the majorities that the slow model keeps" {
  var refused = 0, changed = 0
  for seed in 0..3000 {
    case = model.governed_case(seed)
    terms = terms_of(case)
    closest = rounding.new_table(terms) catch Obstacle(_) { continue }
    allowed = case.finalists(case.fair_tables(terms.totals))
    table = best_table(terms, closest) else {
      expect allowed.is_empty()
      refused += 1
      continue
    }

    case.expect_best(table, allowed, terms.old_table)
    if allowed.has(closest) { expect table == closest } else { changed += 1 }
  }

  expect refused > 100 and changed > 100
}

// The table that would be published, if any.
fn published(terms: Terms) -> Table? {
  closest = rounding.new_table(terms) catch Obstacle(_) { return none }
  best_table(terms, closest)
}

test "the table is the best of those that leave the sitting committees alone" {
  marks = each(Marks.all)
  var refused = 0, changed = 0
  for seed in 0..3000 {
    (case, terms) = draw_sitting(marks, seed)
    allowed = case.finalists(case.fair_tables(terms.totals))
    unmarked = published(terms_of(Case { ..case, sitting: [] }))
    table = published(terms) else {
      expect allowed.is_empty()
      if unmarked is not none { refused += 1 }
      continue
    }

    case.expect_best(table, allowed, terms.old_table)
    expect case.sitting.all(c => table[c] == case.sitting_places(c))
    if unmarked != table { changed += 1 }
  }

  expect refused > 100 and changed > 100
}

test "marking a committee that's left alone anyway doesn't change the distance" {
  marks = each(Marks.all)
  var tried = 0
  for seed in 0..1500 {
    (case, terms) = draw_sitting(marks, seed)
    table = published(terms) else continue
    for c, row in table {
      if case.sitting.has(c) or row != terms.old_table[c] { continue }
      again = published(terms_of(Case { ..case, sitting: case.sitting + [c] }))
      expect again.map(other => case.score(other, terms.old_table))
        == case.score(table, terms.old_table)
      tried += 1
    }
  }

  expect tried > 500
}

test "recording a committee as it was published doesn't change the distance" {
  var tried = 0
  for seed in 0..1500 {
    (case, terms) = draw_sitting(:recorded, seed)
    table = published(terms) else continue
    for c, row in table {
      if case.sitting.has(c) or row == terms.old_table[c] { continue }
      var later = Case { ..case, sitting: case.sitting + [c] }
      later.appointed[c] = row
      again = published(terms_of(later))
      expect again.map(other => other[c] == row) == true
      expect again.map(other => case.score(other, terms.old_table))
        == case.score(table, terms.old_table)
      tried += 1
    }
  }

  expect tried > 200
}

test "a wanted majority isn't given up for two less important ones" {
  // A and B have 8 places in all, and at least 2 on each committee. A majority on C1 takes two
  // more, and on each of the others one more.
  case = Case([1, 1, 1, 1], [6, 5, 5], government: [0, 1])
  (wanted, won) = each(([0, 1, 2], [true, false, false]), ([1, 0, 2], [false, true, true]))
  terms = terms_of(Case { ..case, wanted })
  table = best_table(terms, rounding.new_table(terms)) else panic("nothing is required")
  expect [0, 1, 2].map(c => case.has_majority(table, c)) == won
}

// These are too large for the model, but each search panics unless its answer passes the checks.
test "on chambers of a real size, just the majorities that were won can be required" (seed: u64) {
  var rng = random.new(seed), strengths = List<Int>(), sizes = List<Int>()
  strongest = [3, 300, 30_000_000_000][rng.below(3)]
  for _ in 0..2 + rng.below(12) { strengths.push(1 + rng.below(strongest)) }
  for _ in 0..10 + rng.below(30) { sizes.push(rng.below(30)) }

  // The last party makes the two sides equal.
  var government = List.filled_by(strengths.size, p => p).filter(p => p % 2 == 0)
  lead = 2 * government.sum(p => strengths[p]) - strengths.sum()
  if lead < 0 { government.push(strengths.size) }
  strengths.push(lead.abs())

  var wanted = List.filled_by(sizes.size, c => c)
  rng.shuffle(edit wanted)
  case = Case(strengths, sizes, government: government, wanted: wanted)
  terms = terms_of(case)
  closest = rounding.new_table(terms) catch Obstacle(_) { return }
  table = best_table(terms, closest) else panic("nothing is required")

  won = wanted.filter(c => case.has_majority(table, c))
  again = best_table(terms_of(Case { ..case, required: won, wanted: [] }), closest)
  expect again.map(other => case.score(other, terms.old_table))
    == case.score(table, terms.old_table)

  lost = wanted.filter(c => not won.has(c)).last() else return
  greedy = terms_of(Case { ..case, required: won + [lost], wanted: [] })
  expect best_table(greedy, closest) is none
  expect conflict.find(greedy, :majority(closest)).has(lost)
}
