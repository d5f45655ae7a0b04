import ./model
import ./obstacle { Obstacle }
import ./samples { governed_terms }

test "the table is the best with the majorities that the slow model keeps" {
  var refused = 0, changed = 0
  for seed in 0..3000 {
    case = model.governed_case(seed)
    terms = governed_terms(case)
    closest = rounding.new_table(terms) catch Obstacle(_) { continue }
    allowed = case.having(case.fair_tables(terms.totals), case.required)
    table = best_table(terms, closest) else {
      expect allowed.is_empty()
      refused += 1
      continue
    }

    expect allowed.has(table)
    expect case.score(table, terms.old_table)
      == allowed.map(other => case.score(other, terms.old_table)).min()
    if allowed.has(closest) { expect table == closest } else { changed += 1 }
  }

  expect refused > 100 and changed > 100
}
