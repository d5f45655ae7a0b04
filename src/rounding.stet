// Makes the new table. The search proposes it, and a proved check decides.
import ./chamber { Table }
import ./obstacle { Obstacle }
import ./prices { Prices }
import ./rules { distance, is_closest_with, is_fair, is_fair_with, is_impossible, is_possible_with }
import ./search
import ./terms { Terms }

// Fails with an Obstacle if there's no fair table.
pub fn new_table(terms: Terms) -> Table {
  claim if succeeds { is_fair(terms, result) }
  claim if succeeds {
    every other: Table {
      if is_fair(terms, other) { distance(terms, result) <= distance(terms, other) }
    }
  }

  claim if fails { is_impossible(terms) }

  (table, prices) = search.closest_table(terms) catch obstacle {
    if not obstacle.blocks(terms) { panic("the search gave up without a good reason") }
    fail obstacle
  }

  insist_on_closest(terms, [], table, prices)
  table
}

// Returns the closest fair table that has these majorities, or none if there's no such table. The
// search goes on from `start`, which has to be the closest that has some of them, or none of them.
pub fn with_majorities(terms: Terms, majorities: [Int], start: Table) -> Table? {
  claim if result is some(table) {
    is_closest_with(terms, majorities, table)
  } else {
    not is_possible_with(terms, majorities)
  }

  (table, prices) = search.closest_with(terms, majorities, start) catch shortage {
    if not shortage.blocks(terms, majorities) {
      panic("the search gave up a majority without a good reason")
    }

    return none
  }

  insist_on_closest(terms, majorities, table, prices)
  table
}

// Where the search for a table with some majorities stopped. If it's the majorities that failed,
// `closest` is the table that would be chosen without them.
pub type Setback = no_fair_table(Obstacle) | no_majorities(closest: Table)

// There's no table with these majorities, and the setback is the right one.
pub spec fn is_setback(setback: Setback, terms: Terms, majorities: [Int]) -> Bool {
  not is_possible_with(terms, majorities) and match setback {
    :no_fair_table(_) => is_impossible(terms)
    :no_majorities(_) => not is_impossible(terms)
  }
}

// Is there a fair table with these majorities? This returns none if there is.
pub fn find_setback(terms: Terms, majorities: [Int]) -> Setback? {
  claim if result is some(setback) {
    is_setback(setback, terms, majorities)
  } else {
    is_possible_with(terms, majorities)
  }

  closest = new_table(terms) catch obstacle { return :no_fair_table(obstacle) }
  if with_majorities(terms, majorities, closest) is none { :no_majorities(closest) } else { none }
}

fn insist_on_closest(terms: Terms, majorities: [Int], table: Table, prices: Prices) {
  claim is_closest_with(terms, majorities, table)

  if not rules.check_fair(terms, table) { panic("the search gave a table that isn't fair") }
  if majorities.any(c => rules.margin(terms.chamber, table, c) < 0) {
    panic("the search gave a table that lacks a majority")
  }

  if not prices.show_closest(terms, majorities, table) {
    panic("the search's prices don't vouch for its table")
  }
}
