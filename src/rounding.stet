// Makes the new table. The search proposes it, and a proved check decides.
import ./chamber { Table }
import ./rules { distance, is_fair, is_impossible }
import ./search
import ./terms { Terms }

// Fails with an Obstacle if there's no fair table.
pub fn new_table(terms: Terms) -> Table {
  claim if succeeds { is_fair(terms, result) }
  claim if succeeds {
    every other: Table {
      if is_fair(terms, other) { distance(terms, result) <= distance(terms, other) }
    }
  }

  claim if fails { is_impossible(terms) }

  (table, prices) = search.closest_table(terms) catch obstacle {
    if not obstacle.blocks(terms) { panic("the search gave up without a good reason") }
    fail obstacle
  }

  if not rules.check_fair(terms, table) { panic("the search gave a table that isn't fair") }
  if not prices.show_closest(terms, table) {
    panic("the search's prices don't vouch for its table")
  }

  table
}
