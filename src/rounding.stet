// Makes the new table. The search proposes it, and a proved check decides.
import ./chamber { Table }
import ./rules { is_fair }
import ./search
import ./terms { Terms }

pub data Impossible {}

pub fn new_table(terms: Terms) -> Table {
  claim if succeeds { is_fair(terms, result) }

  table = search.closest_table(terms) else fail Impossible {}
  if not rules.check_fair(terms, table) { panic("the search gave a table that isn't fair") }
  table
}
