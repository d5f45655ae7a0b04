// What makes a table fair.
import ./chamber { Chamber, Table }
import ./terms { Terms, adds_up, is_complete }

// The table adds up, and each entry is its exact share rounded up or down, and keeps its promise.
pub spec fn is_fair(terms: Terms, table: Table) -> Bool {
  adds_up(terms.chamber, terms.totals, table) and every c, row in table {
    every p, places in row {
      error(terms.chamber, c, p, places) < terms.chamber.total_strength
        and places >= terms.chamber.promised[c][p]
    }
  }
}

// How far this many places are from size * strength / total strength, times the total strength.
pub spec fn error(chamber: Chamber, committee: Int, party: Int, places: Int) -> Int {
  if not (0 <= committee < chamber.committees.size and 0 <= party < chamber.parties.size) {
    return 0
  }

  excess = places * chamber.total_strength
    - chamber.committees[committee].size * chamber.parties[party].strength
  max(excess, -excess)
}

// The fewest places that a fair table can give a party on a committee.
pub fn least(terms: Terms, committee: Int, party: Int) -> Int {
  max(terms.rounded_down(committee, party), terms.chamber.promised[committee][party])
}

pub fn check_fair(terms: Terms, table: Table) -> Bool {
  claim if result { is_fair(terms, table) }

  if not is_complete(terms.chamber, terms.totals, table) { return false }
  for c, row in table {
    for p, places in row {
      if places < least(terms, c, p) or places > terms.rounded_up(c, p) { return false }
    }
  }

  true
}
