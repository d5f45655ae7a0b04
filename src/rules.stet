// What makes a table fair, and when the government has a majority.
import ./chamber { Chamber, Table }
import ./terms { Terms, adds_up, is_complete }

// The table adds up, and each of its entries is allowed.
pub spec fn is_fair(terms: Terms, table: Table) -> Bool {
  adds_up(terms.chamber, terms.totals, table) and every c, row in table {
    every p, places in row { is_allowed(terms, c, p, places) }
  }
}

pub spec fn is_impossible(terms: Terms) -> Bool {
  every table: Table { not is_fair(terms, table) }
}

// The table would be fair if nothing had been promised.
pub spec fn is_fair_unpromised(terms: Terms, table: Table) -> Bool {
  adds_up(terms.chamber, terms.totals, table) and every c, row in table {
    every p, places in row { is_allowed_unpromised(terms, c, p, places) }
  }
}

// Each entry in a committee's row would be allowed if nothing had been promised.
pub spec fn is_row_allowed_unpromised(terms: Terms, committee: Int, row: [Int]) -> Bool {
  row.size == terms.chamber.parties.size
    and every p, places in row { is_allowed_unpromised(terms, committee, p, places) }
}

// Every committee is filled with such a row, whatever that gives each party in all.
pub spec fn fills_committees(terms: Terms, table: Table) -> Bool {
  table.size == terms.chamber.committees.size and every c, row in table {
    is_row_allowed_unpromised(terms, c, row) and row.sum() == terms.chamber.committees[c].size
  }
}

// A fair table may have this entry.
pub spec fn is_allowed(terms: Terms, committee: Int, party: Int, places: Int) -> Bool {
  is_allowed_unpromised(terms, committee, party, places)
    and places >= terms.chamber.promised[committee][party]
}

// The entry would be allowed if nothing had been promised: it's its exact share rounded up or down,
// and on a sitting committee, it's what the party holds there.
pub spec fn is_allowed_unpromised(terms: Terms, committee: Int, party: Int, places: Int) -> Bool {
  chamber = terms.chamber
  0 <= committee < chamber.committees.size
    and 0 <= party < chamber.parties.size
    and error(chamber, committee, party, places) < chamber.total_strength
    and (not chamber.committees[committee].sitting
      or places == terms.sitting_places(committee)[party])
}

// The table is fair, and the government has a majority on each of these committees.
pub spec fn is_fair_with(terms: Terms, majorities: [Int], table: Table) -> Bool {
  is_fair(terms, table) and every c in majorities { controls(terms.chamber, table, c) }
}

pub spec fn is_possible_with(terms: Terms, majorities: [Int]) -> Bool {
  any table: Table { is_fair_with(terms, majorities, table) }
}

// There would be a table with these majorities if nothing had been promised.
pub spec fn is_possible_unpromised(terms: Terms, majorities: [Int]) -> Bool {
  any table: Table {
    is_fair_unpromised(terms, table) and every c in majorities { controls(terms.chamber, table, c) }
  }
}

// The table is fair with these majorities, and no other such table is closer to the exact shares.
pub spec fn is_closest_with(terms: Terms, majorities: [Int], table: Table) -> Bool {
  is_fair_with(terms, majorities, table) and every other: Table {
    if is_fair_with(terms, majorities, other) { distance(terms, table) <= distance(terms, other) }
  }
}

// The government's parties together hold more than half of the committee's places.
pub spec fn controls(chamber: Chamber, table: Table, committee: Int) -> Bool {
  table.get(committee) is some(row)
    and chamber.committees.get(committee) is some(listed)
    and 2 * governing(chamber, row, row.size) > listed.size
}

// The places in a row that belong to the government, among the first `count` parties.
pub spec fn governing(chamber: Chamber, row: [Int], count: Int) -> Int {
  if count <= 0 { return 0 }
  last = if chamber.government.parties.has(count - 1) { row.get(count - 1) else 0 } else { 0 }
  governing(chamber, row, count - 1) + last
}

// A table's distance from the exact shares, times the total strength.
pub spec fn distance(terms: Terms, table: Table) -> Int {
  range_list(0, table.size).sum(c => row_distance(terms.chamber, c, table[c]))
}

pub spec fn row_distance(chamber: Chamber, committee: Int, row: [Int]) -> Int {
  range_list(0, row.size).sum(p => error(chamber, committee, p, row[p]))
}

// How far this many places are from size * strength / total strength, times the total strength.
pub spec fn error(chamber: Chamber, committee: Int, party: Int, places: Int) -> Int {
  if not (0 <= committee < chamber.committees.size and 0 <= party < chamber.parties.size) {
    return 0
  }

  excess = places * chamber.total_strength
    - chamber.committees[committee].size * chamber.parties[party].strength
  max(excess, -excess)
}

// The fewest places that a fair table can give a party on a committee.
pub fn least(terms: Terms, committee: Int, party: Int) -> Int {
  owed = max(terms.rounded_down(committee, party), terms.chamber.promised[committee][party])
  if not terms.chamber.committees[committee].sitting { return owed }
  max(owed, terms.sitting_places(committee)[party])
}

// The most places that a fair table can give a party on a committee.
pub fn most(terms: Terms, committee: Int, party: Int) -> Int {
  rounded = terms.rounded_up(committee, party)
  if not terms.chamber.committees[committee].sitting { return rounded }
  min(rounded, terms.sitting_places(committee)[party])
}

pub fn check_fair(terms: Terms, table: Table) -> Bool {
  claim if result { is_fair(terms, table) }

  if not is_complete(terms.chamber, terms.totals, table) { return false }
  for c, row in table {
    for p, places in row {
      if places < least(terms, c, p) or places > most(terms, c, p) { return false }
    }
  }

  true
}

pub fn smallest_majority(chamber: Chamber, committee: Int) -> Int {
  chamber.committees[committee].size / 2 + 1
}

pub fn government_places(chamber: Chamber, row: [Int]) -> Int {
  claim result == governing(chamber, row, row.size)

  var held = 0
  for p, places in row {
    if chamber.government.parties.has(p) { held += places }
  }

  held
}

// How many places the government has beyond the smallest majority. It's negative if it has none.
pub fn margin(chamber: Chamber, table: Table, committee: Int) -> Int {
  claim (result >= 0) == controls(chamber, table, committee)

  government_places(chamber, table[committee]) - smallest_majority(chamber, committee)
}

// What a party could complain of never happens in a fair table.
pub proof fn no_party_is_cheated(terms: Terms, table: Table, c: Int, p: Int) {
  require is_fair(terms, table), 0 <= c < table.size, 0 <= p < terms.party_count()

  spec places = table[c][p]
  spec size = terms.chamber.committees[c].size
  spec strength = terms.chamber.parties[p].strength

  // It has every place that its strength pays for in full, and no place without any strength.
  claim every earned in 0..=size {
    if earned * terms.chamber.total_strength <= size * strength { places >= earned }
  }

  claim if strength == 0 { places == 0 }

  // A party that's no stronger is never more than one place ahead of it.
  claim every other, rival in terms.chamber.parties {
    if rival.strength <= strength { table[c][other] <= places + 1 }
  }
}
