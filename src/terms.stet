// What the new table has to work from: the chamber, and the old module's figures once they've been
// checked.
import ./chamber { Chamber, Places, Table }
import ./old_module { Figures, Fraction, OldModule }

pub type Terms {
  pub readonly chamber: Chamber,
  pub readonly shares: Table,  // In units of 1 / chamber.total_strength of a place.
  pub readonly totals: List<Int>,
  pub readonly old_table: Table,
}
  claim has_shape(@chamber, @shares), @totals.size == @chamber.parties.size
  claim every c, committee in @chamber.committees {
    every p, party in @chamber.parties { @shares[c][p] == committee.size * party.strength }
  }
  claim adds_up(@chamber, @totals, @old_table)

// The table has an entry for each committee and party.
pub spec fn has_shape(chamber: Chamber, table: Table) -> Bool {
  table.size == chamber.committees.size and every row in table { row.size == chamber.parties.size }
}

// Every committee is filled exactly, and every party receives exactly its total.
pub spec fn adds_up(chamber: Chamber, totals: [Int], table: Table) -> Bool {
  has_shape(chamber, table)
    and totals.size == chamber.parties.size
    and (every c, committee in chamber.committees { table[c].sum() == committee.size })
    and (every p, total in totals { table.sum(row => row[p]) == total })
}

pub table WrongFigures | message: LogLine {
  shares               | "its shares aren't in proportion to the strengths"
  table                | "its table doesn't add up to the committees' sizes and the agreed totals"
}

// The shares, the totals and the old table are the old module's answer for this chamber's strengths
// and sizes.
pub spec fn is_from_old_module(terms: Terms) -> Bool {
  any OldModule.calculate(strengths, sizes) returned figures {
    strengths == terms.chamber.parties.map(party => Int(party.strength))
      and sizes == terms.chamber.committees.map(committee => Int(committee.size))
      and has_shares(terms, figures.shares)
      and terms.totals == figures.totals
      and terms.old_table == figures.table
  }
}

pub fn Terms.ask_old_module(take chamber: Chamber) -> Terms {
  claim if succeeds {
    identical(result.chamber, old chamber) and is_from_old_module(result)
  }

  strengths = chamber.parties.map(party => Int(party.strength))
  sizes = chamber.committees.map(committee => Int(committee.size))
  figures = OldModule.calculate(strengths, sizes)
  Terms.check(chamber, figures)
}

pub fn Terms.check(take chamber: Chamber, take figures: Figures) -> Terms {
  claim if succeeds {
    identical(result.chamber, old chamber)
      and has_shares(result, old figures.shares)
      and result.totals == old figures.totals
      and result.old_table == old figures.table
  }

  if figures.shares.size != chamber.committees.size { fail WrongFigures.shares }

  var shares: Table = []
  for c, committee in chamber.committees {
    row = chamber.parties.map(party => committee.size * party.strength)
    if not are_equal(figures.shares[c], row, chamber.total_strength) { fail WrongFigures.shares }
    shares.push(row)
  }

  if not is_complete(chamber, figures.totals, figures.table) { fail WrongFigures.table }
  Terms { chamber, shares, totals: figures.totals, old_table: figures.table }
}

// Each of the terms' shares equals the fraction at the same entry.
spec fn has_shares(terms: Terms, fractions: [List<Fraction>]) -> Bool {
  fractions.size == terms.shares.size and every c, row in terms.shares {
    fractions[c].size == row.size and every p, share in row {
      is_ratio(fractions[c][p], share, terms.chamber.total_strength)
    }
  }
}

spec fn is_ratio(fraction: Fraction, numerator: Int, denominator: Int) -> Bool {
  fraction.numerator * denominator == numerator * fraction.denominator
}

fn are_equal(fractions: [Fraction], numerators: [Int], denominator: Int) -> Bool {
  claim if result {
    fractions.size == numerators.size
      and every i, fraction in fractions { is_ratio(fraction, numerators[i], denominator) }
  }

  if fractions.size != numerators.size { return false }
  for i, fraction in fractions {
    if i128(fraction.numerator) * denominator != i128(numerators[i]) * fraction.denominator {
      return false
    }
  }

  true
}

// Checks that a table of places adds up, by committee and by party.
pub fn is_complete(chamber: Chamber, totals: [Int], table: Table) -> Bool {
  claim if result { adds_up(chamber, totals, table) }

  if table.size != chamber.committees.size or totals.size != chamber.parties.size { return false }
  for c, row in table {
    if row.size != totals.size or row.any(places => Places.of(places) is none) { return false }
    if row.sum() != chamber.committees[c].size { return false }
  }

  for p, total in totals {
    if table.sum(row => row[p]) != total { return false }
  }

  true
}

pub spec fn promises_nothing(chamber: Chamber) -> Bool {
  every row in chamber.promised {
    every places in row { places == 0 }
  }
}

// Nothing is promised in `unpromised`, and everything else is as in `terms`.
pub spec fn is_unpromised(unpromised: Terms, terms: Terms) -> Bool {
  chamber = unpromised.chamber
  promises_nothing(chamber)
    and unpromised.totals == terms.totals
    and unpromised.old_table == terms.old_table
    and chamber.parties == terms.chamber.parties
    and chamber.committees == terms.chamber.committees
    and chamber.government == terms.chamber.government
}

pub fn Terms.without_promises(self) -> Terms {
  claim is_unpromised(result, self)

  Terms { ..self, chamber: @chamber.without_promises() }
}

// Just these committees sit in `marked`, and everything else is as in `terms`.
pub spec fn is_marked_as(marked: Terms, terms: Terms, sitting: [Int]) -> Bool {
  chamber = marked.chamber
  marked.totals == terms.totals
    and marked.old_table == terms.old_table
    and chamber.parties == terms.chamber.parties
    and chamber.promised == terms.chamber.promised
    and chamber.government == terms.chamber.government
    and chamber.committees.size == terms.chamber.committees.size
    and every c, committee in chamber.committees {
      committee.name == terms.chamber.committees[c].name
        and committee.size == terms.chamber.committees[c].size
        and committee.appointed == terms.chamber.committees[c].appointed
        and committee.sitting == sitting.has(c)
    }
}

pub fn Terms.with_sitting(self, sitting: [Int]) -> Terms {
  claim is_marked_as(result, self, sitting)

  Terms { ..self, chamber: @chamber.with_sitting(sitting) }
}

pub fn Terms.party_count(self) -> Int { @totals.size }

// The places that a committee keeps if it's sitting: those in its record, or else its old ones.
pub fn Terms.sitting_places(self, committee: Int) -> [Int] {
  if @chamber.committees[committee].appointed is some(row) { row } else { @old_table[committee] }
}

pub fn Terms.rounded_down(self, committee: Int, party: Int) -> Int {
  @shares[committee][party].floor_div(@chamber.total_strength)
}

pub fn Terms.rounded_up(self, committee: Int, party: Int) -> Int {
  @shares[committee][party].ceil_div(@chamber.total_strength)
}

// How far this many places are from an entry's exact share, in the units of `shares`.
pub fn Terms.gap(self, committee: Int, party: Int, places: Int) -> Int {
  (places * @chamber.total_strength - @shares[committee][party]).abs()
}
