// What each part of the report has to say, as rows of cells before their columns are lined up.
import ./chamber { Chamber, Table }
import ./exchanges { Exchange, Move }
import ./majorities { verdict_of }
import ./rules { distance, error, governing }
import ./terms { Terms }

// Below the heading there's a row for each committee, then the exact totals and the agreed ones.
pub spec fn shows_shares(rows: [List<Text>], terms: Terms) -> Bool {
  chamber = terms.chamber
  count = chamber.committees.size
  places = chamber.committees.sum(committee => committee.size)
  rows.size == count + 3
    and shows_heading(rows[0], chamber, "Exact shares")
    and (every c, committee in chamber.committees {
      shows_shares_of(rows[c + 1], chamber, committee.size)
        and has_ends(rows[c + 1], chamber, committee.name, signed_decimal(committee.size))
    })
    and shows_shares_of(rows[count + 1], chamber, places)
    and has_ends(rows[count + 1], chamber, "Total", signed_decimal(terms.totals.sum()))
    and shows_totals(rows[count + 2], terms, "Agreed total")
}

// Below the heading there's a row for each committee, then the agreed totals and the distances.
pub spec fn shows_table(rows: [List<Text>], terms: Terms, title: Str, table: Table) -> Bool {
  rows.size == table.size + 3
    and shows_heading(rows[0], terms.chamber, title)
    and (every c, entries in table { shows_entries(rows[c + 1], terms.chamber, c, entries) })
    and shows_totals(rows[table.size + 1], terms, "Total")
    and shows_distances(rows[table.size + 2], terms, table)
}

// There's one cell, which names the sitting committees in the file's order.
pub spec fn shows_sitting(rows: [List<Text>], chamber: Chamber) -> Bool {
  sitting = chamber.committees.filter(committee => committee.sitting)
  names = sitting.map(committee => as_quoted(committee.name.bytes)).join(", ".bytes)
  rows.size == 1 and rows[0].size == 1 and rows[0][0].bytes == "Already sitting: ".bytes + names
}

// A name with a comma or a quote is put in quotes, and each quote inside it is doubled.
spec fn as_quoted(name: [u8]) -> [u8] {
  quote = "\"".bytes
  if name.has(',') or name.has('"') {
    quote + name.replace(quote, "\"\"".bytes) + quote
  } else {
    name
  }
}

// A row has a label, a cell for each party, and a last cell for all of them.
pub spec fn has_ends(row: [Text], chamber: Chamber, label: Str, all: [u8]) -> Bool {
  row.size == chamber.parties.size + 2 and row[0] == label and row[row.size - 1].bytes == all
}

pub spec fn shows_heading(row: [Text], chamber: Chamber, title: Str) -> Bool {
  has_ends(row, chamber, title, "All")
    and every p, party in chamber.parties { row[p + 1] == party.name }
}

// Each party's exact share of this many places.
pub spec fn shows_shares_of(row: [Text], chamber: Chamber, places: Int) -> Bool {
  row.size > chamber.parties.size and every p, party in chamber.parties {
    row[p + 1].bytes == as_places(chamber, places * party.strength)
  }
}

pub spec fn shows_totals(row: [Text], terms: Terms, label: Str) -> Bool {
  has_ends(row, terms.chamber, label, signed_decimal(terms.totals.sum()))
    and every p, total in terms.totals { row[p + 1].bytes == signed_decimal(total) }
}

pub spec fn shows_entries(row: [Text], chamber: Chamber, c: Int, entries: [Int]) -> Bool {
  chamber.committees.get(c) is some(committee)
    and has_ends(row, chamber, committee.name, signed_decimal(committee.size))
    and entries.size == chamber.parties.size
    and every p, places in entries { row[p + 1].bytes == as_entry(chamber, c, p, places) }
}

// An entry has a * if it isn't its share rounded up or down, and a ! if it breaks a promise.
pub spec fn as_entry(chamber: Chamber, c: Int, p: Int, places: Int) -> [u8] {
  star: Str = if error(chamber, c, p, places) < chamber.total_strength { "" } else { "*" }
  is_short = chamber.promised.get(c) is some(row) and places < (row.get(p) else 0)
  exclamation: Str = if is_short { "!" } else { "" }
  star.bytes + exclamation.bytes + signed_decimal(places)
}

// Each party's distance from its shares, and then the distance that the new table is chosen by.
pub spec fn shows_distances(row: [Text], terms: Terms, table: Table) -> Bool {
  chamber = terms.chamber
  has_ends(row, chamber, "Distance", as_places(chamber, distance(terms, table)))
    and every p in 0..chamber.parties.size {
      row[p + 1].bytes == as_places(chamber, party_distance(chamber, table, p, table.size))
    }
}

// A party's distance from its shares on the first `count` committees, times the total strength.
pub spec fn party_distance(chamber: Chamber, table: Table, p: Int, count: Int) -> Int {
  claim result >= 0

  if not 0 < count <= table.size { return 0 }
  party_distance(chamber, table, p, count - 1)
    + error(chamber, count - 1, p, table[count - 1].get(p) else 0)
}

// Writes amount / total strength to the nearest thousandth. A half is rounded up.
pub spec fn as_places(chamber: Chamber, amount: Int) -> [u8] {
  opaque
  whole = chamber.total_strength
  fixed_point_text((2000 * amount + whole).floor_div(2 * whole), 3)
}

// Below the heading there's a row for each move, in order, and nothing else.
pub spec fn shows_exchanges(rows: [List<Text>], chamber: Chamber, steps: [Exchange]) -> Bool {
  last = steps.last()
    else return rows.size == 1 and rows[0] == ["Exchange", "One place on", "Goes from", "To"]
  start = rows.size - last.moves.size
  start >= 0
    and shows_exchanges(rows[..start], chamber, steps[..steps.size - 1])
    and shows_moves(rows[start..], chamber, steps.size, last.moves)
}

// An exchange's number is beside its first move.
pub spec fn shows_moves(rows: [List<Text>], chamber: Chamber, number: Int, moves: [Move]) -> Bool {
  rows.size == moves.size and every at, move in moves {
    shows_move(rows[at], chamber, move)
      and rows[at][0].bytes == if at == 0 { signed_decimal(number) } else { [] }
  }
}

spec fn shows_move(row: [Text], chamber: Chamber, move: Move) -> Bool {
  row.size == 4
    and (chamber.committees.get(move.committee) is some(committee) and row[1] == committee.name)
    and (chamber.parties.get(move.from) is some(giver) and row[2] == giver.name)
    and (chamber.parties.get(move.to) is some(taker) and row[3] == taker.name)
}

// Below the heading there's a row for each committee, in order, and nothing else.
pub spec fn shows_government(rows: [List<Text>], terms: Terms, table: Table) -> Bool {
  rows.size == table.size + 1
    and rows[0] == ["Government", "Needed", "Old", "New", "Asked", "Majority"]
    and every c in 0..table.size { shows_majority(rows[c + 1], terms, table, c) }
}

pub spec fn shows_majority(row: [Text], terms: Terms, table: Table, c: Int) -> Bool {
  chamber = terms.chamber
  committee = chamber.committees.get(c) else return false
  old_row = terms.old_table.get(c) else return false
  new_row = table.get(c) else return false
  row.size == 6
    and row[0] == committee.name
    and row[1].bytes == signed_decimal((committee.size + 1).ceil_div(2))
    and row[2].bytes == signed_decimal(governing(chamber, old_row, old_row.size))
    and row[3].bytes == signed_decimal(governing(chamber, new_row, new_row.size))
    and row[4] == as_asked(chamber, c)
    and row[5] == verdict_of(terms, table, c).name
}

spec fn as_asked(chamber: Chamber, c: Int) -> Str {
  if chamber.government.required.has(c) { return "required" }
  if chamber.government.wanted.has(c) { "wanted" } else { "-" }
}
