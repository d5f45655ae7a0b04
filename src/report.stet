// Lays out the tables for the whip's office to read.
import unicode
import ./chamber { Chamber, Table }
import ./display { as_list_item, printable }
import ./exchanges { Exchange, is_needed, lead_to }
import ./majorities
import ./report_rules {
  as_entry, as_places, has_ends, party_distance, shows_distances, shows_entries, shows_exchanges,
  shows_government, shows_heading, shows_majority, shows_moves, shows_shares, shows_shares_of,
  shows_sitting, shows_table, shows_totals,
}
import ./rules { distance, error, government_places, row_distance, smallest_majority }
import ./terms { Terms, adds_up, has_shape }

type Thousandths = Decimal(3)

const no_exchanges = "No exchanges: the tables are the same.\n"

// `closest` is the table that would be chosen if there were no government.
pub fn comparison(terms: Terms, new_table: Table, closest: Table) -> Text {
  proved require adds_up(terms.chamber, terms.totals, new_table), has_shape(terms.chamber, closest)

  // Each table is under its own title, and the exchanges are those from the old one to the new.
  claim any exchanges.between(_, _) returned steps {
    lead_to(terms.old_table, steps, new_table)
      and (every step in steps { is_needed(terms.old_table, step.moves, new_table) })
      and steps.is_empty() == (terms.old_table == new_table)
      and result
        == shares_section(terms)
          + "\n"
          + table_section(terms, "Old table", terms.old_table)
          + "\n"
          + table_section(terms, "New table", new_table)
          + sitting_line(terms.chamber)
          + "\n"
          + exchanges_section(terms, steps)
          + government_section(terms, new_table, closest)
  }

  sections = [
    shares_section(terms),
    table_section(terms, "Old table", terms.old_table),
    table_section(terms, "New table", new_table) + sitting_line(terms.chamber),
    exchanges_section(terms, exchanges.between(terms.old_table, new_table)),
  ]
  sections.join("\n") + government_section(terms, new_table, closest)
}

// A fair table has no faults to explain, so this comes straight under its distances.
fn sitting_line(chamber: Chamber) -> Text {
  claim if chamber.committees.any(committee => committee.sitting) {
    any unicode.format_table(rows, _) returned text {
      result == text and shows_sitting(rows, chamber)
    }
  } else {
    result == ""
  }

  sitting = chamber.committees.filter(committee => committee.sitting)
  names = sitting.map(committee => as_list_item(committee.name))
  if names.is_empty() { return "" }
  printable(["Already sitting: " + names.join(", ")])
}

// If there's a government, the report ends with a blank line and its section.
fn government_section(terms: Terms, new_table: Table, closest: Table) -> Text {
  proved require has_shape(terms.chamber, new_table), has_shape(terms.chamber, closest)
  claim if terms.chamber.government.parties.is_empty() {
    result == ""
  } else {
    any unicode.format_table(rows, _) returned text {
      shows_government(rows, terms, new_table)
        and result == "\n" + text + cost_line(terms, new_table, closest)
    }
  }

  if terms.chamber.government.parties.is_empty() { return "" }

  var rows: List<List<Text>> = [["Government", "Needed", "Old", "New", "Asked", "Majority"]]
  for c in 0..new_table.size { rows.push(majority_line(terms, new_table, closest, c)) }

  text = unicode.format_table(rows, [:left, :right, :right, :right])
  "\n" + text + cost_line(terms, new_table, closest)
}

fn majority_line(terms: Terms, new_table: Table, closest: Table, c: Int) -> List<Text> {
  claim shows_majority(result, terms, new_table, c)

  chamber = terms.chamber
  asked = if chamber.government.required.has(c) {
    "required"
  } else if chamber.government.wanted.has(c) {
    "wanted"
  } else {
    "-"
  }

  [
    chamber.committees[c].name,
    "{smallest_majority(chamber, c)}",
    "{government_places(chamber, terms.old_table[c])}",
    "{government_places(chamber, new_table[c])}",
    asked,
    majorities.verdict(terms, new_table, closest, c).name,
  ]
}

fn cost_line(terms: Terms, new_table: Table, closest: Table) -> Text {
  proved require has_shape(terms.chamber, new_table), has_shape(terms.chamber, closest)
  spec added = distance(terms, new_table) - distance(terms, closest)
  claim if added >= 0 {
    result.bytes
      == "The majorities add ".bytes + as_places(terms.chamber, added) + " to the distance.\n".bytes
  }

  amount = party_distances(terms, new_table).sum() - party_distances(terms, closest).sum()
  "The majorities add {in_places(terms, amount)} to the distance.\n"
}

fn shares_section(terms: Terms) -> Text {
  claim any unicode.format_table(rows, _) returned text {
    result == text and shows_shares(rows, terms)
  }

  var rows: List<List<Text>> = [heading(terms, "Exact shares")]
  for c, committee in terms.chamber.committees {
    invariant rows.size == c + 1 and shows_heading(rows[0], terms.chamber, "Exact shares")
    invariant every done, listed in terms.chamber.committees[..c] {
      shows_shares_of(rows[done + 1], terms.chamber, listed.size)
        and has_ends(rows[done + 1], terms.chamber, listed.name, signed_decimal(listed.size))
    }

    cells = terms.shares[c].map(share => in_places(terms, share))
    rows.push(line(committee.name, cells, "{committee.size}"))
  }

  rows.push(exact_totals_line(terms))
  rows.push(totals_line(terms, "Agreed total"))
  aligned(rows)
}

fn exact_totals_line(terms: Terms) -> List<Text> {
  claim has_ends(result, terms.chamber, "Total", signed_decimal(terms.totals.sum()))
  claim shows_shares_of(
    result,
    terms.chamber,
    terms.chamber.committees.sum(committee => committee.size),
  )

  places = terms.chamber.committees.sum(committee => Int(committee.size))
  cells = terms.chamber.parties.map(party => in_places(terms, places * party.strength))
  line("Total", cells, "{terms.totals.sum()}")
}

fn table_section(terms: Terms, title: Str, table: Table) -> Text {
  proved require adds_up(terms.chamber, terms.totals, table)
  claim any unicode.format_table(rows, _) returned text {
    result.starts_with(text) and shows_table(rows, terms, title, table)
  }

  var rows: List<List<Text>> = [heading(terms, title)], faults_shown = Set<Fault>()
  for c, entries in table {
    invariant rows.size == c + 1 and shows_heading(rows[0], terms.chamber, title)
    invariant every done in 0..c {
      shows_entries(rows[done + 1], terms.chamber, done, table[done])
    }

    rows.push(entries_line(terms, c, entries, edit faults_shown))
  }

  rows.push(totals_line(terms, "Total"))
  rows.push(distance_line(terms, table))

  var text = aligned(rows)
  for fault in Fault.all {
    if faults_shown.has(fault) { text.add("{fault.sign} {fault.meaning}\n") }
  }

  text
}

fn entries_line(terms: Terms, c: Int, entries: [Int], edit faults_shown: Set<Fault>) -> List<Text> {
  proved require 0 <= c < terms.chamber.committees.size, entries.size == terms.chamber.parties.size
  proved require entries.sum() == terms.chamber.committees[c].size
  claim shows_entries(result, terms.chamber, c, entries)

  var cells = List<Text>()
  for p, places in entries {
    invariant cells.size == p and every done in 0..p {
      cells[done].bytes == as_entry(terms.chamber, c, done, entries[done])
    }

    cells.push(entry(terms, c, p, places, edit faults_shown))
  }

  line(terms.chamber.committees[c].name, cells, "{entries.sum()}")
}

fn entry(terms: Terms, c: Int, p: Int, places: Int, edit faults_shown: Set<Fault>) -> Text {
  claim result.bytes == as_entry(terms.chamber, c, p, places)

  faults = Fault.all.filter(fault => fault.applies(terms, c, p, places))
  faults_shown.extend(faults)
  "{faults.map(fault => fault.sign).join("")}{places}"
}

fn exchanges_section(terms: Terms, steps: [Exchange]) -> Text {
  claim if steps.is_empty() {
    result == no_exchanges
  } else {
    any unicode.format_table(rows, _) returned text {
      result == text and shows_exchanges(rows, terms.chamber, steps)
    }
  }

  if steps.is_empty() { return no_exchanges }

  var rows: List<List<Text>> = [["Exchange", "One place on", "Goes from", "To"]]
  for at, exchange in steps {
    invariant shows_exchanges(rows, terms.chamber, steps[..at])

    rows.append(move_lines(terms.chamber, at + 1, exchange))
  }

  unicode.format_table(rows, [])
}

fn move_lines(chamber: Chamber, number: Int, exchange: Exchange) -> List<List<Text>> {
  claim shows_moves(result, chamber, number, exchange.moves)

  var rows = List<List<Text>>()
  for position, move in exchange.moves {
    label = if position == 0 { "{number}" } else { "" }
    committee = chamber.committees[move.committee]
    rows.push([
      label,
      committee.name,
      chamber.parties[move.from].name,
      chamber.parties[move.to].name,
    ])
  }

  rows
}

// What can be wrong with an entry of the old table.
table Fault      | sign: Str | meaning: Str {
  not_rounded    | "*"       | "isn't the exact share rounded up or down"
  broken_promise | "!"       | "is fewer places than were promised"
}

fn Fault.applies(self, terms: Terms, c: Int, p: Int, places: Int) -> Bool {
  match self {
    :not_rounded => places < terms.rounded_down(c, p) or places > terms.rounded_up(c, p)
    :broken_promise => places < terms.chamber.promised[c][p]
  }
}

// Each party's distance from its exact shares, and then the whole table's.
fn distance_line(terms: Terms, table: Table) -> List<Text> {
  proved require has_shape(terms.chamber, table)
  claim shows_distances(result, terms, table)

  distances = party_distances(terms, table)
  cells = distances.map(sum => in_places(terms, sum))
  line("Distance", cells, in_places(terms, distances.sum()))
}

fn party_distances(terms: Terms, table: Table) -> List<Int> {
  proved require has_shape(terms.chamber, table)
  claim result.size == terms.party_count(), result.sum() == distance(terms, table)
  claim every p, sum in result { sum == party_distance(terms.chamber, table, p, table.size) }

  var distances = List.filled(terms.party_count(), 0)
  for c, row in table {
    invariant distances.sum()
      == range_list(0, c).sum(done => row_distance(terms.chamber, done, table[done]))

    spec before = distances.sum()
    for p, places in row {
      invariant distances.sum()
        == before + range_list(0, p).sum(done => error(terms.chamber, c, done, row[done]))

      distances[p] += terms.gap(c, p, places)
    }
  }

  distances
}

// Writes an amount that's in the units of `terms.shares` as a number of places.
fn in_places(terms: Terms, amount: Int) -> Text {
  claim if amount >= 0 { result.bytes == as_places(terms.chamber, amount) }

  places = Thousandths.from_ratio(amount, terms.chamber.total_strength, :half_up)
    else panic("no amount is more than twice the number of places")
  places.text()
}

fn heading(terms: Terms, title: Str) -> List<Text> {
  claim shows_heading(result, terms.chamber, title)

  line(title, terms.chamber.parties.map(party => party.name), "All")
}

fn totals_line(terms: Terms, label: Str) -> List<Text> {
  claim shows_totals(result, terms, label)

  line(label, terms.totals.map(total => "{total}"), "{terms.totals.sum()}")
}

fn line(label: Str, cells: [Text], all: Str) -> List<Text> {
  var row: List<Text> = [label]
  row.extend(cells)
  row.push(all)
  row
}

fn aligned(rows: [List<Text>]) -> Text {
  var alignments = List.filled(rows[0].size, unicode.Align.right)
  alignments[0] = :left
  unicode.format_table(rows, alignments)
}
