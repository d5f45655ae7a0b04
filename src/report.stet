// Lays out the tables for the whip's office to read.
import unicode
import ./chamber { Chamber, Table }
import ./exchanges { Exchange, lead_to }
import ./report_rules { shows_exchanges, shows_moves }
import ./terms { Terms }

type Thousandths = Decimal(3)

const no_exchanges = "No exchanges: the tables are the same.\n"

pub fn comparison(terms: Terms, new_table: Table) -> Text {
  // Each table is under its own title, and the exchanges are those from the old one to the new.
  claim any exchanges.between(_, _) returned steps {
    lead_to(terms.old_table, steps, new_table)
      and steps.is_empty() == (terms.old_table == new_table)
      and result
        == shares_section(terms)
          + "\n"
          + table_section(terms, "Old table", terms.old_table)
          + "\n"
          + table_section(terms, "New table", new_table)
          + "\n"
          + exchanges_section(terms, steps)
  }

  sections = [
    shares_section(terms),
    table_section(terms, "Old table", terms.old_table),
    table_section(terms, "New table", new_table),
    exchanges_section(terms, exchanges.between(terms.old_table, new_table)),
  ]
  sections.join("\n")
}

fn shares_section(terms: Terms) -> Text {
  var rows: List<List<Text>> = [heading(terms, "Exact shares")]
  for c, committee in terms.chamber.committees {
    cells = terms.shares[c].map(share => in_places(terms, share))
    rows.push(line(committee.name, cells, "{committee.size}"))
  }

  sums = column_sums(terms, terms.shares)
  rows.push(line("Total", sums.map(sum => in_places(terms, sum)), "{terms.totals.sum()}"))
  rows.push(counts_line("Agreed total", terms.totals))
  aligned(rows)
}

fn table_section(terms: Terms, title: Str, table: Table) -> Text {
  var rows: List<List<Text>> = [heading(terms, title)], used_marks = Set<Mark>()
  for c, committee in terms.chamber.committees {
    var cells = List<Text>()
    for p, places in table[c] {
      marks = Mark.all.filter(mark => mark.applies(terms, c, p, places))
      used_marks.extend(marks)
      cells.push("{marks.map(mark => mark.sign).join("")}{places}")
    }

    rows.push(line(committee.name, cells, "{table[c].sum()}"))
  }

  rows.push(counts_line("Total", column_sums(terms, table)))
  rows.push(distance_line(terms, table))

  var text = aligned(rows)
  for mark in Mark.all {
    if used_marks.has(mark) { text.add("{mark.sign} {mark.meaning}\n") }
  }

  text
}

fn exchanges_section(terms: Terms, steps: [Exchange]) -> Text {
  claim if steps.is_empty() {
    result == no_exchanges
  } else {
    any unicode.format_table(rows, _) returned text {
      result == text and shows_exchanges(rows, terms.chamber, steps)
    }
  }

  if steps.is_empty() { return no_exchanges }

  var rows: List<List<Text>> = [["Exchange", "One place on", "Goes from", "To"]]
  for at, exchange in steps {
    invariant shows_exchanges(rows, terms.chamber, steps[..at])

    rows.append(move_lines(terms.chamber, at + 1, exchange))
  }

  unicode.format_table(rows, [])
}

fn move_lines(chamber: Chamber, number: Int, exchange: Exchange) -> List<List<Text>> {
  claim shows_moves(result, chamber, number, exchange.moves)

  var rows = List<List<Text>>()
  for position, move in exchange.moves {
    label = if position == 0 { "{number}" } else { "" }
    committee = chamber.committees[move.committee]
    rows.push([
      label,
      committee.name,
      chamber.parties[move.from].name,
      chamber.parties[move.to].name,
    ])
  }

  rows
}

table Mark       | sign: Str | meaning: Str {
  not_rounded    | "*"       | "isn't the exact share rounded up or down"
  broken_promise | "!"       | "is fewer places than were promised"
}

fn Mark.applies(self, terms: Terms, c: Int, p: Int, places: Int) -> Bool {
  match self {
    :not_rounded => places < terms.rounded_down(c, p) or places > terms.rounded_up(c, p)
    :broken_promise => places < terms.chamber.promised[c][p]
  }
}

// Each party's distance from its exact shares, and then the whole table's.
fn distance_line(terms: Terms, table: Table) -> List<Text> {
  var distances = List.filled(terms.totals.size, 0)
  for c, row in table {
    for p, places in row { distances[p] += terms.gap(c, p, places) }
  }

  cells = distances.map(distance => in_places(terms, distance))
  line("Distance", cells, in_places(terms, distances.sum()))
}

fn column_sums(terms: Terms, table: Table) -> List<Int> {
  List.filled_by(terms.totals.size, p => table.sum(row => row[p]))
}

// Writes an amount that's in the units of `terms.shares` as a number of places.
fn in_places(terms: Terms, amount: Int) -> Text {
  places = Thousandths.from_ratio(amount, terms.chamber.total_strength, :half_up)
    else panic("no amount is more than twice the number of places")
  places.text()
}

fn heading(terms: Terms, title: Str) -> List<Text> {
  line(title, terms.chamber.parties.map(party => party.name), "All")
}

fn counts_line(label: Str, counts: [Int]) -> List<Text> {
  line(label, counts.map(count => "{count}"), "{counts.sum()}")
}

fn line(label: Str, cells: [Text], all: Str) -> List<Text> {
  var row: List<Text> = [label]
  row.extend(cells)
  row.push(all)
  row
}

fn aligned(rows: [List<Text>]) -> Text {
  var alignments = List.filled(rows[0].size, unicode.Align.right)
  alignments[0] = :left
  unicode.format_table(rows, alignments)
}
