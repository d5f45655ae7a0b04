// What the slow model expects of a report, word by word. It knows nothing of the columns.
import ./chamber { Table }
import ./model { Case }
import ./samples { party_name }

// Checks every word of the report on a chamber that has a table.
pub fn expect_report(case: Case, totals: [Int], old_table: Table, report: Str) {
  printed = words_in(report)
  fair = case.fair_tables(totals)

  // Several tables may be equally good, so the exchanges say which one to expect.
  table = after_exchanges(old_table, totals, printed[3])
  case.expect_best(table, case.finalists(fair), old_table)
  for c in case.sitting {
    is_touched = printed[3].any(line => line.has("C{c + 1}"))
    expect is_touched == (case.sitting_places(c) != old_table[c])
  }

  var sections: List<Text> = [
    expected_shares(case, totals),
    expected_table(case, "Old table", old_table),
    expected_table(case, "New table", table) + expected_sitting(case),
  ]
  if not case.government.is_empty() {
    sections.push(expected_government(case, fair, old_table, table))
  }

  expect printed[..3] + printed[4..] == words_in(sections.join("\n"))
}

// The words on each line of each section.
fn words_in(output: Str) -> List<List<List<Text>>> {
  output.split_text("\n\n").map(section => {
    section.lines().map(line => line.words().map(word => "{word}"))
  })
}

fn as_places(case: Case, amount: Int) -> Text {
  thousandths = (10_000 * amount / case.strengths.sum() + 5) / 10
  "{thousandths / 1000}.{(thousandths % 1000).zero_pad(3)}"
}

fn parties_heading(case: Case) -> Text {
  List.filled_by(case.strengths.size, p => party_name(p)).join(" ") + " All"
}

fn spaced(numbers: [Int]) -> Text { numbers.map(n => "{n} ").join("") + "{numbers.sum()}" }

fn expected_shares(case: Case, totals: [Int]) -> Text {
  var text = "Exact shares {parties_heading(case)}\n"
  for c, size in case.sizes + [case.sizes.sum()] {
    label = if c < case.sizes.size { "C{c + 1}" } else { "Total" }
    shares = case.strengths.map(strength => as_places(case, size * strength))
    text.add("{label} {shares.join(" ")} {size}\n")
  }

  text + "Agreed total {spaced(totals)}\n"
}

fn expected_table(case: Case, title: Str, table: Table) -> Text {
  var text = "{title} {parties_heading(case)}\n", distances = List.filled(case.strengths.size, 0)
  for c, row in table {
    text.add("C{c + 1} ")
    for p, places in row {
      (down, up) = case.roundings(c, p)
      if not down <= places <= up { text.add("*") }
      if places < case.promised(c, p) { text.add("!") }
      text.add("{places} ")
      distances[p] += case.error(c, p, places)
    }

    text.add("{row.sum()}\n")
  }

  text.add("Total {spaced(List.filled_by(distances.size, p => table.sum(row => row[p])))}\n")
  cells = (distances + [distances.sum()]).map(amount => as_places(case, amount))
  text.add("Distance {cells.join(" ")}\n")
  if text.contains("*") { text.add("* isn't the exact share rounded up or down\n") }
  if text.contains("!") { text.add("! is fewer places than were promised\n") }
  text
}

fn expected_sitting(case: Case) -> Text {
  names = case.sitting.map(c => "C{c + 1}")
  if names.is_empty() { "" } else { "Already sitting: {names.join(", ")}\n" }
}

fn expected_government(case: Case, fair: [Table], old_table: Table, table: Table) -> Text {
  var text = "Government Needed Old New Asked Majority\n"
  for c in 0..case.sizes.size {
    text.add("C{c + 1} {case.needed(c)} ")
    for held in [old_table[c], table[c]] { text.add("{case.government.sum(p => held[p])} ") }
    text.add(match (case.required.has(c), case.wanted.has(c), case.has_majority(table, c)) {
      (true, _, _) => "required yes\n"
      (_, true, true) => "wanted yes\n"
      (_, true, false) if case.having(fair, [c]).is_empty() => "wanted impossible\n"
      (_, true, false) => "wanted outranked\n"
      (_, _, true) => "- yes\n"
      else => "- no\n"
    })
  }

  least = fair.map(other => case.score(other, old_table).0).min() else panic("there's a table")
  added = as_places(case, case.score(table, old_table).0 - least)
  text + "The majorities add {added} to the distance.\n"
}

// Makes the printed exchanges one at a time, as the office would, and returns the result.
fn after_exchanges(old_table: Table, totals: [Int], lines: [List<Text>]) -> Table {
  var table = copy old_table, count = 0
  if lines[0].join(" ") == "No exchanges: the tables are the same." { return table }

  expect lines[0].join(" ") == "Exchange One place on Goes from To" and lines.size > 1
  for line in lines[1..] {
    if line.size == 4 {
      count += 1
      expect line[0] == "{count}"
      expect List.filled_by(totals.size, p => table.sum(row => row[p])) == totals
    }

    [committee, giver, taker] = line.last_items(3) else panic("a move has three words")
    edit row = table[(committee[1..].to_int() else panic("committees are numbered")) - 1]
    expect row[giver[0] - 'A'] > 0
    row[giver[0] - 'A'] -= 1
    row[taker[0] - 'A'] += 1
  }

  table
}
