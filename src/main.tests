// These tests run the real main on a simulated machine.
import system { FakeDisk, FakeEnv, FakeLog, FakeStdout }
import server/scenarios { CommandResult, run_command }
import ./old_module { OldModule }
import ./model { Case }
import ./samples { Marks, Names, Source, draw, draw_sitting, file_of, party_name, terms_of }

// Runs a test's commands on a machine that has this text in the file in.json.
fn with_input(text: Str, scene: fn()) {
  scenarios.run(main, autostart: false, files: [("in.json", text)], scene)
}

// Each folder in cases/ has one kind of rule. To add a case, save a chamber there as NAME.json, and
// all that the command prints for it as NAME.exit0.txt, NAME.exit1.txt or NAME.exit2.txt.
const case_files: [(Str, Str)] = embed "cases/"

fn case_file(path: Str) -> Str? { case_files.first_where(file => file.0 == path)?.1 }

test "each saved case has its exit code, and prints just its text" with scenarios {
  path = each(case_files.map(file => file.0).filter(other => not other.ends_with(".json")))
  (name, some(code)) = path.trim_suffix(".txt").cut_text(".exit") else panic("{path} has no code")
  exit_code = code.to_int() else panic("{path} has no code")
  chamber = case_file("{name}.json") else panic("{path} has no chamber")
  text = case_file(path) else panic("{path} is listed")
  with_input(chamber, () => {
    expect run_command("in.json")
      == if exit_code == 0 {
        CommandResult { stdout: text }
      } else {
        CommandResult { exit_code, stderr: text }
      }
  })
}

test "each saved chamber has one text" {
  name = each(case_files.filter_map(file => file.0.strip_suffix(".json")))
  expect case_files.count(file => file.0.starts_with("{name}.exit")) == 1
}

test "a file that can't be used is refused with 2" with scenarios {
  with_input(`{"parties": [{"name": "Red", "strength": -1}], "committees": []}`, () => {
    expect run_command("in.json") == CommandResult {
      exit_code: 2,
      stderr: "fair-shares: in.json: \"parties[0].strength\": must be 0 to 1000000000000\n",
    }

    expect run_command("x")
      == CommandResult { exit_code: 2, stderr: "fair-shares: \"x\": no such file or folder\n" }
    expect run_command("").exit_code == 2
    expect run_command("--help").stdout.contains("usage")
  })
}

test "a mark that isn't true or false is refused with 2, and the field is named" with scenarios {
  mark = each(`"yes"`, `"true"`, "null", "0", "1", "[]", `{}`)
  reason = if mark == "null" { "is null" } else { "must be true or false" }
  with_input(file_of(Case([2, 1], [4, 5], sitting: [1])).replace("true", mark), () => {
    expect run_command("in.json") == CommandResult {
      exit_code: 2,
      stderr: "fair-shares: in.json: \"committees[1].sitting\": {reason}\n",
    }
  })
}

// The words on each line of each section.
fn words_in(output: Str) -> List<List<List<Text>>> {
  output.split_text("\n\n").map(section => {
    section.lines().map(line => line.words().map(word => "{word}"))
  })
}

fn as_places(case: Case, amount: Int) -> Text {
  thousandths = (10_000 * amount / case.strengths.sum() + 5) / 10
  "{thousandths / 1000}.{(thousandths % 1000).zero_pad(3)}"
}

fn parties_heading(case: Case) -> Text {
  List.filled_by(case.strengths.size, p => party_name(p)).join(" ") + " All"
}

fn spaced(numbers: [Int]) -> Text { numbers.map(n => "{n} ").join("") + "{numbers.sum()}" }

fn expected_shares(case: Case, totals: [Int]) -> Text {
  var text = "Exact shares {parties_heading(case)}\n"
  for c, size in case.sizes + [case.sizes.sum()] {
    label = if c < case.sizes.size { "C{c + 1}" } else { "Total" }
    shares = case.strengths.map(strength => as_places(case, size * strength))
    text.add("{label} {shares.join(" ")} {size}\n")
  }

  text + "Agreed total {spaced(totals)}\n"
}

fn expected_table(case: Case, title: Str, table: Table) -> Text {
  var text = "{title} {parties_heading(case)}\n", distances = List.filled(case.strengths.size, 0)
  for c, row in table {
    text.add("C{c + 1} ")
    for p, places in row {
      (down, up) = case.roundings(c, p)
      if not down <= places <= up { text.add("*") }
      if places < case.promised(c, p) { text.add("!") }
      text.add("{places} ")
      distances[p] += case.error(c, p, places)
    }

    text.add("{row.sum()}\n")
  }

  text.add("Total {spaced(List.filled_by(distances.size, p => table.sum(row => row[p])))}\n")
  cells = (distances + [distances.sum()]).map(amount => as_places(case, amount))
  text.add("Distance {cells.join(" ")}\n")
  if text.contains("*") { text.add("* isn't the exact share rounded up or down\n") }
  if text.contains("!") { text.add("! is fewer places than were promised\n") }
  text
}

// Makes the printed exchanges one at a time, as the office would, and returns the table that's
// left.
fn after_exchanges(old_table: Table, totals: [Int], lines: [List<Text>]) -> Table {
  var table = copy old_table, count = 0
  if lines[0].join(" ") == "No exchanges: the tables are the same." { return table }

  expect lines[0].join(" ") == "Exchange One place on Goes from To" and lines.size > 1
  for line in lines[1..] {
    if line.size == 4 {
      count += 1
      expect line[0] == "{count}"
      expect List.filled_by(totals.size, p => table.sum(row => row[p])) == totals
    }

    [committee, giver, taker] = line.last_items(3) else panic("a move has three words")
    edit row = table[(committee[1..].to_int() else panic("committees are numbered")) - 1]
    expect row[giver[0] - 'A'] > 0
    row[giver[0] - 'A'] -= 1
    row[taker[0] - 'A'] += 1
  }

  table
}

test "the exit code and every printed word agree with the slow model" with scenarios {
  var outputs = List<Text>()
  with_input(
    "",
    () => for seed in 0..500 {
      (case, agreed) = draw(if seed < 12 { Source.unlucky } else { :ordinary }, seed)
      scenarios.write_file("in.json", file_of(case))
      CommandResult { exit_code, stdout, stderr } = run_command("in.json")
      outputs.push(stdout + stderr)

      fair = case.fair_tables(agreed.totals)
      if fair.is_empty() {
        expect exit_code == 1 and stdout == "" and stderr.starts_with("fair-shares: no new table: ")
        continue
      }

      printed = words_in(stdout)
      expect exit_code == 0 and stderr == "" and printed.size == 4
      table = after_exchanges(agreed.old_table, agreed.totals, printed[3])
      case.expect_best(table, fair, agreed.old_table)

      expected = [
        expected_shares(case, agreed.totals),
        expected_table(case, "Old table", agreed.old_table),
        expected_table(case, "New table", table),
      ]
      expect printed[..3] == words_in(expected.join("\n"))
    },
  )

  for words in ["\n* ", "\n! ", "\n2  ", "No exchanges", "agreed totals", "promised places"] {
    expect outputs.count(output => output.contains(words)) >= 5
  }
}

fn expected_government(case: Case, fair: [Table], old_table: Table, table: Table) -> Text {
  var text = "Government Needed Old New Asked Majority\n"
  for c in 0..case.sizes.size {
    text.add("C{c + 1} {case.needed(c)} ")
    for held in [old_table[c], table[c]] { text.add("{case.government.sum(p => held[p])} ") }
    text.add(match (case.required.has(c), case.wanted.has(c), case.has_majority(table, c)) {
      (true, _, _) => "required yes\n"
      (_, true, true) => "wanted yes\n"
      (_, true, false) if case.having(fair, [c]).is_empty() => "wanted impossible\n"
      (_, true, false) => "wanted outranked\n"
      (_, _, true) => "- yes\n"
      else => "- no\n"
    })
  }

  least = fair.map(other => case.score(other, old_table).0).min() else panic("there's a table")
  added = as_places(case, case.score(table, old_table).0 - least)
  text + "The majorities add {added} to the distance.\n"
}

test "with a government, the exit code and the report agree with the slow model" with scenarios {
  var outputs = List<Text>()
  with_input(
    "",
    () => for seed in 0..500 {
      case = model.governed_case(seed)
      agreed = terms_of(case)
      scenarios.write_file("in.json", file_of(case))
      CommandResult { exit_code, stdout, stderr } = run_command("in.json")
      outputs.push(stdout + stderr)

      fair = case.fair_tables(agreed.totals)
      finalists = case.finalists(fair)
      if fair.is_empty() {
        scenarios.write_file("in.json", file_of(Case { ..case, government: [] }))
        expect run_command("in.json") == CommandResult { exit_code, stdout, stderr }
      }

      if finalists.is_empty() {
        expect exit_code == 1 and stdout == ""
        expect stderr.contains("the required majorities") == not fair.is_empty()
        continue
      }

      printed = words_in(stdout)
      expect exit_code == 0 and stderr == "" and printed.size == 5
      table = after_exchanges(agreed.old_table, agreed.totals, printed[3])
      case.expect_best(table, finalists, agreed.old_table)
      expect [printed[2]] == words_in(expected_table(case, "New table", table))
      expect [printed[4]] == words_in(expected_government(case, fair, agreed.old_table, table))
    },
  )

  for words in ["required  yes", "outranked", "impossible", "together:", "promised places"] {
    expect outputs.count(output => output.contains(words)) >= 5
  }
}

test "with sitting committees, the exit code and the report agree with the slow model"
    with scenarios {
  marks = each(Marks.all)
  var outputs = List<Text>()
  with_input(
    "",
    () => for seed in 0..500 {
      (case, agreed) = draw_sitting(marks, seed)
      scenarios.write_file("in.json", file_of(case))
      CommandResult { exit_code, stdout, stderr } = run_command("in.json")
      if not case.sitting.is_empty() { outputs.push(stdout + stderr) }

      fair = case.fair_tables(agreed.totals)
      finalists = case.finalists(fair)
      if finalists.is_empty() {
        expect exit_code == 1 and stdout == ""
        unmarked = Case { ..case, sitting: [] }
        if unmarked.finalists(unmarked.fair_tables(agreed.totals)).is_empty() {
          scenarios.write_file("in.json", file_of(unmarked))
          expect run_command("in.json") == CommandResult { exit_code, stdout, stderr }
        } else {
          expect stderr.starts_with("fair-shares: no new table: the sitting committees can't")
        }

        continue
      }

      printed = words_in(stdout)
      expect exit_code == 0 and stderr == ""
      table = after_exchanges(agreed.old_table, agreed.totals, printed[3])
      case.expect_best(table, finalists, agreed.old_table)

      names = case.sitting.map(c => "C{c + 1}")
      for c in case.sitting {
        is_touched = printed[3].any(line => line.has("C{c + 1}"))
        expect is_touched == (case.kept(c) != agreed.old_table[c])
      }

      sitting = if names.is_empty() { "" } else { "Already sitting: {names.join(", ")}\n" }
      var expected = [
        expected_shares(case, agreed.totals),
        expected_table(case, "Old table", agreed.old_table),
        expected_table(case, "New table", table) + sitting,
      ].join("\n")
      if not case.government.is_empty() {
        expected.add("\n" + expected_government(case, fair, agreed.old_table, table))
      }

      expect printed[..3] + printed[4..] == words_in(expected)
    },
  )

  for words in [", C", "Exchange ", "required  yes", "outranked", "impossible"] {
    expect outputs.count(output => output.contains(words)) >= 5
  }

  for blamed in ["promised places", "required majorities", "sitting committees"] {
    expect outputs.count(output => output.contains("no new table: the {blamed}")) >= 5
  }
}

test "every kind of refusal leaves out direction marks, as the tables do" with scenarios {
  case = each(
    Case([3, 3, 2, 2, 2], [4, 6]),
    Case([2, 1], [4], [(0, 1, 3)]),
    Case([9, 1], [8], government: [1], required: [0]),
    Case([2, 1], [4, 4], [(0, 1, 2)], sitting: [0]),
  )
  with_input(file_of(case), () => {
    plain = run_command("in.json")
    names = Names { parties: ["A", "\u{200e}B"], committees: ["C\u{61c}1\u{200f}"] }
    scenarios.write_file("in.json", file_of(case, names))
    expect plain.exit_code == 1 and run_command("in.json") == plain
  })
}

// Stands in for a Python module that raises an exception, or else returns nothing useful.
type BrokenModule { raises: Bool }

BrokenModule is OldModule {
  fn calculate(self, _strengths: [Int], _sizes: [Int]) -> old_module.Figures
      fails glue.LibraryError {
    if @raises { fail glue.LibraryError { message: "division by zero" } }
    old_module.Figures { shares: [], totals: [], table: [] }
  }
}

test "a broken old module ends with 4, and no table"
    with OldModule = BrokenModule { raises: false },
      Env = FakeEnv.new(),
      Fs, Disk = FakeDisk.new(),
      Log = FakeLog.new(),
      Stdout, Console = FakeStdout.new() {
  Fs.files["in.json"] = copy file_of(Case([2, 1], [4])).bytes
  Env.arguments = ["in.json"]
  expect main() == 4
  OldModule.raises = true
  expect main() == 4
  expect Stdout.out == ""
  expect Log.lines == [
    "fair-shares: the old module is wrong: its shares aren't in proportion to the strengths",
    `fair-shares: the old module failed: "division by zero"`,
  ]
}
