// These tests run the real main on a simulated machine.
import system { FakeDisk, FakeEnv, FakeLog, FakeStdout }
import server/scenarios { CommandResult, run_command }
import ./old_module { OldModule }
import ./model { Case }
import ./report_model { expect_report }
import ./samples { Marks, Names, Source, draw, draw_sitting, file_of, terms_of }

// Runs a test's commands on a machine that has this text in the file in.json.
fn with_input(text: Str, scene: fn()) {
  scenarios.run(main, autostart: false, files: [("in.json", text)], scene)
}

// Each folder in cases/ has one kind of rule. To add a case, save a chamber there as NAME.json, and
// all that the command prints for it as NAME.exit0.txt, NAME.exit1.txt or NAME.exit2.txt.
const case_files: [(Str, Str)] = embed "cases/"

fn case_file(path: Str) -> Str? { case_files.first_where(file => file.0 == path)?.1 }

test "each saved case has its exit code, and prints just its text" with scenarios {
  path = each(case_files.map(file => file.0).filter(other => not other.ends_with(".json")))
  (name, some(code)) = path.trim_suffix(".txt").cut_text(".exit") else panic("{path} has no code")
  exit_code = code.to_int() else panic("{path} has no code")
  chamber = case_file("{name}.json") else panic("{path} has no chamber")
  text = case_file(path) else panic("{path} is listed")
  expected = if exit_code == 0 {
    CommandResult { stdout: text }
  } else {
    CommandResult { exit_code, stderr: text }
  }

  with_input(chamber, () => { expect run_command("in.json") == expected })
}

test "each saved chamber has one text" {
  name = each(case_files.filter_map(file => file.0.strip_suffix(".json")))
  expect case_files.count(file => file.0.starts_with("{name}.exit")) == 1
}

test "a file that can't be used is refused with 2" with scenarios {
  with_input(`{"parties": [{"name": "Red", "strength": -1}], "committees": []}`, () => {
    expect run_command("in.json") == CommandResult {
      exit_code: 2,
      stderr: "fair-shares: in.json: \"parties[0].strength\": must be 0 to 1000000000000\n",
    }

    expect run_command("x")
      == CommandResult { exit_code: 2, stderr: "fair-shares: \"x\": no such file or folder\n" }
    expect run_command("").exit_code == 2
    expect run_command("--help").stdout.contains("usage")
  })
}

test "a mark that isn't true or false is refused with 2, and the field is named" with scenarios {
  mark = each(`"yes"`, `"true"`, "null", "0", "1", "[]", `{}`)
  reason = if mark == "null" { "is null" } else { "must be true or false" }
  with_input(file_of(Case([2, 1], [4, 5], sitting: [1])).replace("true", mark), () => {
    expect run_command("in.json") == CommandResult {
      exit_code: 2,
      stderr: "fair-shares: in.json: \"committees[1].sitting\": {reason}\n",
    }
  })
}

test "every kind of refusal leaves out direction marks, as the tables do" with scenarios {
  case = each(
    Case([3, 3, 2, 2, 2], [4, 6]),
    Case([2, 1], [4], [(0, 1, 3)]),
    Case([9, 1], [8], government: [1], required: [0]),
    Case([2, 1], [4, 4], [(0, 1, 2)], sitting: [0]),
  )
  with_input(file_of(case), () => {
    plain = run_command("in.json")
    names = Names { parties: ["A", "\u{200e}B"], committees: ["C\u{61c}1\u{200f}"] }
    scenarios.write_file("in.json", file_of(case, names))
    expect plain.exit_code == 1 and run_command("in.json") == plain
  })
}

fn run_case(case: Case) -> CommandResult {
  scenarios.write_file("in.json", file_of(case))
  run_command("in.json")
}

// Checks what a refusal blames, and that nothing later in the order of blame has a say in its
// words. The rest of those are checked in refusal.tests.
fn expect_refusal(case: Case, totals: [Int], run: CommandResult) {
  expect run.exit_code == 1 and run.stdout == ""

  blamed = run.stderr.strip_prefix("fair-shares: no new table: ") else panic("it's a refusal")
  unmarked = Case { ..case, sitting: [] }
  if unmarked.has_table(totals) {
    expect blamed.starts_with("the sitting committees")
  } else if not unmarked.fair_tables(totals).is_empty() {
    expect blamed.starts_with("the required majorities") and run_case(unmarked) == run
  } else {
    is_possible = not Case { ..unmarked, promises: [] }.fair_tables(totals).is_empty()
    expect blamed.starts_with(if is_possible { "the promised places" } else { "the agreed totals" })
    expect run_case(unmarked) == run and run_case(Case { ..unmarked, government: [] }) == run
  }
}

type Kind = plain | governed | sitting(Marks)

fn Kind.draw(self, seed: Int) -> (Case, Terms) {
  match self {
    :plain => draw(if seed < 12 { Source.unlucky } else { :ordinary }, seed)
    :governed => {
      case = model.governed_case(seed)
      (case, terms_of(case))
    }
    :sitting(marks) => draw_sitting(marks, seed)
  }
}

// Words that show whether the drawn chambers reach all that they should.
fn Kind.landmarks(self) -> List<Text> {
  match self {
    :plain => ["\n* ", "\n! ", "\n2  ", "No exchanges", "agreed totals", "promised places"]
    :governed => ["required  yes", "outranked", "impossible", "together:", "promised places"]
    :sitting(_) => [
      ", C",
      "Exchange ",
      "required  yes",
      "outranked",
      "impossible",
      "table: the promised places",
      "table: the required majorities",
      "table: the sitting committees",
    ]
  }
}

test "the exit code and every word of the report agree with the slow model" with scenarios {
  kind = each(Kind.plain, :governed, :sitting(:bare), :sitting(:recorded))
  var outputs = List<Text>()
  with_input("", () => {
    for seed in 0..500 {
      (case, agreed) = kind.draw(seed)
      run = run_case(case)
      if case.has_table(agreed.totals) {
        expect run.exit_code == 0 and run.stderr == ""
        expect_report(case, agreed.totals, agreed.old_table, run.stdout)
      } else {
        expect_refusal(case, agreed.totals, run)
      }

      if kind is not :sitting(_) or not case.sitting.is_empty() {
        outputs.push(run.stdout + run.stderr)
      }
    }
  })

  for words in kind.landmarks() { expect outputs.count(output => output.contains(words)) >= 5 }
}

// Stands in for a Python module that raises an exception, or else returns nothing useful.
type BrokenModule { raises: Bool }

BrokenModule is OldModule {
  fn calculate(self, _strengths: [Int], _sizes: [Int]) -> old_module.Figures
      fails glue.LibraryError {
    if @raises { fail glue.LibraryError { message: "division by zero" } }
    old_module.Figures { shares: [], totals: [], table: [] }
  }
}

test "a broken old module ends with 4, and no table"
    with OldModule = BrokenModule { raises: false },
      Env = FakeEnv.new(),
      Fs, Disk = FakeDisk.new(),
      Log = FakeLog.new(),
      Stdout, Console = FakeStdout.new() {
  Fs.files["in.json"] = copy file_of(Case([2, 1], [4])).bytes
  Env.arguments = ["in.json"]
  expect main() == 4
  OldModule.raises = true
  expect main() == 4
  expect Stdout.out == ""
  expect Log.lines == [
    "fair-shares: the old module is wrong: its shares aren't in proportion to the strengths",
    `fair-shares: the old module failed: "division by zero"`,
  ]
}
