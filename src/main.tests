// These tests run the real main on a simulated machine.
import system { FakeDisk, FakeEnv, FakeLog, FakeStdout }
import server/scenarios { CommandResult, run_command }
import ./old_module { OldModule }
import ./samples { listing }

// Runs a test's commands on a machine that has this text in the file in.json.
fn with_input(text: Str, scene: fn()) {
  scenarios.run(main, autostart: false, files: [("in.json", text)], scene)
}

test "a file that can't be used is refused with 2" with scenarios {
  with_input(`{"parties": [{"name": "Red", "strength": -1}], "committees": []}`, () => {
    expect run_command("in.json") == CommandResult {
      exit_code: 2,
      stderr: "fair-shares: in.json: \"parties[0].strength\": must be 0 to 1000000000000\n",
    }

    expect run_command("x")
      == CommandResult { exit_code: 2, stderr: "fair-shares: \"x\": no such file or folder\n" }
    expect run_command("").exit_code == 2
    expect run_command("--help").stdout.contains("usage")
  })
}

test "both tables are printed, with their distances and the exchanges" with scenarios {
  with_input(listing([2, 1], [4, 4], [(0, 1, 2)]), () => {
    expect run_command("in.json") == CommandResult {
      stdout: """
        Exact shares      A      B  All
        C1            2.667  1.333    4
        C2            2.667  1.333    4
        Total         5.333  2.667    8
        Agreed total      5      3    8

        Old table      A      B    All
        C1             3     !1      4
        C2             2      2      4
        Total          5      3      8
        Distance   1.000  1.000  2.000
        ! is fewer places than were promised

        New table      A      B    All
        C1             2      2      4
        C2             3      1      4
        Total          5      3      8
        Distance   1.000  1.000  2.000

        Exchange  One place on  Goes from  To
        1         C1            A          B
                  C2            B          A

        """,
    }
  })
}

test "impossible promises end with 1, and no table" with scenarios {
  with_input(listing([2, 1], [4, 4], [(0, 1, 2), (1, 1, 2)]), () => {
    expect run_command("in.json") == CommandResult {
      exit_code: 1,
      stderr: """
        fair-shares: no new table: the promised places can't all be kept
        B would hold at least 4 places, against 3 agreed.
        It follows from these promises:
          2 places for B on C1
          2 places for B on C2

        """,
    }
  })
}

test "impossible totals end with 1, and no table, and a promise isn't blamed" with scenarios {
  with_input(listing([3, 3, 2, 2, 2], [4, 6], [(0, 2, 1)]), () => {
    expect run_command("in.json") == CommandResult {
      exit_code: 1,
      stderr: """
        fair-shares: no new table: the agreed totals can't be met, even with no promises
        A and B together would hold at least 5 places, against 4 agreed.

        """,
    }
  })
}

// Stands in for a Python module that raises an exception, or else returns nothing useful.
type BrokenModule { raises: Bool }

BrokenModule is OldModule {
  fn calculate(self, _strengths: [Int], _sizes: [Int]) -> old_module.Figures
      fails glue.LibraryError {
    if @raises { fail glue.LibraryError { message: "division by zero" } }
    old_module.Figures { shares: [], totals: [], table: [] }
  }
}

test "a broken old module ends with 4, and no table"
    with OldModule = BrokenModule { raises: false },
      Env = FakeEnv.new(),
      Fs, Disk = FakeDisk.new(),
      Log = FakeLog.new(),
      Stdout, Console = FakeStdout.new() {
  Fs.files["in.json"] = copy listing([2, 1], [4]).bytes
  Env.arguments = ["in.json"]
  expect main() == 4
  OldModule.raises = true
  expect main() == 4
  expect Stdout.out == ""
  expect Log.lines == [
    "fair-shares: the old module is wrong: its shares aren't in proportion to the strengths",
    `fair-shares: the old module failed: "division by zero"`,
  ]
}
