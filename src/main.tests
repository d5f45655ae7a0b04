// These tests run the real main on a simulated machine.
import server/scenarios { CommandResult, run_command }
import ./samples { listing }

// Runs a test's commands on a machine that has this text in the file in.json.
fn with_input(text: Str, scene: fn()) {
  scenarios.run(main, autostart: false, files: [("in.json", text)], scene)
}

test "a file that can't be used is refused with 2" with scenarios {
  with_input(`{"parties": [{"name": "Red", "strength": -1}], "committees": []}`, () => {
    expect run_command("in.json") == CommandResult {
      exit_code: 2,
      stderr: "fair-shares: in.json: \"parties[0].strength\": must be 0 to 1000000000000\n",
    }

    expect run_command("x")
      == CommandResult { exit_code: 2, stderr: "fair-shares: \"x\": no such file or folder\n" }
    expect run_command("").exit_code == 2
    expect run_command("--help").stdout.contains("usage")
  })
}

test "the agreed totals come from Python" with scenarios {
  with_input(listing([2, 1], [3, 4]), () => {
    expect run_command("in.json") == CommandResult { stdout: "[5, 2]\n" }
  })
}
