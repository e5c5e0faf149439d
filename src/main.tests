// These tests run the real main on a simulated machine, and end before a run begins. Those of whole
// runs are in end_to_end/.
import server/scenarios { CommandResult, run_command }

// Runs a test's commands on a machine whose file s.txt holds the scenario.
pub fn with_scenario(scenario: Str, scene: fn()) {
  scenarios.run(main, autostart: false, files: [("s.txt", scenario)], scene)
}

test "a bad option is a usage error" with scenarios {
  with_scenario("register ash 1\n", () => {
    expect run_command("--workers 0 s.txt")
      == CommandResult { exit_code: 2, stderr: "usage: --workers takes a number from 1 to 16\n" }
    expect run_command("'--a\nb' s.txt").stderr.lines().size == 1
  })
}

test "a scenario that can't be read is missing" with scenarios {
  path = each("none.txt", ".")
  with_scenario("", () => {
    expect run_command(path) == CommandResult { exit_code: 3, stderr: "missing: {path}\n" }
  })
}

test "a malformed scenario prints only its line number" with scenarios {
  with_scenario("register ash 1\nbatch soon ok ash:1:a1\n", () => {
    expect run_command("s.txt") == CommandResult { exit_code: 3, stderr: "malformed: line 2\n" }
  })
}
