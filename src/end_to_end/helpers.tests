// What the tests of runs on a ledger share. That ledger is the file my.ledger.
import server/scenarios {
  CommandResult, HostProcess, read_file_bytes, run_command, start_command, write_file,
}

pub const one_page = "register ash 1\nbatch 0 ok ash:1:a1\n"

pub const three_registers = """
  register ash 1
  register bay 1
  register cob 1

  """

pub fn three_scans(number: Int) -> Text {
  "{three_registers}batch 0 ok ash:1:a{number} bay:1:b{number} cob:1:c{number}\n"
}

pub fn run_next(options: Str, scenario: Str) -> CommandResult {
  write_file("s.txt", scenario)
  run_command("--ledger my.ledger {options} s.txt")
}

pub fn start_next(options: Str, scenario: Str) -> HostProcess {
  write_file("started.txt", scenario)
  start_command("--ledger my.ledger {options} started.txt")
}

pub fn expect_next_report(options: Str, scenario: Str, exit_code: Int, report: Str) {
  expect run_next(options, scenario) == CommandResult { exit_code, stdout: "{report}\n" }
}

pub fn expect_refusal(scenario: Str, message: Str) {
  before = read_file_bytes("my.ledger")
  expect run_next("", scenario) == CommandResult { exit_code: 3, stderr: "{message}\n" }
  expect read_file_bytes("my.ledger") == before
}

// The registers that got a publish call, with their statuses.
pub fn publishes_in(report: Str) -> List<Str> {
  report.lines().filter(line => line.cut(' ').1 is some("published" | "failed" | "unknown"))
}
