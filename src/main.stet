// intake [--workers W] [--deadline MS] [--tries T] SCENARIO
//
// Takes in scans of burial registers, checks them, and publishes the registers that pass.
import io
import system { unquoted_line }
import ./options
import ./scenario

const bad_usage: u8 = 2
const bad_scenario: u8 = 3

fn main() -> u8 {
  arguments = Env.args()
  _ = options.parse(arguments.map(argument => "{argument}")) catch e {
    return io.report(bad_usage, "usage: {unquoted_line(e.reason)}")
  }

  path = arguments[arguments.size - 1]
  file = io.reader("{path}").read_all() catch _ {
    return io.report(bad_scenario, "missing: {unquoted_line(path)}")
  }

  _ = scenario.parse(file) catch e {
    return io.report(bad_scenario, "malformed: line {e.line_number}")
  }

  0
}
