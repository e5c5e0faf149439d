// intake [--workers W] [--deadline MS] [--tries T] SCENARIO
//
// Takes in scans of burial registers, checks them, and publishes the registers that pass.
import io
import sockets { SignalQueue }
import system { unquoted_line }
import ./limits { Limits }
import ./options
import ./outside { Outside }
import ./player { Lines, Player }
import ./report
import ./runner
import ./scenario { Scenario }

const bad_usage: u8 = 2
const bad_scenario: u8 = 3
const lost_output: u8 = 101

// Every call to the outside is made by the runner, whose claims then cover them all.
claim never uses Outside except [runner.run]

fn main() -> u8 {
  arguments = Env.args()
  limits = options.parse(arguments.map(argument => "{argument}")) catch e {
    return io.report(bad_usage, "usage: {unquoted_line(e.reason)}")
  }

  path = arguments[arguments.size - 1]
  file = io.reader("{path}").read_all() catch _ {
    return io.report(bad_scenario, "missing: {unquoted_line(path)}")
  }

  // The signals stay caught while the report is printed, since a later stop is ignored.
  sockets.receive_signals([:int, :term], signals => play(file, limits, signals))
}

fn play(file: [u8], limits: Limits, signals: SignalQueue) -> u8 {
  Scenario { registers, script } = scenario.parse(file) catch e {
    return io.report(bad_scenario, "malformed: line {e.line_number}")
  }

  intake = with Lines = script, Outside = Player {} { runner.run(registers, limits, signals) }

  io.with_stdout(add => report.write(intake, add)) catch e {
    return io.report(lost_output, "the report is incomplete: {e}")
  }

  report.exit_code(intake)
}
