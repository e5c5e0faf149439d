// intake [--workers W] [--deadline MS] [--tries T] [--ledger FILE] SCENARIO
//
// Takes in scans of burial registers, checks them, and publishes the registers that pass.
import io
import sockets { SignalQueue }
import system { unquoted_line }
import ./exit_codes
import ./history { Conflict }
import ./ledger { Problem }
import ./options { CommandLine, Options }
import ./outside { Outside }
import ./player { Lines, Player }
import ./report
import ./runner
import ./scenario { Scenario }
import ./start

// Every call to the outside is made by the runner, whose claims then cover them all.
claim never uses Outside except [runner.run]

fn main() -> u8 {
  CommandLine { options, scenario_path } = options.parse(Env.args()) catch e {
    return io.report(exit_codes.bad_usage, "usage: {unquoted_line(e.reason)}")
  }

  file = io.reader("{scenario_path}").read_all() catch _ {
    return io.report(exit_codes.bad_scenario, "missing: {unquoted_line(scenario_path)}")
  }

  // The signals stay caught while the report is printed, since a later stop is ignored.
  sockets.receive_signals([:int, :term], signals => play(file, options, signals))
}

fn play(file: [u8], options: Options, signals: SignalQueue) -> u8 {
  Scenario { registers, recounts, script } = scenario.parse(file) catch e {
    return io.report(exit_codes.bad_scenario, "malformed: line {e.line_number}")
  }

  var (intake, ledger) = start.begin(registers, recounts, options) catch e {
    return match e {
      Problem(problem) => report_ledger(exit_codes.bad_ledger, problem)
      Conflict(conflict) =>
        io.report(exit_codes.conflict, "conflict: {unquoted_line(conflict.name)}")
    }
  }

  ending = with Lines = script, Outside = Player {} {
    runner.run(intake, edit ledger, options.limits, signals)
  }

  if take ledger is some(open) { open.close() }

  io.with_stdout(add => report.write(ending.intake, add)) catch e {
    return io.report(exit_codes.lost_output, "the report is incomplete: {e}")
  }

  problem = ending.ledger_problem else return exit_codes.of_run(ending.intake)
  report_ledger(exit_codes.recording_failed, problem)
}

fn report_ledger(code: u8, problem: Problem) -> u8 {
  Problem { name, reason } = problem
  io.report(code, "ledger: {unquoted_line(name)}: {unquoted_line(reason.message())}")
}
