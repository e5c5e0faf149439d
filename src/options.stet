// The command line. It's read by hand because std/cli accepts more than SPEC.md does, such as
// `--tries=2` and options after the operand.
import system { Setting }
import ./limits { DeadlineMs, Limits, Tries, Workers, parse_number }

pub data UsageError { reason: Text }

pub data CommandLine { options: Options, scenario_path: Setting }

pub data Options { limits: Limits = Limits {}, ledger_path: Setting? = none }

table Option | flag: Str    | takes: Str {
  workers    | "--workers"  | "a number from 1 to 16"
  deadline   | "--deadline" | "a number from 1 to 3600000"
  tries      | "--tries"    | "a number from 1 to 9"
  ledger     | "--ledger"   | "a path"
}

pub fn parse(arguments: [Setting]) -> CommandLine {
  var options = Options {}, seen = List<Option>(), rest = arguments
  while rest.first() is some(flag) and flag.starts_with("-") {
    option = Option.all.first_where(known => known.flag == flag)
      else fail UsageError { reason: "unknown option {flag}" }
    if seen.has(option) { fail UsageError { reason: "{flag} is given twice" } }
    seen.push(option)

    value = rest.get(1) else fail UsageError { reason: "{flag} needs a value" }
    options = with_option(options, option, value)
      else fail UsageError { reason: "{flag} takes {option.takes}" }
    rest = rest[2..]
  }

  [scenario_path] = rest else fail UsageError { reason: "expected one SCENARIO, after any options" }
  CommandLine { options, scenario_path }
}

// Returns none if the option doesn't take that value.
fn with_option(take options: Options, option: Option, value: Setting) -> Options? {
  match option {
    :workers => options.limits.workers = try Workers.of(try parse_number(value))
    :deadline => options.limits.deadline_ms = try DeadlineMs.of(try parse_number(value))
    :tries => options.limits.tries = try Tries.of(try parse_number(value))
    :ledger => options.ledger_path = value
  }

  options
}
