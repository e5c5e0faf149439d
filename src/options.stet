// The command line. It's read by hand because std/cli accepts more than SPEC.md does, such as
// `--tries=2` and options after the operand.
import ./limits { DeadlineMs, Limits, Tries, Workers, parse_number }

pub data UsageError { reason: Text }

// `ledger_at` is FILE's place among the arguments, since only an argument itself can name a file.
pub data Options { limits: Limits = Limits {}, ledger_at: Int? = none }

table Option | flag: Str    | takes: Str {
  workers    | "--workers"  | "a number from 1 to 16"
  deadline   | "--deadline" | "a number from 1 to 3600000"
  tries      | "--tries"    | "a number from 1 to 9"
  ledger     | "--ledger"   | "a path"
}

// If this succeeds, the last argument is SCENARIO.
pub fn parse(arguments: [Text]) -> Options {
  var options = Options {}, seen = List<Option>(), rest = arguments
  while rest.first() is some(flag) and flag.starts_with("-") {
    option = Option.all.first_where(known => known.flag == flag)
      else fail UsageError { reason: "unknown option {flag}" }
    if seen.has(option) { fail UsageError { reason: "{flag} is given twice" } }
    seen.push(option)

    value = rest.get(1) else fail UsageError { reason: "{flag} needs a value" }
    if option is :ledger { options.ledger_at = arguments.size - rest.size + 1 }
    options.limits = with_option(options.limits, option, value)
      else fail UsageError { reason: "{flag} takes {option.takes}" }
    rest = rest[2..]
  }

  if rest.size != 1 {
    fail UsageError { reason: "expected one SCENARIO, after any options" }
  }

  options
}

fn with_option(limits: Limits, option: Option, value: Str) -> Limits? {
  number = parse_number(value)
  match option {
    :workers => Limits { ..limits, workers: try Workers.of(try number) }
    :deadline => Limits { ..limits, deadline_ms: try DeadlineMs.of(try number) }
    :tries => Limits { ..limits, tries: try Tries.of(try number) }
    :ledger => limits
  }
}
