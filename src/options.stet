// The command line. It's read by hand because std/cli accepts more than SPEC.md does, such as
// `--tries=2` and options after the operand.
import ./limits { DeadlineMs, Limits, Tries, Workers, parse_number }

pub data UsageError { reason: Text }

table Option | flag: Str    | range: Str {
  workers    | "--workers"  | "1 to 16"
  deadline   | "--deadline" | "1 to 3600000"
  tries      | "--tries"    | "1 to 9"
}

// Returns the limits that the options set. If this succeeds, the last argument is SCENARIO.
pub fn parse(arguments: [Text]) -> Limits {
  var limits = Limits {}, seen = List<Option>(), rest = arguments
  while rest.first() is some(flag) and flag.starts_with("-") {
    option = Option.all.first_where(known => known.flag == flag)
      else fail UsageError { reason: "unknown option {flag}" }
    if seen.has(option) { fail UsageError { reason: "{flag} is given twice" } }
    seen.push(option)

    value = rest.get(1) else fail UsageError { reason: "{flag} needs a value" }
    limits = with_option(limits, option, value)
      else fail UsageError { reason: "{flag} takes a number from {option.range}" }
    rest = rest[2..]
  }

  if rest.size != 1 {
    fail UsageError { reason: "expected one SCENARIO, after any options" }
  }

  limits
}

fn with_option(limits: Limits, option: Option, value: Str) -> Limits? {
  number = try parse_number(value)
  match option {
    :workers => Limits { ..limits, workers: try Workers.of(number) }
    :deadline => Limits { ..limits, deadline_ms: try DeadlineMs.of(number) }
    :tries => Limits { ..limits, tries: try Tries.of(number) }
  }
}
