import system { any_setting }

fn parse_line(line: Str) -> Limits { parse(line.words().map(any_setting)).options.limits }

test "options come in any order, and have defaults" {
  expect parse_line("s") == Limits { workers: 4, deadline_ms: 5000, tries: 3 }
  expect parse_line("--tries 9 --workers 16 --deadline 3600000 s")
    == Limits { workers: 16, deadline_ms: 3_600_000, tries: 9 }
  expect parse_line("--deadline 1 --workers 1 --tries 1 s")
    == Limits { workers: 1, deadline_ms: 1, tries: 1 }
}

test "the argument after --ledger is its file" {
  expect parse(["s"]).options.ledger_path is none
  CommandLine { options, scenario_path } = parse(["--tries", "2", "--ledger", "--tries", "s"])
  expect options.limits == Limits { tries: 2 } and scenario_path == "s"
  expect options.ledger_path is some(path) and path == "--tries"
}

test "a bad option, or not exactly one SCENARIO, is a usage error" {
  line = each(
    "",
    "s t",
    "--workers 2",
    "--workers",
    "s --workers 2",
    "--tries 2 --tries 2 s",
    "--ledger",
    "--ledger s",
    "--ledger a --ledger b s",
    "s --ledger a",
    "--help",
    "-w 2 s",
    "--workers=2 s",
    "-- s",
    "--workers 0 s",
    "--workers 17 s",
    "--tries 0 s",
    "--tries 10 s",
    "--deadline 0 s",
    "--deadline 3600001 s",
    "--workers 04 s",
    "--workers +4 s",
    "--workers x s",
  )
  expect parse_line(line) fails UsageError { .. }
}
