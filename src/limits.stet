// The numbers that SPEC.md limits, and how they're written.

pub type Workers = Int where 1 <= it <= 16
pub type Tries = Int where 1 <= it <= 9
pub type DeadlineMs = Int where 1 <= it <= 3_600_000
pub type Page = Int where 1 <= it <= 9999

// What the command line's options set.
pub data Limits { workers: Workers = 4, deadline_ms: DeadlineMs = 5000, tries: Tries = 3 }

// Reads a decimal number that has no sign and no leading zeros.
pub fn parse_number(text: Str) -> Int? {
  if text.size > 1 and text.starts_with("0") { return none }
  text.parse_digits(10)
}

test parse_number {
  "0"                    => 0
  "120"                  => 120
  ""                     => none
  "00"                   => none
  "07"                   => none
  "+7"                   => none
  "-7"                   => none
  "7 "                   => none
  "99999999999999999999" => none
}
