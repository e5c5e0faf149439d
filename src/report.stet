// The report on a run whose work is all done.
import ./checks { CheckId }
import ./intake { Intake }
import ./register { Register, Status }

// Passes the report to `add` a register at a time, since it can be far larger than the scenario.
pub fn write<E>(intake: Intake, add: fn([u8]) fails E) {
  for name in intake.registers.keys().sorted() {
    register = intake.registers.get(name) else panic("the name is one of the keys")
    status = intake.statuses.get(name) else panic("every register has its status by the end")
    add(section(name, status, register))
  }

  counts = intake.counts
  add(
    "deliveries: accepted {counts.accepted}, repeated {counts.repeated}, refused {counts.refused}\n"
  )
}

fn section(name: Str, status: Status, register: Register) -> Text {
  var text = "{name}: {status_text(status, register)}\n"
  for page in 1..=register.pages {
    if register.scans.get(page) is some(scan) {
      look = register.check(CheckId { kind: :look, page })
      text.add("  page {page} {scan} {look.state.name} {look.calls}\n")
    } else {
      text.add("  page {page} missing\n")
    }
  }

  for page in 1..register.pages {
    join = register.check(CheckId { kind: :join, page })
    text.add("  join {page}-{page + 1} {join.state.name} {join.calls}\n")
  }

  text
}

fn status_text(status: Status, register: Register) -> Text {
  match status {
    :published => "published"
    :failed => "failed"
    :unknown => "unknown"
    :held(:missing) => "held missing {missing_pages(register).join(",")}"
    :held(reason) => "held {reason.text}"
  }
}

fn missing_pages(register: Register) -> List<Text> {
  var pages = List<Text>()
  for page in 1..=register.pages {
    if not register.scans.has(page) { pages.push("{page}") }
  }

  pages
}
