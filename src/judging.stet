// Decides whether a register may be published, and if not, why.
import ./checks { Check, CheckId, Kind, State, is_within }
import ./limits { Page }

pub table Hold | text: Str {
  stopped      | "stopped"
  feed_lost    | "feed-lost"
  missing      | "missing"
  rejected     | "rejected"
  error        | "error"
}

pub type Verdict = too_early | held(Hold) | publishable

// What has happened to the run as a whole.
pub data Events { feed_ended: Bool = false, feed_lost: Bool = false, stopped: Bool = false }

pub fn Events.is_feed_open(self) -> Bool { not (@feed_ended or @feed_lost or @stopped) }

// Judges a register by R9 and R11. A check that isn't in `checks` hasn't begun.
pub fn judge(
  pages: Page,
  present: Set<Page>,
  checks: Map<CheckId, Check>,
  events: Events,
) -> Verdict {
  // P2: publication is allowed exactly when there's no stop, the feed ended and isn't lost, every
  // page is present, and every look and join has passed.
  claim (result is :publishable)
    == (not events.stopped
      and events.feed_ended
      and not events.feed_lost
      and every page in 1..=pages { present.has(page) and has_passed(checks, :look, page) }
      and every page in 1..pages { has_passed(checks, :join, page) })

  // R9 and R11: a register is held for the first reason that fits.
  spec has_ended = not events.stopped and not events.feed_lost and events.feed_ended
  spec is_whole = every page in 1..=pages { present.has(page) }
  spec has_reject = any _, check in checks { check.state is :reject }
  spec has_error = any _, check in checks { check.state is :error }
  claim (result == :held(:stopped)) == events.stopped
  claim (result == :held(:feed_lost)) == (not events.stopped and events.feed_lost)
  claim (result == :held(:missing)) == (has_ended and not is_whole)
  claim if every id, _ in checks { is_within(id, pages) } {  // Register claims that this is so.
    (result == :held(:rejected)) == (has_ended and is_whole and has_reject)
      and (result == :held(:error)) == (has_ended and is_whole and not has_reject and has_error)
  }

  if events.stopped { return :held(:stopped) }
  if events.feed_lost { return :held(:feed_lost) }
  if not events.feed_ended { return :too_early }

  for page in 1..=pages {
    if not present.has(page) { return :held(:missing) }
  }

  if all_pass(pages, checks) { return :publishable }
  if checks.any((_, check) => check.state is :reject) { return :held(:rejected) }
  if checks.any((_, check) => check.state is :error) { return :held(:error) }
  :too_early
}

fn all_pass(pages: Page, checks: Map<CheckId, Check>) -> Bool {
  for page in 1..=pages {
    if state_of(checks, :look, page) is not :pass { return false }
  }

  for page in 1..pages {
    if state_of(checks, :join, page) is not :pass { return false }
  }

  true
}

fn state_of(checks: Map<CheckId, Check>, kind: Kind, page: Page) -> State {
  checks.get(CheckId { kind, page })?.state else :waiting
}

pub spec fn has_passed(checks: Map<CheckId, Check>, kind: Kind, page: Page) -> Bool {
  checks.get(CheckId { kind, page }) is some(check) and check.state is :pass
}
