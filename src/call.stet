// The calls that slots make, and the terms by which claims tie a check to its call and its answer.
import ./checks { CheckId, State }
import ./limits { Page }
import ./outside { CheckAnswer }

// A call that takes up a slot.
pub type Call = look(scan: Text) | join(first: Text, second: Text) | publish(name: Text)

// The call that checks these scans, or none if one is missing.
pub spec fn call_about(scans: Map<Page, Text>, id: CheckId) -> Call? {
  first = try scans.get(id.page)
  match id.kind {
    :look => :look(first)
    :join => :join(first, try scans.get(id.page + 1))
  }
}

// The answer that leaves a check in this state (R7).
pub spec fn answer_behind(state: State) -> CheckAnswer? {
  match state {
    :pass => :pass
    :reject => :reject
    :error => :failed
    :waiting | :running | :cancelled => none
  }
}
