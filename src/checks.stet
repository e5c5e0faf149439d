// The checks of one register, and which of them a replacement invalidates.
import ./limits { Page }

pub type Kind = look | join

// A check is `running` while a call of its own is under way, so no report shows that state.
pub type State = waiting | running | pass | reject | error | cancelled

// A join's page is the lower of its two. `calls` counts the calls begun on its current scans.
pub data Check { kind: Kind, page: Page, state: State = :waiting, calls: Size = 0 }

pub data CheckId { kind: Kind, page: Page }

// Resets the checks that read the scan of `page`.
pub fn invalidate(page: Page, checks: [Check]) -> List<Check> {
  // P1: the look of that page and the joins that include it become `waiting 0`, in their places,
  // and every other record is unchanged.
  claim result.size == checks.size
  claim every i, check in checks {
    if includes(check.kind, check.page, page) {
      result[i] == Check { ..check, state: :waiting, calls: 0 }
    } else {
      result[i] == check
    }
  }

  checks.map(check => {
    is_stale = check.page == page or (check.kind is :join and check.page == page - 1)
    if is_stale { Check { kind: check.kind, page: check.page } } else { check }
  })
}

// Whether the check of this kind that starts at `first` reads the scan of `page`.
pub spec fn includes(kind: Kind, first: Int, page: Int) -> Bool {
  match kind {
    :look => page == first
    :join => page == first or page == first + 1
  }
}

// Whether a register of this many pages has that check. Its last page begins no join.
pub spec fn is_within(id: CheckId, pages: Int) -> Bool {
  match id.kind {
    :look => id.page <= pages
    :join => id.page < pages
  }
}

test "a replacement resets its look and both of its joins" {
  passed = [
    Check { kind: :join, page: 3, state: :pass, calls: 1 },
    Check { kind: :join, page: 2, state: :error, calls: 3 },
    Check { kind: :look, page: 1, state: :pass, calls: 2 },
    Check { kind: :look, page: 2, state: :running, calls: 1 },
    Check { kind: :join, page: 1, state: :reject, calls: 1 },
  ]
  expect invalidate(2, passed).map(check => check.calls) == [1, 0, 2, 0, 0]
  expect invalidate(2, passed).map(check => check.state)
    == [:pass, :waiting, :pass, :waiting, :waiting]
}
