// One register's current scans and their checks.
import ./checks { Check, CheckId, State, includes, invalidate }
import ./judging { Events, Verdict, has_passed }
import ./limits { Page }

// A register only stores the pages and checks that something has happened to.
pub type Register {
  pub readonly pages: Page,
  pub readonly scans: Map<Page, Text> = Map(),
  checks: Map<CheckId, Check> = Map(),
}
  claim every id, check in @checks { check.kind == id.kind and check.page == id.page }

pub fn Register.new(pages: Page) -> Register { Register { pages } }

pub fn Register.check(self, id: CheckId) -> Check {
  @checks.get(id) else Check { kind: id.kind, page: id.page }
}

// The page's look and its joins, where they exist.
pub fn Register.checks_of(self, page: Page) -> List<CheckId> {
  var ids: List<CheckId> = [CheckId { kind: :look, page }]
  if page > 1 { ids.push(CheckId { kind: :join, page: page - 1 }) }
  if page < @pages { ids.push(CheckId { kind: :join, page }) }
  ids
}

// Makes this the page's current scan (R5).
pub fn Register.put_scan(edit self, page: Page, take scan: Text) {
  require page <= @pages

  // P1 holds of all the register's checks, though `invalidate` is only shown the page's own.
  // The last page begins no join.
  claim every id: CheckId {
    if id.kind is :look or id.page < @pages {
      if includes(id.kind, id.page, page) {
        @check(id).state is :waiting and @check(id).calls == 0
      } else {
        @check(id) == (old self).check(id)
      }
    }
  }

  @scans[page] = scan
  ids = @checks_of(page)
  reset = invalidate(page, ids.map(id => @check(id)))
  for at, check in reset {
    invariant every id: CheckId {
      @check(id)
        == if ids[..at].has(id) {
          Check { kind: id.kind, page: id.page }
        } else {
          (old self).check(id)
        }
    }

    @checks[CheckId { kind: check.kind, page: check.page }] = check
  }
}

// Whether the check may begin (R4).
pub fn Register.is_ready(self, id: CheckId) -> Bool {
  if @check(id).state is not :waiting { return false }
  match id.kind {
    :look => @scans.has(id.page)
    :join => @look_passed(id.page) and @look_passed(id.page + 1)
  }
}

fn Register.look_passed(self, page: Page) -> Bool {
  @check(CheckId { kind: :look, page }).state is :pass
}

pub fn Register.begin_call(edit self, id: CheckId) {
  check = @check(id)
  @checks[id] = Check { ..check, state: :running, calls: check.calls + 1 }
}

pub fn Register.settle(edit self, id: CheckId, state: State) {
  @checks[id] = Check { ..@check(id), state }
}

pub fn Register.judge(self, events: Events) -> Verdict {
  // P2 holds of the register's own scans and checks.
  claim (result is :publishable)
    == (not events.stopped
      and events.feed_ended
      and not events.feed_lost
      and every page in 1..=@pages { @scans.has(page) and has_passed(@checks, :look, page) }
      and every page in 1..@pages { has_passed(@checks, :join, page) })

  judging.judge(@pages, Set.of(@scans.keys()), @checks, events)
}
