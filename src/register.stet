// One register's current scans and their checks.
import ./checks { Check, CheckId, State, includes, invalidate, is_within }
import ./judging { Events, Hold, Verdict, has_passed }
import ./limits { Page }

// How a run leaves a register.
pub type Status = published | failed | unknown | held(Hold)

// One page of the named register.
pub data Place { name: Text, page: Page }

// A register only stores the pages and checks that something has happened to.
pub type Register {
  pub readonly pages: Page,
  pub readonly scans: Map<Page, Text> = Map(),
  checks: Map<CheckId, Check> = Map(),
}
  claim every id, check in @checks { check.kind == id.kind and check.page == id.page }
  claim every id, _ in @checks { is_within(id, @pages) }
  claim every page, _ in @scans { page <= @pages }
  claim every _, check in @checks { check.state is not :waiting or check.calls == 0 }

  // R4: no check has begun without what it needs.
  claim every id, check in @checks {
    check.state is :waiting or has_inputs(id, @pages, @scans, @checks)
  }

// A look needs its page, and a join needs both of its looks to have passed.
spec fn has_inputs(
  id: CheckId,
  pages: Page,
  scans: Map<Page, Text>,
  checks: Map<CheckId, Check>,
) -> Bool {
  match id.kind {
    :look => scans.has(id.page)
    :join => id.page < pages
      and has_passed(checks, :look, id.page)
      and has_passed(checks, :look, id.page + 1)
  }
}

pub fn Register.new(pages: Page) -> Register { Register { pages } }

pub fn Register.check(self, id: CheckId) -> Check {
  @checks.get(id) else Check { kind: id.kind, page: id.page }
}

// The page's look and its joins, where they exist.
pub fn Register.checks_of(self, page: Page) -> List<CheckId> {
  require page <= @pages
  claim every id: CheckId {
    result.has(id) == (is_within(id, @pages) and includes(id.kind, id.page, page))
  }

  var ids: List<CheckId> = [CheckId { kind: :look, page }]
  if page > 1 { ids.push(CheckId { kind: :join, page: page - 1 }) }
  if page < @pages { ids.push(CheckId { kind: :join, page }) }
  ids
}

// Makes this the page's current scan (R5).
pub fn Register.put_scan(edit self, page: Page, take scan: Text) {
  require page <= @pages
  claim @pages == old @pages and @scans.get(page) == old scan
  claim every other: Page {
    other == page or @scans.get(other) == (old @scans).get(other)
  }

  // P1 holds of all the register's checks, though `invalidate` is only shown the page's own.
  claim every id: CheckId {
    if includes(id.kind, id.page, page) {
      @check(id).state is :waiting and @check(id).calls == 0
    } else {
      @check(id) == (old self).check(id)
    }
  }

  claim every id: CheckId {
    includes(id.kind, id.page, page) or @may_begin(id) == (old self).may_begin(id)
  }

  @scans[page] = scan
  ids = @checks_of(page)
  reset = invalidate(page, ids.map(id => @check(id)))
  for at, check in reset {
    invariant every id: CheckId {
      @checks.get(id)
        == if ids[..at].has(id) {
          some(Check { kind: id.kind, page: id.page })
        } else {
          (old @checks).get(id)
        }
    }

    @checks[CheckId { kind: check.kind, page: check.page }] = check
  }
}

pub fn Register.has_scan_past(self, last: Page) -> Bool {
  claim result == any page, _ in @scans { page > last }

  @scans.any((page, _) => page > last)
}

// Adds missing pages at the end, or removes some, with their joins (R18).
pub fn Register.recount(edit self, pages: Page) {
  proved require not @has_scan_past(pages)
  claim @pages == pages and @has_same_work_as(old self)

  @pages = pages
  @checks.retain((id, _) => if id.kind is :look { id.page <= pages } else { id.page < pages })
}

// P10: every page has the same scan, and every check the same state and calls.
pub spec fn Register.has_same_work_as(self, before: Register) -> Bool {
  identical(@scans, before.scans) and every id: CheckId { @check(id) == before.check(id) }
}

// R4, in its own words: the check hasn't begun, and has what it needs.
pub spec fn Register.may_begin(self, id: CheckId) -> Bool {
  opaque

  claim if result {
    is_within(id, @pages) and @scans.has(id.page) and @check(id).state is :waiting
  }

  @check(id).state is :waiting and has_inputs(id, @pages, @scans, @checks)
}

pub fn Register.is_ready(self, id: CheckId) -> Bool {
  claim result == @may_begin(id)

  if @check(id).state is not :waiting { return false }
  match id.kind {
    :look => @scans.has(id.page)
    :join => @look_passed(id.page) and @look_passed(id.page + 1)
  }
}

fn Register.look_passed(self, page: Page) -> Bool {
  @check(CheckId { kind: :look, page }).state is :pass
}

pub fn Register.begin_call(edit self, id: CheckId) {
  proved require @may_begin(id) or @check(id).state is :running
  claim @check(id).state is :running and @check(id).calls == (old self).check(id).calls + 1
  claim if (old self).may_begin(id) { @check(id).calls == 1 }
  claim @differs_only_in(id, old self)
  claim every other: CheckId {
    @may_begin(other) == (other != id and (old self).may_begin(other))
  }

  check = @check(id)
  @checks[id] = Check { ..check, state: :running, calls: check.calls + 1 }
}

pub fn Register.settle(edit self, id: CheckId, state: State) {
  proved require @check(id).state is :running and state is not :waiting
  claim @check(id) == Check { ..(old self).check(id), state }
  claim @differs_only_in(id, old self)

  // No check stops being ready, and only those that read the same page can become so.
  claim every other: CheckId {
    if @may_begin(other) != (old self).may_begin(other) {
      @may_begin(other) and includes(other.kind, other.page, id.page)
    }
  }

  @checks[id] = Check { ..@check(id), state }
}

// Gives a check the result that an earlier run recorded (R14).
pub fn Register.restore(edit self, id: CheckId, state: State, calls: Size) {
  proved require @may_begin(id) and state is :pass | :reject
  claim @check(id) == Check { kind: id.kind, page: id.page, state, calls }
  claim @differs_only_in(id, old self)

  @checks[id] = Check { kind: id.kind, page: id.page, state, calls }
}

pub spec fn Register.differs_only_in(self, id: CheckId, before: Register) -> Bool {
  @pages == before.pages
    and identical(@scans, before.scans)
    and every other: CheckId { other == id or @check(other) == before.check(other) }
}

pub fn Register.judge(self, events: Events) -> Verdict {
  // P2 and R9 hold of the register's own scans and checks.
  claim (result is :publishable)
    == (not events.stopped and events.feed_ended and not events.feed_lost and @is_fit())
  claim result == @verdict(events)

  judging.judge(@pages, Set.of(@scans.keys()), @checks, events)
}

// Every page is present, and every look and join has passed.
pub spec fn Register.is_fit(self) -> Bool {
  opaque

  claim if result {
    every id: CheckId { not @may_begin(id) and @check(id).state is not :running }
  }

  (every page in 1..=@pages { @scans.has(page) and has_passed(@checks, :look, page) })
    and every page in 1..@pages { has_passed(@checks, :join, page) }
}

// R9 and R11, in their own words: the first that fits decides.
pub spec fn Register.verdict(self, events: Events) -> Verdict {
  if events.stopped { return :held(:stopped) }
  if events.feed_lost { return :held(:feed_lost) }
  if not events.feed_ended { return :too_early }
  if any page in 1..=@pages { not @scans.has(page) } { return :held(:missing) }
  if any _, check in @checks { check.state is :reject } { return :held(:rejected) }
  if any _, check in @checks { check.state is :error } { return :held(:error) }
  if @is_fit() { :publishable } else { :too_early }
}

// The verdict that stands now. R9 waits until the feed is over and no check is ready or running.
pub spec fn Register.standing(self, events: Events) -> Verdict {
  opaque

  claim (result is :publishable) == (events == Events { feed_ended: true } and @is_fit())

  if events.stopped { return :held(:stopped) }
  if not (events.feed_ended or events.feed_lost) or @is_busy() { return :too_early }
  @verdict(events)
}

pub spec fn Register.is_busy(self) -> Bool {
  any id: CheckId { @may_begin(id) or @check(id).state is :running }
}

// Once the feed is over and the checks have settled, it's never too early for a verdict.
pub proof fn Register.settles_to_a_verdict(self, events: Events) {
  require not events.is_feed_open(), not @is_busy()
  require every id: CheckId { @check(id).state is not :cancelled }
  claim @verdict(events) is not :too_early and @standing(events) == @verdict(events)

  // No page is missing and no look is left to begin, so the joins have had their turn too.
  if @verdict(events) is :too_early {
    prove every page in 1..=@pages { has_passed(@checks, :look, page) }
  }
}
