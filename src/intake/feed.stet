// The feed's answers, and the scans that they deliver (R2, R3, R5).
part of intake

pub fn Intake.is_reading_feed(self) -> Bool { @events.is_feed_open() }

// Takes the outcome of a feed call (R2, R3). One that passed its deadline has `failed`.
pub fn Intake.finish_feed_call(edit self, answer: FeedAnswer) {
  claim (old self).is_reading_feed() or identical(self, old self)

  // Each delivery is counted once, and a batch in which none is accepted disturbs no work.
  claim if (old self).is_reading_feed() and answer is :batch(deliveries) {
    @counts.total() == (old @counts).total() + deliveries.size
      and (@counts.accepted > old @counts.accepted
        or identical(self, Intake { ..old self, counts: @counts, feed_failures: 0 }))
  }

  // R2: the feed ends only by saying so, and is lost at T failures in a row.
  claim if (old self).is_reading_feed() {
    @events.feed_ended == (answer is :end)
      and @events.feed_lost == (answer is :failed and old @feed_failures + 1 == @limits.tries)
      and match answer {
        :batch(_) => @feed_failures == 0
        :failed => @feed_failures == old @feed_failures + 1
        :end => true
      }
  }

  if not @is_reading_feed() { return }
  match answer {
    :batch(deliveries) => {
      @feed_failures = 0
      for delivery in deliveries { @deliver(delivery) }
      return
    }
    :failed => {
      @feed_failures += 1
      @events.feed_lost = @feed_failures == @limits.tries
    }
    :end => @events.feed_ended = true
  }

  if not @events.is_feed_open() {
    judge_settled_registers(@registers, @closed, @slots, @events, edit @ready, edit @statuses)
  }
}

fn Intake.deliver(edit self, delivery: Delivery) {
  proved require @is_reading_feed()

  // R3: which count goes up.
  spec name = delivery.name
  spec page = delivery.page
  spec scan = delivery.scan
  spec has_page = (old @registers).get(name) is some(register) and 1 <= page <= register.pages
  spec is_accepted = has_page and not (old @places).has(scan) and not (old @closed).has(name)
  spec is_repeated = has_page
    and (old @places).get(scan) is some(first)
    and first.name == name
    and first.page == page
  claim @counts.accepted == old @counts.accepted + if is_accepted { 1 } else { 0 }
  claim @counts.repeated == old @counts.repeated + if is_repeated { 1 } else { 0 }
  claim @counts.refused == old @counts.refused + if is_accepted or is_repeated { 0 } else { 1 }

  // A repeated or refused delivery changes only its count.
  claim is_accepted or identical(self, Intake { ..old self, counts: @counts })

  // An accepted one becomes its page's current scan, and is remembered there for good.
  claim if is_accepted { @has_added(:accepted(name, page, scan), old self) }
  claim if is_accepted {
    @registers.get(name) is some(register)
      and register.scans.get(page) == scan
      and @places.get(scan) is some(place)
      and place.name == name
      and place.page == page
  }

  claim every other: Text {
    other == scan or @places.get(other) == (old @places).get(other)
  }

  // R5: the checks that don't read that page keep their state, their count and their calls.
  claim every owner, before in old @registers {
    @registers.get(owner) is some(register) and every id: CheckId {
      (owner == name and includes(id.kind, id.page, page)) or register.check(id) == before.check(id)
    }
  }

  place = @place_for(delivery) else {
    @counts.refused += 1
    return
  }

  if @places.get(delivery.scan) is some(earlier) {
    if earlier == place { @counts.repeated += 1 } else { @counts.refused += 1 }
    return
  }

  if @closed.has(place.name) {
    @counts.refused += 1
    return
  }

  @counts.accepted += 1
  @places[delivery.scan] = place
  @put_scan(place.name, place.page, delivery.scan)
  @backlog.add(() => :accepted(place.name, place.page, delivery.scan))
}

// Returns none if there's no such register or page.
fn Intake.place_for(self, delivery: Delivery) -> Place? {
  register = try @registers.get(delivery.name)
  page = try Page.of(delivery.page)
  if page <= register.pages { Place { name: delivery.name, page } } else { none }
}

// Abandons the work on the page's old scan, if it had one, and starts over with the new (R5).
fn Intake.put_scan(edit self, name: Str, page: Page, scan: Str) {
  proved require @is_reading_feed()
  proved require @places.get(scan) == Place { name, page }
  proved require not @closed.has(name)

  // It abandons the calls about that page, and no others.
  claim every at, before in old @slots {
    is_stale = before is :checking(owner, id) and owner == name and includes(id.kind, id.page, page)
    @slots[at] == if is_stale { :abandoned } else { before }
  }

  // It resets the checks of that page, and no others.
  claim @has_same_registers_but(name, old self)
  claim (old @registers).get(name) is some(before)
    and @registers.get(name) is some(register)
    and every id: CheckId {
      register.check(id)
        == if includes(id.kind, id.page, page) {
          Check { kind: id.kind, page: id.page }
        } else {
          before.check(id)
        }
    }

  edit register = register_in(edit @registers, name)
  abandon_checks(edit @ready, edit @slots, name, register.checks_of(page))
  register.put_scan(page, scan)
  ready_checks.queue_for_page(edit @ready, name, register, page)
}

// Takes these checks of the named register out of the queue, and abandons their calls.
fn abandon_checks(edit ready: Queue, edit slots: [Slot], name: Str, ids: [CheckId]) {
  claim every item: Item {
    ready.has(item)
      == ((old ready).has(item)
        and not (item is :check(owner, id) and owner == name and ids.has(id)))
  }

  claim every at, before in old slots {
    is_stale = before is :checking(owner, id) and owner == name and ids.has(id)
    slots[at] == if is_stale { :abandoned } else { before }
  }

  for id in ids { _ = ready.remove(:check(name, id)) }
  for edit slot in slots {
    if slot is :checking(owner, id) and owner == name and ids.has(id) { slot = :abandoned }
  }
}
