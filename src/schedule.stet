// Which ready item takes a free slot (R6).
import bitset { BitSet }
import sorted { SortedMap }
import ./checks { CheckId, Kind }
import ./limits { Page, Workers }

// Work on the named register.
pub type Item = check(name: Text, id: CheckId) | publish(name: Text)

// An item's place in R6's order.
data Rank { is_publish: Bool, name: Text, is_join: Bool = false, page: Int = 0 }

Rank is Ordered

fn rank(item: Item) -> Rank {
  match item {
    :check(name, id) => Rank { is_publish: false, name, is_join: id.kind is :join, page: id.page }
    :publish(name) => Rank { is_publish: true, name }
  }
}

pub fn choose(ready: [Item], under_way: Size, workers: Workers) -> Item? {
  // P3: an item is given exactly when one is ready and a slot is free, and it's the least.
  claim (result is not none) == (ready.size > 0 and under_way < workers)
  claim if result is some(chosen) {
    ready.has(chosen) and every item in ready { item == chosen or goes_before(chosen, item) }
  }

  if under_way < workers { ready.min_by(rank) } else { none }
}

// R6's order, in its own words.
pub spec fn goes_before(a: Item, b: Item) -> Bool {
  match (a, b) {
    (:check(_, _), :publish(_)) => true
    (:publish(_), :check(_, _)) => false
    (:publish(a_name), :publish(b_name)) => a_name < b_name
    (:check(a_name, a_id), :check(b_name, b_id)) => {
      if a_name != b_name { return a_name < b_name }
      if a_id.kind != b_id.kind { return a_id.kind is :look }
      a_id.page < b_id.page
    }
  }
}

// The pages of one register's ready checks.
type ReadyChecks { looks: BitSet = BitSet.new(), joins: BitSet = BitSet.new() }
  claim every page: Int {
    if @looks.has(page) or @joins.has(page) { Page.of(page) is not none }
  }

spec fn ReadyChecks.has(self, id: CheckId) -> Bool { @pages(id.kind).has(id.page) }

fn ReadyChecks.pages(self, kind: Kind) -> edit BitSet {
  if kind is :look { @looks } else { @joins }
}

fn ReadyChecks.first(self) -> CheckId? {
  claim if result is some(least) { @has(least) }
  claim every id: CheckId {
    if @has(id) {
      result is some(least)
        and if id.kind == least.kind { least.page <= id.page } else { least.kind is :look }
    }
  }

  if @looks.first_from(0) is some(page) { return CheckId { kind: :look, page } }
  CheckId { kind: :join, page: try @joins.first_from(0) }
}

// The ready items. They're kept in order, so that choosing doesn't have to look at them all.
//
// Each register's checks are kept apart. A delivery looks up several, and searching all registers'
// for each is too slow for R16's second if a large batch is out of order.
pub type Queue {
  checks: Map<Text, ReadyChecks> = Map(),
  with_checks: SortedMap<Text, ()> = SortedMap.new(),
  publishes: SortedMap<Text, ()> = SortedMap.new(),
}
  claim @with_checks.is_valid() and @publishes.is_valid()
  claim every name: Text { @with_checks.has(name) == @checks.has(name) }
  claim every _, ready in @checks {
    any id: CheckId { ready.has(id) }
  }

// Whether the item is in the queue.
pub spec fn Queue.has(self, item: Item) -> Bool {
  opaque
  match item {
    :check(name, id) => @checks.get(name) is some(ready) and ready.has(id)
    :publish(name) => @publishes.has(name)
  }
}

pub fn Queue.new() -> Queue {
  claim every item: Item { not result.has(item) }

  Queue {}
}

pub fn Queue.add(edit self, take item: Item) {
  claim every other: Item { @has(other) == (other == old item or (old self).has(other)) }

  match take item {
    :check(name, id) => {
      if not @checks.has(name) { _ = @with_checks.put(name, ()) }
      @checks.get_or_insert(name, ReadyChecks {}).pages(id.kind).add(id.page)
    }
    :publish(name) => _ = @publishes.put(name, ())
  }
}

// Returns whether the item was there.
pub fn Queue.remove(edit self, item: Item) -> Bool {
  claim result == (old self).has(item)
  claim every other: Item { @has(other) == (other != item and (old self).has(other)) }

  match item {
    :check(name, id) => {
      edit ready = @checks.get(name) else return false
      if not ready.pages(id.kind).remove(id.page) { return false }
      if ready.first() is none {
        _ = @checks.swap_remove(name)
        _ = @with_checks.remove(name)
      }

      true
    }
    :publish(name) => @publishes.remove(name) is not none
  }
}

pub fn Queue.has_check_for(self, name: Str) -> Bool {
  claim result == any id: CheckId { @has(:check(name, id)) }

  @checks.has(name)
}

// Returns the item that should start now, if any.
pub fn Queue.next(self, under_way: Size, workers: Workers) -> Item? {
  // P3 holds of the whole queue, though `choose` is only shown its head.
  claim (result is not none) == (under_way < workers and any item: Item { @has(item) })
  claim if result is some(chosen) {
    @has(chosen) and every item: Item {
      if @has(item) { item == chosen or goes_before(chosen, item) }
    }
  }

  choose([try @first()], under_way, workers)
}

fn Queue.first(self) -> Item? {
  name = @with_checks.first()?.key else return :publish(try @publishes.first()?.key)
  ready = @checks.get(name) else panic("those names are its keys")
  :check(name, ready.first() else panic("a register is dropped with its last check"))
}
