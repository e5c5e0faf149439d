// Which ready item takes a free slot (R6).
import sorted { SortedMap }
import ./checks { CheckId }
import ./limits { Workers }

// Work on the named register.
pub type Item = check(name: Text, id: CheckId) | publish(name: Text)

// An item's place in R6's order.
data Rank { is_publish: Bool, name: Text, is_join: Bool = false, page: Int = 0 }

Rank is Ordered

fn rank(item: Item) -> Rank {
  match item {
    :check(name, id) => Rank { is_publish: false, name, is_join: id.kind is :join, page: id.page }
    :publish(name) => Rank { is_publish: true, name }
  }
}

pub fn choose(ready: [Item], under_way: Size, workers: Workers) -> Item? {
  // P3: an item is given exactly when one is ready and a slot is free, and it's the least.
  claim (result is not none) == (ready.size > 0 and under_way < workers)
  claim if result is some(chosen) {
    ready.has(chosen) and every item in ready { item == chosen or goes_before(chosen, item) }
  }

  if under_way < workers { ready.min_by(rank) } else { none }
}

// R6's order, in its own words.
pub spec fn goes_before(a: Item, b: Item) -> Bool {
  match (a, b) {
    (:check(_, _), :publish(_)) => true
    (:publish(_), :check(_, _)) => false
    (:publish(a_name), :publish(b_name)) => a_name < b_name
    (:check(a_name, a_id), :check(b_name, b_id)) => {
      if a_name != b_name { return a_name < b_name }
      if a_id.kind != b_id.kind { return a_id.kind is :look }
      a_id.page < b_id.page
    }
  }
}

// The ready items. They're kept in order, so that choosing doesn't have to look at them all.
pub type Queue { items: SortedMap<Rank, Item> = SortedMap.new() }
  claim @items.is_valid()
  claim every entry in @items.entries() { entry.key == rank(entry.value) }

// Whether the item is in the queue.
pub spec fn Queue.has(self, item: Item) -> Bool {
  opaque
  @items.has(rank(item))
}

pub fn Queue.new() -> Queue {
  claim every item: Item { not result.has(item) }

  Queue {}
}

pub fn Queue.add(edit self, take item: Item) {
  claim every other: Item { @has(other) == (other == old item or (old self).has(other)) }

  _ = @items.put(rank(item), item)
}

// Returns whether the item was there.
pub fn Queue.remove(edit self, item: Item) -> Bool {
  claim result == (old self).has(item)
  claim every other: Item { @has(other) == (other != item and (old self).has(other)) }

  @items.remove(rank(item)) is not none
}

pub fn Queue.has_check_for(self, name: Str) -> Bool {
  claim result == any id: CheckId { @has(:check(name, id)) }

  var from_name = @items.iter().at_least(Rank { is_publish: false, name })
  from_name.next() is some(entry) and entry.value is :check(found, _) and found == name
}

// Returns the item that should start now, if any.
pub fn Queue.next(self, under_way: Size, workers: Workers) -> Item? {
  // P3 holds of the whole queue, though `choose` is only shown its head.
  claim (result is not none) == (under_way < workers and any item: Item { @has(item) })
  claim if result is some(chosen) {
    @has(chosen) and every item: Item {
      if @has(item) { item == chosen or goes_before(chosen, item) }
    }
  }

  head = try @items.first()
  choose([head.value], under_way, workers)
}
