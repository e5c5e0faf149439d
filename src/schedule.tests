import random
import ./checks { Kind }
import ./limits { Page }
import ./samples { pick }

fn check(name: Str, kind: Kind, page: Page) -> Item { :check(name, CheckId { kind, page }) }

test "items leave the queue in R6's order" {
  in_order: List<Item> = [
    check("Z", :join, 1),
    check("a", :look, 2),
    check("a", :look, 10),
    check("a", :join, 1),
    check("a-", :look, 1),
    :publish("A"),
    :publish("a"),
  ]
  var queue = Queue.new()
  for item in reverse in_order { queue.add(item) }

  for i, item in in_order {
    expect choose(in_order[i..].reversed(), 3, 4) == item
    expect queue.next(3, 4) == item
    expect queue.next(4, 4) is none
    expect queue.remove(item)
  }

  expect queue.next(0, 4) is none
}

test "the queue agrees with a plain list, whatever is added and removed" (seed: u64) {
  var rng = random.new(seed), queue = Queue.new(), plain = List<Item>()
  for _ in 0..200 {
    name = pick<Str>(edit rng, ["Z", "a", "a-"])
    page = pick<Page>(edit rng, [1, 63, 64, 9999])
    item =
      pick<Item>(edit rng, [check(name, :look, page), check(name, :join, page), :publish(name)])
    if rng.below(5) < 2 {
      queue.add(item)
      plain.push_unique(item)
    } else {
      removed = if rng.below(2) == 0 { item } else { choose(plain, 0, 1) else item }
      expect queue.remove(removed) == plain.has(removed)
      plain.retain(other => other != removed)
    }

    expect queue.next(0, 1) == choose(plain, 0, 1)
    expect queue.has_check_for(name) == plain.any(it => it is :check(owner, _) and owner == name)
  }
}
