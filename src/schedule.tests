import ./checks { Kind }
import ./limits { Page }

fn check(name: Str, kind: Kind, page: Page) -> Item { :check(name, CheckId { kind, page }) }

test "items leave the queue in R6's order" {
  in_order: List<Item> = [
    check("Z", :join, 1),
    check("a", :look, 2),
    check("a", :look, 10),
    check("a", :join, 1),
    check("a-", :look, 1),
    :publish("A"),
    :publish("a"),
  ]
  var queue = Queue.new()
  for item in reverse in_order { queue.add(item) }

  for i, item in in_order {
    expect choose(in_order[i..].reversed(), 3, 4) == item
    expect queue.next(3, 4) == item
    expect queue.next(4, 4) is none
    expect queue.remove(item)
  }

  expect queue.next(0, 4) is none
}
