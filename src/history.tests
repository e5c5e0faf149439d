import ./checks { Kind }

pub fn passed(name: Str, kind: Kind, page: Page) -> Entry {
  :checked(name, CheckId { kind, page }, true, 2)
}

pub fn of(entries: [Entry]) -> History {
  var history = History.new()
  for entry in entries { expect history.apply(entry) }
  history
}

// The first of ash's three pages has passed, and bay is fit to publish.
pub fn sample() -> List<Entry> {
  [
    :declared("ash", 3),
    :declared("bay", 1),
    :accepted("ash", 1, "old"),
    :accepted("ash", 1, "a"),
    :accepted("bay", 1, "z"),
    passed("ash", :look, 1),
    passed("bay", :look, 1),
  ]
}

test "a result keeps its calls until its page is replaced" {
  look = CheckId { kind: :look, page: 1 }
  var history = of(sample())
  expect history.registers.get("ash")?.check(look).calls == 2
  expect history.apply(:accepted("ash", 1, "new"))
  expect history.registers.get("ash")?.check(look).state == :waiting
  expect history.places.keys() == ["old", "a", "z", "new"]
}

test "a publish is unknown until its outcome is recorded" {
  var history = of(sample() + [:publishing("bay")])
  expect history.closed.get("bay") == :unknown
  expect history.apply(:unpublished("bay")) and history.closed.is_empty()
  expect history.apply(:publishing("bay")) and history.apply(:published("bay"))
  expect not history.apply(:unpublished("bay"))
  expect history.closed.get("bay") == :published
}

test "later entries go by a recount's number, which can't leave out a scan" {
  var history = of(sample() + [:recounted("ash", 5), :accepted("ash", 4, "d")])
  expect not history.apply(:recounted("ash", 3))
  expect history.apply(:recounted("ash", 4))
  expect not history.apply(:accepted("ash", 5, "e"))

  history = of(sample() + [:recounted("ash", 1)])
  expect history.apply(:publishing("ash"))
}

test "an entry that no run could have recorded is refused" {
  var history = of(sample() + [:publishing("bay")])
  entry: Entry = each(
    :declared("ash", 3),
    :accepted("cob", 1, "new"),
    :accepted("ash", 4, "new"),
    :accepted("ash", 1, "old"),
    :accepted("bay", 1, "new"),
    passed("ash", :look, 1),
    passed("ash", :look, 2),
    passed("ash", :join, 1),
    passed("ash", :join, 9999),
    :publishing("ash"),
    :publishing("bay"),
    :published("ash"),
    :unpublished("ash"),
    :recounted("cob", 1),
    :recounted("ash", 3),
    :recounted("bay", 2),
  )
  expect not history.apply(entry)
}

fn lines(pairs: List<(Text, Page)>) -> Map<Text, Page> { Map.of_pairs(pairs) }

test "a register may be declared again, but only with the same pages" {
  var history = of(sample())
  expect history.declare(lines([("bay", 2), ("Yew", 1), ("ash", 2)]), Map()) fails Conflict {
    name: "ash",
  }

  expect history.declare(lines([("bay", 1), ("Yew", 2)]), Map()) == [:declared("Yew", 2)]
}

test "only a recount that changes the number has an entry" {
  var history = of(sample() + [:publishing("bay")])
  recounts = lines([("bay", 1), ("ash", 1)])
  expect history.declare(lines([("Yew", 2)]), recounts)
    == [:declared("Yew", 2), :recounted("ash", 1)]
  expect history.declare(lines([("Yew", 2)]), recounts).is_empty()
}

test "the least conflict of either kind is named, and nothing changes" {
  before = of(sample() + [:accepted("ash", 2, "b"), :declared("cob", 5), :publishing("bay")])
  var history = copy before
  (declared, recounts, least) = each(
    (lines([("new", 1)]), lines([("cob", 1), ("zed", 1)]), "zed"),
    (lines([("bay", 2)]), lines([("cob", 1), ("ash", 1)]), "ash"),
    (lines([("ash", 2)]), lines([("cob", 1), ("bay", 2)]), "ash"),
    (lines([("cob", 1)]), lines([("ash", 2), ("bay", 2)]), "bay"),
    (lines([("ash", 2)]), lines([("zed", 1), ("Yew", 1)]), "Yew"),
  )
  _ = history.declare(declared, recounts) catch conflict {
    expect conflict.name == least and history.registers == before.registers
    return
  }

  panic("there was no conflict")
}
