const ended = Events { feed_ended: true }

// The checks of a two-page register.
fn two_pages(first: State, second: State, join: State) -> Map<CheckId, Check> {
  checks = [
    Check { kind: :look, page: 1, state: first },
    Check { kind: :look, page: 2, state: second },
    Check { kind: :join, page: 1, state: join },
  ]
  Map.of(checks, check => (CheckId { kind: check.kind, page: check.page }, check))
}

test "the first reason that fits decides why a register is held" {
  both = Set<Page>.of([1, 2])
  one = Set<Page>.of([1])
  bad = two_pages(:error, :reject, :waiting)
  expect judge(2, one, bad, Events { feed_lost: true, stopped: true }) == :held(:stopped)
  expect judge(2, one, bad, Events { feed_lost: true }) == :held(:feed_lost)
  expect judge(2, one, bad, ended) == :held(:missing)
  expect judge(2, both, bad, ended) == :held(:rejected)
  expect judge(2, both, two_pages(:pass, :pass, :error), ended) == :held(:error)
  expect judge(2, both, two_pages(:pass, :pass, :pass), ended) == :publishable
}

test "nothing is decided while the feed or a check could still change it" {
  both = Set<Page>.of([1, 2])
  expect judge(2, both, two_pages(:pass, :pass, :pass), Events {}) == :too_early
  expect judge(2, both, two_pages(:pass, :pass, :running), ended) == :too_early
  expect judge(2, both, Map(), ended) == :too_early
}
