fn look(page: Page) -> CheckId { CheckId { kind: :look, page } }

fn join(page: Page) -> CheckId { CheckId { kind: :join, page } }

fn Register.pass(edit self, id: CheckId) {
  expect @is_ready(id)
  @begin_call(id)
  expect not @is_ready(id)
  @settle(id, :pass)
}

test "a join is ready once both of its looks have passed" {
  var register = Register.new(2)
  expect not register.is_ready(look(1))
  register.put_scan(1, "a")
  register.put_scan(2, "b")
  register.pass(look(1))
  expect not register.is_ready(join(1))
  register.pass(look(2))
  expect register.is_ready(join(1))
}

test "a replacement keeps the other pages' passes, but not the register's verdict" {
  var register = Register.new(3)
  for page in 1..=3 { register.put_scan(page, "s{page}") }
  ids = [look(1), look(2), look(3), join(1), join(2)]
  for id in ids { register.pass(id) }
  expect register.judge(Events { feed_ended: true }) == :publishable

  register.put_scan(3, "new")
  expect ids.map(id => register.check(id).calls) == [1, 1, 0, 1, 0]
  expect ids.filter(id => register.is_ready(id)) == [look(3)]
  expect register.judge(Events { feed_ended: true }) == :too_early
}

test "the first and last pages have one join each" {
  expect Register.new(9999).checks_of(1) == [look(1), join(1)]
  expect Register.new(9999).checks_of(9999) == [look(9999), join(9998)]
  expect Register.new(1).checks_of(1) == [look(1)]
}

test "a recount moves the end, and the register is judged by the new one" {
  var register = Register.new(3)
  for page in 1..=2 { register.put_scan(page, "s{page}") }
  for id in [look(1), look(2), join(1)] { register.pass(id) }
  expect register.has_scan_past(1) and not register.has_scan_past(2)

  register.recount(2)
  expect register.judge(Events { feed_ended: true }) == :publishable
  expect Set.of(register.checks.keys()) == Set.of([look(1), look(2), join(1)])

  register.recount(9999)
  expect register.judge(Events { feed_ended: true }) == :held(:missing)
  expect [look(1), look(2), join(1), join(2)].map(id => register.check(id).calls) == [1, 1, 1, 0]
}
