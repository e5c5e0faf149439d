const longest_name = "Aa0_-".repeat(6) + "zZ"

test "every kind of line is read, and repeated lines keep their order" {
  scenario = parse("""
    stop 3600000
    look a 5 fail

    # a comment
    batch   0  ok ash:0:a {longest_name}:999999:b
    batch 7 fail
    batch 9 silence
    batch 1 ok
    look a 6 reject
    join a b 0 pass
    join b a 1 silence
    publish ash 2 ok
    register ash 9999
    recount  bay 1
    """)
  script = scenario.script
  expect scenario.registers.entry_list().map(entry => (entry.key, entry.value)) == [("ash", 9999)]
  expect scenario.recounts.entry_list().map(entry => (entry.key, entry.value)) == [("bay", 1)]
  expect script.stop == 1h
  expect script.batches.map(reply => reply) == [
    :after(0ms, :batch([
      Delivery { name: "ash", page: 0, scan: "a" },
      Delivery { name: longest_name, page: 999_999, scan: "b" },
    ])),
    :after(7ms, :failed),
    :silence,
    :after(1ms, :batch([])),
  ]
  expect script.looks.get("a")?.map(reply => reply) == [:after(5ms, :failed), :after(6ms, :reject)]
  expect script.joins.get(("a", "b"))?.first() == :after(0ms, :pass)
  expect script.joins.get(("b", "a"))?.first() == :silence
  expect script.publishes.get("ash")?.first() == :after(2ms, :published)
}

test "only a comment may hold any bytes" {
  expect parse(concat(["#", [0, 255, '\r'], "\n"])) succeeds
  expect parse(concat(["\nregister a", [255], " 1"])) fails Malformed { line_number: 2 }
}

test "the first line that breaks the format is named" {
  line = each(
    " ",
    " # late",
    " look a 0 pass",
    "look a 0 pass ",
    "look a 0 pass\r",
    "\r",
    "look\ta 0 pass",
    "Look a 0 pass",
    "look a 0",
    "look a 0 pass pass",
    "look a 0 ok",
    "look é 0 pass",
    "look {longest_name}x 0 pass",
    "look a 00 pass",
    "look a +1 pass",
    "look a 3600001 silence",
    "join a 0 pass",
    "join a b. 0 pass",
    "publish a 0 pass",
    "publish a x silence",
    "register b 0",
    "register b 10000",
    "register b",
    "register b 01",
    "register ash 1",
    "recount b 0",
    "recount b 10000",
    "recount b 01",
    "recount b",
    "recount b 1 1",
    "recount b. 1",
    "recount ash 1",
    "stop 1",
    "batch 0",
    "batch 0 end",
    "batch 0 fail a:1:b",
    "batch 0 silence a:1:b",
    "batch 0 ok a:1",
    "batch 0 ok a:1:b:c",
    "batch 0 ok :1:b",
    "batch 0 ok a:1:",
    "batch 0 ok a:01:b",
    "batch 0 ok a:1000000:b",
  )
  expect parse("register ash 1\n\n# note\nstop 1\n{line}\nbad") fails Malformed { line_number: 5 }
}

test "a recount is its name's only line of either kind" {
  second = each("recount", "register")
  expect parse("recount ash 2\nregister elm 1\n{second} ash 2") fails Malformed { line_number: 3 }
}
