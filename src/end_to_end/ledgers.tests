// Runs of main that go on from each other, or that are refused a ledger (R13 to R15).
import tasks
import server/scenarios { CommandResult, run_command, set_disk_fault, write_file }
import ../main { with_scenario }
import ./helpers { expect_next_report, expect_refusal, one_page, run_next, start_next, three_scans }

test "a run goes on from its ledger" with scenarios {
  with_scenario("register ash 2\nbatch 0 ok ash:1:a\nlook a 0 fail\n", () => {
    expect run_command("--ledger my.ledger s.txt").exit_code == 1
    write_file("s.txt", "batch 0 ok ash:2:b\nlook a 0 reject\n")
    stdout = """
      ash: published
        page 1 a pass 2
        page 2 b pass 1
        join 1-2 pass 1
      deliveries: accepted 1, repeated 0, refused 0

      """
    expect run_command("--ledger my.ledger s.txt") == CommandResult { stdout }
  })
}

test "a week of rescans redoes only what's new" with scenarios {
  with_scenario("", () => {
    var scenario = """
      register ash 3
      register elm 1
      register fir 1
      register yew 1
      batch 0 ok ash:1:a1 ash:3:old ash:3:a3 elm:1:e1 fir:1:f1 yew:1:y1
      look a1 0 fail
      look e1 0 reject
      look f1 0 fail
      look f1 0 fail
      publish yew 0 fail
      publish yew 0 fail
      """
    var report = """
      ash: held missing 2
        page 1 a1 pass 2
        page 2 missing
        page 3 a3 pass 1
        join 1-2 waiting 0
        join 2-3 waiting 0
      elm: held rejected
        page 1 e1 reject 1
      fir: held error
        page 1 f1 error 2
      yew: failed
        page 1 y1 pass 1
      deliveries: accepted 6, repeated 0, refused 0
      """
    expect_next_report("--tries 2", scenario, 1, report)

    scenario = """
      register ash 3
      batch 0 ok ash:2:a2 ash:3:old elm:1:a1
      look a1 0 reject
      look a3 0 reject
      look e1 0 pass
      publish yew 0 fail
      """
    report = """
      ash: published
        page 1 a1 pass 2
        page 2 a2 pass 1
        page 3 a3 pass 1
        join 1-2 pass 1
        join 2-3 pass 1
      elm: held rejected
        page 1 e1 reject 1
      fir: published
        page 1 f1 pass 1
      yew: published
        page 1 y1 pass 1
      deliveries: accepted 1, repeated 1, refused 1
      """
    expect_next_report("--tries 2", scenario, 1, report)

    scenario = """
      register yew 2
      register new 1
      register elm 4
      batch 0 ok elm:1:e2
      """
    expect_refusal(scenario, "conflict: elm")

    scenario = """
      batch 0 ok ash:2:e2 elm:1:e2 ash:1:a1
      publish ash 0 fail
      """
    report = """
      ash: published
        page 1 a1 pass 2
        page 2 a2 pass 1
        page 3 a3 pass 1
        join 1-2 pass 1
        join 2-3 pass 1
      elm: published
        page 1 e2 pass 1
      fir: published
        page 1 f1 pass 1
      yew: published
        page 1 y1 pass 1
      deliveries: accepted 1, repeated 1, refused 1
      """
    expect_next_report("--tries 1", scenario, 0, report)
  })
}

test "a conflict leaves nothing, and a later run redoes a join's error but not its reject"
    with scenarios {
  with_scenario("", () => {
    expect_refusal("register ash 3\nrecount fir 2\nrecount elm 2\n", "conflict: elm")

    scenario = """
      register ash 2
      register elm 2
      batch 0 ok ash:1:a1 ash:2:a2 elm:1:e1 elm:2:e2
      join a1 a2 0 fail
      join a1 a2 0 reject
      join e1 e2 0 fail
      join e1 e2 0 fail
      """
    var report = """
      ash: held rejected
        page 1 a1 pass 1
        page 2 a2 pass 1
        join 1-2 reject 2
      elm: held error
        page 1 e1 pass 1
        page 2 e2 pass 1
        join 1-2 error 2
      deliveries: accepted 4, repeated 0, refused 0
      """
    expect_next_report("--tries 2", scenario, 1, report)

    report = """
      ash: held rejected
        page 1 a1 pass 1
        page 2 a2 pass 1
        join 1-2 reject 2
      elm: published
        page 1 e1 pass 1
        page 2 e2 pass 1
        join 1-2 pass 1
      deliveries: accepted 0, repeated 0, refused 0
      """
    expect_next_report("", "", 1, report)
  })
}

test "closed registers outlast a stop and a lost feed" with scenarios {
  with_scenario("", () => {
    var scenario = """
      register box 1
      register cob 1
      register oak 2
      batch 0 ok box:1:b1 cob:1:c1 oak:1:o1
      publish box 0 silence
      """
    var report = """
      box: unknown
        page 1 b1 pass 1
      cob: published
        page 1 c1 pass 1
      oak: held missing 2
        page 1 o1 pass 1
        page 2 missing
        join 1-2 waiting 0
      deliveries: accepted 3, repeated 0, refused 0
      """
    expect_next_report("--deadline 500", scenario, 1, report)

    scenario = """
      register pin 1
      batch 0 ok oak:2:o2 box:1:b2
      batch 0 silence
      look o2 0 silence
      stop 1000
      """
    report = """
      box: unknown
        page 1 b1 pass 1
      cob: published
        page 1 c1 pass 1
      oak: held stopped
        page 1 o1 pass 1
        page 2 o2 cancelled 1
        join 1-2 waiting 0
      pin: held stopped
        page 1 missing
      deliveries: accepted 1, repeated 0, refused 1
      """
    expect_next_report("", scenario, 4, report)

    scenario = """
      batch 0 ok pin:1:p1
      batch 0 fail
      publish box 0 ok
      """
    report = """
      box: unknown
        page 1 b1 pass 1
      cob: published
        page 1 c1 pass 1
      oak: held feed-lost
        page 1 o1 pass 1
        page 2 o2 pass 1
        join 1-2 pass 1
      pin: held feed-lost
        page 1 p1 pass 1
      deliveries: accepted 1, repeated 0, refused 0
      """
    expect_next_report("--tries 1", scenario, 1, report)
  })
}

test "of a published, a failed and an unknown register, only the second stays open" with scenarios {
  with_scenario("", () => {
    var scenario = """
      register a 1
      register b 1
      register c 1
      batch 0 ok a:1:a1 b:1:b1 c:1:c1
      publish a 50 ok
      publish b 50 fail
      publish c 0 silence
      """
    var report = """
      a: published
        page 1 a1 pass 1
      b: failed
        page 1 b1 pass 1
      c: unknown
        page 1 c1 pass 1
      deliveries: accepted 3, repeated 0, refused 0
      """
    expect_next_report("--tries 1 --deadline 600", scenario, 1, report)
    expect_refusal("recount c 2\nrecount b 2\n", "conflict: c")
    expect_refusal("recount a 2\nbatch 0 ok a:2:a2\n", "conflict: a")

    scenario = "recount a 1\nrecount c 1\npublish a 0 silence\npublish c 0 ok\n"
    report = report.replace("b: failed", "b: published").replace("accepted 3", "accepted 0")
    expect_next_report("", scenario, 1, report)
  })
}

test "a stop at any moment on a slow disk leaves open what it didn't publish" with scenarios {
  with_scenario("", () => {
    set_disk_fault(:slow(100ms))
    stop = each(50, 150, 250, 350)
    stopped = run_next("", "{one_page}stop {stop}")
    expect stopped.exit_code == 4 and stopped.stdout.starts_with("ash: held stopped\n")
    next = run_next("--tries 1", "{one_page}publish ash 0 fail")
    expect next.stdout.starts_with("ash: failed\n")
  })
}

test "a file that can't be a ledger is refused" with scenarios {
  (path, reason) = each(
    ("s.txt", "not a ledger"),
    ("empty", "not a ledger"),
    ("/here", "it's a folder"),
    ("no/my.ledger", "no such file or folder"),
  )
  scenario = each(one_page, "recount ash 1\n")
  with_scenario(scenario, () => {
    write_file("empty", "")
    expect run_command("--ledger {path} s.txt")
      == CommandResult { exit_code: 3, stderr: "ledger: {path}: {reason}\n" }
    expect scenarios.read_file("s.txt") == scenario and scenarios.read_file("empty") == ""
  })
}

test "a second stop line is malformed, and leaves no ledger behind" with scenarios {
  scenario = """
    # two stops
    stop 500

    register ash 1
    stop 500
    register ash 1

    """
  with_scenario("", () => expect_refusal(scenario, "malformed: line 5"))
}

test "a malformed scenario comes before a ledger in use, and that before a conflict"
    with scenarios {
  with_scenario("", () => {
    expect_refusal("register ash", "malformed: line 1")
    first = start_next("", "{one_page}batch 3000 ok")
    _ = tasks.sleep(1s)
    expect_refusal("register ash", "malformed: line 1")
    expect_refusal("register ash 2", "ledger: my.ledger: in use by another run")
    expect first.wait_for_exit(3s) == 0
    expect_refusal("register ash 2", "conflict: ash")
  })
}

test "of several runs that start at once on a new ledger, only one publishes" with scenarios {
  with_scenario("", () => {
    for number in 0..3 { write_file("{number}.txt", three_scans(number)) }
    results = simulate(
      only: [],
      () => tasks.map_index(3, number => run_command("--ledger my.ledger {number}.txt")),
    )
    expect results.count(it => it.stdout.ends_with("accepted 3, repeated 0, refused 0\n")) == 1
    in_use = CommandResult { exit_code: 3, stderr: "ledger: my.ledger: in use by another run\n" }
    expect results.count(it => it == in_use or it.stdout.ends_with("refused 3\n")) == 2
  })
}
