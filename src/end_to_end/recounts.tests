// Runs of main that correct a register's number of pages (R18, R19).
import tasks
import server/scenarios { CommandResult, read_file_bytes, run_command, write_file }
import ../main { with_scenario }
import ./helpers { expect_next_report, expect_refusal, run_next, three_scans }

test "a week of recounts lowers one register and raises another" with scenarios {
  with_scenario("", () => {
    var scenario = """
      register ash 5
      register oak 2
      batch 0 ok ash:1:a1 ash:2:a2 ash:3:a3 oak:1:o1 oak:2:o2 oak:3:o3
      look a1 0 fail
      look o1 0 reject
      """
    var report = """
      ash: held missing 4,5
        page 1 a1 pass 2
        page 2 a2 pass 1
        page 3 a3 pass 1
        page 4 missing
        page 5 missing
        join 1-2 pass 1
        join 2-3 pass 1
        join 3-4 waiting 0
        join 4-5 waiting 0
      oak: held rejected
        page 1 o1 reject 1
        page 2 o2 pass 1
        join 1-2 waiting 0
      deliveries: accepted 5, repeated 0, refused 1
      """
    expect_next_report("", scenario, 1, report)

    expect_refusal("register oak 3\nrecount fir 2\nrecount ash 4\n", "conflict: fir")
    expect_refusal("recount oak 3\nrecount ash 2\n", "conflict: ash")

    scenario = """
      register oak 2
      batch 0 ok ash:4:a4
      look a1 0 reject
      join a2 a3 0 reject
      recount ash 3
      """
    report = """
      ash: published
        page 1 a1 pass 2
        page 2 a2 pass 1
        page 3 a3 pass 1
        join 1-2 pass 1
        join 2-3 pass 1
      oak: held rejected
        page 1 o1 reject 1
        page 2 o2 pass 1
        join 1-2 waiting 0
      deliveries: accepted 0, repeated 0, refused 1
      """
    expect_next_report("", scenario, 1, report)

    scenario = """
      recount oak 4
      batch 0 ok oak:3:o3
      batch 0 silence
      look o1 0 pass
      stop 1000
      """
    report = """
      ash: published
        page 1 a1 pass 2
        page 2 a2 pass 1
        page 3 a3 pass 1
        join 1-2 pass 1
        join 2-3 pass 1
      oak: held stopped
        page 1 o1 reject 1
        page 2 o2 pass 1
        page 3 o3 pass 1
        page 4 missing
        join 1-2 waiting 0
        join 2-3 pass 1
        join 3-4 waiting 0
      deliveries: accepted 1, repeated 0, refused 0
      """
    expect_next_report("", scenario, 4, report)

    scenario = """
      register oak 4
      batch 0 ok oak:1:new oak:4:o4 oak:3:o3
      join o2 o3 0 reject
      """
    report = """
      ash: published
        page 1 a1 pass 2
        page 2 a2 pass 1
        page 3 a3 pass 1
        join 1-2 pass 1
        join 2-3 pass 1
      oak: published
        page 1 new pass 1
        page 2 o2 pass 1
        page 3 o3 pass 1
        page 4 o4 pass 1
        join 1-2 pass 1
        join 2-3 pass 1
        join 3-4 pass 1
      deliveries: accepted 2, repeated 1, refused 0
      """
    expect_next_report("", scenario, 0, report)
  })
}

test "a closed register keeps its number, and a failed one needn't" with scenarios {
  with_scenario("", () => {
    scenario = "{three_scans(1)}publish bay 0 silence\npublish cob 0 fail\n"
    expect run_next("--tries 1", scenario).exit_code == 1
    expect_refusal("recount cob 2\nrecount ash 2\nbatch 0 ok ash:2:a2", "conflict: ash")
    expect_refusal("recount cob 2\nrecount bay 2\nbatch 0 ok bay:2:b2", "conflict: bay")

    report = """
      ash: published
        page 1 a1 pass 1
      bay: unknown
        page 1 b1 pass 1
      cob: held missing 2
        page 1 c1 pass 1
        page 2 missing
        join 1-2 waiting 0
      deliveries: accepted 0, repeated 0, refused 0
      """
    expect_next_report("", "recount ash 1\nrecount bay 1\nrecount cob 2", 1, report)
  })
}

test "a recount outlasts a stop at once, and running it again leaves the ledger as it is"
    with scenarios {
  with_scenario("", () => {
    expect run_next("", "register ash 2\nbatch 0 ok ash:1:a1").exit_code == 1
    expect run_next("", "recount ash 1\nbatch 0 silence\nstop 0").exit_code == 4
    expect_refusal("register ash 2", "conflict: ash")

    // The first of these publishes it.
    first = run_next("", "recount ash 1")
    expect first.exit_code == 0
    before = read_file_bytes("my.ledger")
    expect run_next("", "recount ash 1") == first and read_file_bytes("my.ledger") == before
  })
}

test "a recount and a register line for one name are malformed" with scenarios {
  with_scenario("", () => {
    expect_refusal("recount ash 2\nregister elm 1\nregister ash 2\n", "malformed: line 3")
  })
}

test "without a ledger, every recount is a conflict" with scenarios {
  scenario =
    each("recount ash 1\nbatch 0 ok ash:1:a1\n", "recount bay 1\nregister Yew 1\nrecount ash 1")
  with_scenario(scenario, () => {
    expect run_command("s.txt") == CommandResult { exit_code: 3, stderr: "conflict: ash\n" }
  })
}

test "a recount on an absent ledger is a conflict, which doesn't create it" with scenarios {
  with_scenario("", () => {
    expect_refusal("register ash 1\nrecount cob 1\nrecount bay 1", "conflict: bay")
    expect read_file_bytes("my.ledger") is none
  })
}

test "recounts that race a new ledger's first run lose none of its work" with scenarios {
  with_scenario("register ash 2\nbatch 0 ok ash:1:a1", () => {
    write_file("recount.txt", "recount ash 1\nbatch 0 fail")
    paths = ["recount.txt", "s.txt", "recount.txt"]
    results = simulate(
      only: [],
      () => tasks.map(paths, path => run_command("--ledger my.ledger --tries 1 {path}")),
    )
    refusals = ["conflict: ash\n", "ledger: my.ledger: in use by another run\n"]
    expect results.all(it => it.exit_code == 1 or (it.exit_code == 3 and refusals.has(it.stderr)))

    // A recount can get the lock first, even on the file that the other run has just created.
    if results[1].exit_code == 3 {
      expect results[1].stderr == refusals[1]
      expect run_next("", "").stdout == "deliveries: accepted 0, repeated 0, refused 0\n"
      return
    }

    is_recounted = results[0].exit_code == 1 or results[2].exit_code == 1
    status = if is_recounted { "published" } else { "held missing 2" }
    expect run_next("", "").stdout.starts_with("ash: {status}\n  page 1 a1 pass 1\n")
  })
}

test "whatever fails, a scenario's recounts are all made or none, and keep the earlier work"
    with scenarios {
  with_scenario("", () => {
    scenario =
      "register ash 2\nregister bay 3\nbatch 0 ok ash:1:a bay:1:b\nlook b 0 fail\nlook b 0 reject"
    expect run_next("", scenario).exit_code == 1
    before = run_next("", "")
    feed = each("batch 0 silence", "batch 0 fail\nbatch 0 silence")
    write_file("s.txt", "recount ash 3\nrecount bay 1\n{feed}\nstop 100")
    first = simulate(() => run_command("--ledger my.ledger s.txt"))
    stdout = """
      ash: held missing 2,3
        page 1 a pass 1
        page 2 missing
        page 3 missing
        join 1-2 waiting 0
        join 2-3 waiting 0
      bay: held rejected
        page 1 b reject 2
      deliveries: accepted 0, repeated 0, refused 0

      """
    next = run_next("", "")
    expect next == CommandResult { exit_code: 1, stdout }
      or (next == before and first.exit_code != 4)
  })
}
