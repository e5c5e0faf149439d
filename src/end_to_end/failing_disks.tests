// Runs of main whose disk fails, or that are killed or lose power (R16, R17, R21).
import sim
import tasks
import server/scenarios { run_command, set_disk_fault }
import ../main { with_scenario }
import ./helpers {
  expect_next_report, publishes_in, run_next, start_next, three_registers, three_scans,
}

test "a failure to record is a stop, which hears out a publish but begins none" with scenarios {
  scenario = """
    register ash 1
    register bay 1
    register cob 1
    batch 0 ok ash:1:a bay:1:b cob:1:c
    publish ash 3000 ok
    look b 2000 pass
    look c 0 silence
    """
  report = """
    ash: published
      page 1 a pass 1
    bay: held stopped
      page 1 b pass 1
    cob: held stopped
      page 1 c cancelled 1
    deliveries: accepted 3, repeated 0, refused 0

    """
  next_report = """
    ash: unknown
      page 1 a pass 1
    bay: published
      page 1 b pass 1
    cob: published
      page 1 c pass 1
    deliveries: accepted 0, repeated 0, refused 0
    """
  with_scenario("", () => {
    process = start_next("", scenario)
    _ = tasks.sleep(1s)
    set_disk_fault(each(:full, :error))
    expect process.wait_for_exit(2200ms) == 5 and process.stdout() == report
    expect process.stderr().starts_with("ledger: my.ledger: ")
      and process.stderr().lines().size == 1
    set_disk_fault(:ok)
    expect_next_report("", "", 1, next_report)
  })
}

test "after one failed write or sync, later runs still find how each publish ended" with scenarios {
  with_scenario("", () => {
    both = "register a 1\nregister b 1\nbatch 0 ok a:1:a1 b:1:b1\nbatch 0 fail"
    expect run_next("--tries 1", both).exit_code == 1
    sim.set_max_delay(0ms)
    process = start_next("--tries 1", "publish a 50 ok\npublish b 50 fail")
    _ = tasks.sleep(25ms)
    changes = each(0..4)
    scenarios.main_host().edit_disk(disk => { disk.failing_changes = [changes] })
    expect process.wait_for_exit(1s) == 5
    expect process.stderr() == "ledger: my.ledger: the system reported an error\n"
    expect publishes_in(process.stdout()) == ["a: published", "b: failed"]

    next = run_next("--tries 1", "publish a 0 fail")
    expect next.exit_code == 0 and publishes_in(next.stdout) == ["a: published", "b: published"]
  })
}

test "a run that ends abruptly keeps what it did a second before" with scenarios {
  scenario = """
    register ash 1
    register bay 2
    batch 0 ok ash:1:a bay:1:b bay:2:c
    publish ash 0 silence
    look b 0 fail
    look b 500 reject
    look c 0 fail
    look c 0 silence
    """
  report = """
    ash: unknown
      page 1 a pass 1
    bay: held rejected
      page 1 b reject 2
      page 2 c pass 1
      join 1-2 waiting 0
    deliveries: accepted 0, repeated 0, refused 1
    """
  with_scenario("", () => {
    process = start_next("", scenario)
    _ = tasks.sleep(1500ms)
    if each(true, false) { process.signal(:kill) } else { scenarios.power_loss() }
    _ = process.wait_for_exit(1s)
    expect_next_report("", "batch 0 ok ash:1:new", 1, report)
  })
}

test "whatever fails, the next run opens the ledger, and finds the batch whole or not at all"
    with scenarios {
  ending = each("", "batch 0 silence\nstop 100")
  with_scenario(three_scans(1) + ending, () => {
    first = simulate(() => run_command("--ledger my.ledger --workers 1 s.txt"))
    failures = "publish ash 0 fail\npublish bay 0 fail\npublish cob 0 fail\n"
    next = run_next("--tries 1", three_registers + failures)
    expect next.stderr == "" and next.stdout.lines().size == 7
    expect next.stdout.count("page 1 missing") is 0 | 3
    expect next.stdout.count("unknown") <= 1
    expect first.exit_code != 0 or next.exit_code == 0
    for name in ["ash", "bay", "cob"] {
      is_closed =
        next.stdout.contains("{name}: published") or next.stdout.contains("{name}: unknown")
      expect is_closed or not first.stdout.contains("{name}: published")
    }
  })
}
