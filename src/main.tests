// These tests run the real main on a simulated machine.
import io
import sim
import tasks
import server/scenarios { CommandResult, HostProcess, read_file_bytes, run_command, set_disk_fault }
import ./end_to_end/helpers {
  expect_next_report, one_page, publishes_in, run_next, start_next, three_registers, three_scans,
}

// Runs a test's commands on a machine whose file s.txt holds the scenario.
pub fn with_scenario(scenario: Str, scene: fn()) {
  scenarios.run(main, autostart: false, files: [("s.txt", scenario)], scene)
}

test "a bad option is a usage error" with scenarios {
  with_scenario("register ash 1\n", () => {
    expect run_command("--workers 0 s.txt")
      == CommandResult { exit_code: 2, stderr: "usage: --workers takes a number from 1 to 16\n" }
    expect run_command("'--a\nb' s.txt").stderr.lines().size == 1
  })
}

test "a scenario that can't be read is missing" with scenarios {
  path = each("none.txt", ".")
  with_scenario("", () => {
    expect run_command(path) == CommandResult { exit_code: 3, stderr: "missing: {path}\n" }
  })
}

test "a malformed scenario prints only its line number" with scenarios {
  with_scenario("register ash 1\nbatch soon ok ash:1:a1\n", () => {
    expect run_command("s.txt") == CommandResult { exit_code: 3, stderr: "malformed: line 2\n" }
  })
}

test "a failure to record is a stop, which hears out a publish but begins none" with scenarios {
  scenario = """
    register ash 1
    register bay 1
    register cob 1
    batch 0 ok ash:1:a bay:1:b cob:1:c
    publish ash 3000 ok
    look b 2000 pass
    look c 0 silence
    """
  report = """
    ash: published
      page 1 a pass 1
    bay: held stopped
      page 1 b pass 1
    cob: held stopped
      page 1 c cancelled 1
    deliveries: accepted 3, repeated 0, refused 0

    """
  next_report = """
    ash: unknown
      page 1 a pass 1
    bay: published
      page 1 b pass 1
    cob: published
      page 1 c pass 1
    deliveries: accepted 0, repeated 0, refused 0
    """
  with_scenario("", () => {
    process = start_next("", scenario)
    _ = tasks.sleep(1s)
    set_disk_fault(each(:full, :error))
    expect process.wait_for_exit(2200ms) == 5 and process.stdout() == report
    expect process.stderr().starts_with("ledger: my.ledger: ")
      and process.stderr().lines().size == 1
    set_disk_fault(:ok)
    expect_next_report("", "", 1, next_report)
  })
}

test "a run that ends abruptly keeps what it did a second before" with scenarios {
  scenario = """
    register ash 1
    register bay 2
    batch 0 ok ash:1:a bay:1:b bay:2:c
    publish ash 0 silence
    look b 0 fail
    look b 500 reject
    look c 0 fail
    look c 0 silence
    """
  report = """
    ash: unknown
      page 1 a pass 1
    bay: held rejected
      page 1 b reject 2
      page 2 c pass 1
      join 1-2 waiting 0
    deliveries: accepted 0, repeated 0, refused 1
    """
  with_scenario("", () => {
    process = start_next("", scenario)
    _ = tasks.sleep(1500ms)
    if each(true, false) { process.signal(:kill) } else { scenarios.power_loss() }
    _ = process.wait_for_exit(1s)
    expect_next_report("", "batch 0 ok ash:1:new", 1, report)
  })
}

test "whatever fails, the next run opens the ledger, and finds the batch whole or not at all"
    with scenarios {
  with_scenario(three_scans(1), () => {
    first = simulate(() => run_command("--ledger my.ledger --workers 1 s.txt"))
    failures = "publish ash 0 fail\npublish bay 0 fail\npublish cob 0 fail\n"
    next = run_next("--tries 1", three_registers + failures)
    expect next.stderr == "" and next.stdout.lines().size == 7
    expect next.stdout.count("page 1 missing") is 0 | 3
    expect next.stdout.count("unknown") <= 1
    expect first.exit_code != 0 or next.exit_code == 0
    for name in ["ash", "bay", "cob"] {
      is_closed =
        next.stdout.contains("{name}: published") or next.stdout.contains("{name}: unknown")
      expect is_closed or not first.stdout.contains("{name}: published")
    }
  })
}

// The ways in which another program can take "my.ledger" from under a run.
type Meddling = move | remove | replace | overwrite

// The last two leave these bytes there.
fn meddle(how: Meddling, other: [u8]) {
  scenarios.main_host()
    .run_function(
      () => {
        match how {
          :move => io.rename("my.ledger", "away", durable: false)
          :remove => io.remove("my.ledger", durable: false)
          :replace => io.save("my.ledger", other, durable: false)
          :overwrite => {
            file = io.open_to_write("my.ledger", create: false)
            file.resize(0)
            file.write_at(0, other)
          }
        }
      } catch error {
        panic("{error}")
      }
    )
}

fn read_ledger() -> List<u8> { read_file_bytes("my.ledger") else panic("there's a ledger") }

const lost_ledger = "ledger: my.ledger: moved, removed, replaced or written over during the run\n"

test "a run whose ledger is moved or written over doesn't publish" with scenarios {
  how: Meddling = each(:overwrite, :move)
  with_scenario("", () => {
    expect run_next("", "").exit_code == 0
    backup = read_ledger()
    expect run_next("", "register a 1").exit_code == 1
    process = start_next("", "batch 800 ok a:1:a1")
    _ = tasks.sleep(400ms)
    meddle(how, backup)
    expect process.wait_for_exit(1s) == 5 and process.stderr() == lost_ledger
    expect process.stdout().starts_with("a: held stopped\n")
    expect read_file_bytes("my.ledger") == if how is :move { none } else { some(backup) }
  })
}

// Starts the scenario on a ledger in which ash is ready to publish, with syncs that take 100 ms.
fn start_on_slow_disk(scenario: Str) -> HostProcess {
  set_disk_fault(:ok)
  meddle(:remove, [])
  expect run_next("--tries 1", "{one_page}batch 0 fail").exit_code == 1
  set_disk_fault(:slow(100ms))
  start_next("--tries 2", scenario)
}

test "whenever a run loses its ledger, it begins no publish, leaves FILE alone and exits with 5"
    with scenarios {
  set_time_limit(120s)
  how = each(Meddling.all)
  scenario = each(
    "register bay 1\nbatch 300 ok bay:1:b\nlook b 300 pass\npublish ash 400 ok",
    "publish ash 500 fail\npublish ash 500 ok",
    "publish ash 400 fail\npublish ash 400 fail",
    "batch 1100 ok",
    "batch 0 silence\nstop 1100",
  )
  moment = 250ms + 100ms * each(0..=10)
  with_scenario("", () => {
    sim.set_max_delay(0ms)
    expect run_next("", three_scans(1)).exit_code == 0
    other = read_ledger()

    // A signal at that moment shows which calls had begun.
    stopped = start_on_slow_disk(scenario)
    _ = tasks.sleep(moment)
    stopped.signal(:term)
    expect stopped.wait_for_exit(5s) is not none

    process = start_on_slow_disk(scenario)
    _ = tasks.sleep(moment)
    meddle(how, other)
    expect process.wait_for_exit(5s) == 5 and process.stderr() == lost_ledger
    expect publishes_in(process.stdout()) == publishes_in(stopped.stdout())
    expect read_file_bytes("my.ledger") == if how is :move | :remove { none } else { some(other) }
  })
}

test "a copy from just before a record, put back while that's synced, is left whole"
    with scenarios {
  with_scenario("", () => {
    process = start_on_slow_disk("batch 400 ok")
    _ = tasks.sleep(400ms)
    backup = read_ledger()
    while read_ledger() == backup { _ = tasks.sleep(10ms) }
    meddle(:overwrite, backup)
    expect process.wait_for_exit(1s) == 5 and process.stderr() == lost_ledger
    expect process.stdout().starts_with("ash: held stopped\n") and read_ledger() == backup
  })
}

test "a change to the entries alone is noticed by the end, and writing the same bytes is no change"
    with scenarios {
  (mask, exit_code, stderr) = each((u8(1), 5, lost_ledger), (u8(0), 1, ""))
  with_scenario("", () => {
    process = start_next("", "register ash 1\nbatch 800 ok")
    _ = tasks.sleep(400ms)
    var changed = read_ledger()
    changed[changed.size - 1] ^= mask
    meddle(:overwrite, changed)
    expect process.wait_for_exit(1s) == exit_code and process.stderr() == stderr
    expect process.stdout().starts_with("ash: held missing 1\n") and read_ledger() == changed
  })
}

test "after one failed write or sync, later runs still find how each publish ended" with scenarios {
  with_scenario("", () => {
    both = "register a 1\nregister b 1\nbatch 0 ok a:1:a1 b:1:b1\nbatch 0 fail"
    expect run_next("--tries 1", both).exit_code == 1
    sim.set_max_delay(0ms)
    process = start_next("--tries 1", "publish a 50 ok\npublish b 50 fail")
    _ = tasks.sleep(25ms)
    changes = each(0..4)
    scenarios.main_host().edit_disk(disk => { disk.failing_changes = [changes] })
    expect process.wait_for_exit(1s) == 5
    expect process.stderr() == "ledger: my.ledger: the system reported an error\n"
    expect publishes_in(process.stdout()) == ["a: published", "b: failed"]

    next = run_next("--tries 1", "publish a 0 fail")
    expect next.exit_code == 0 and publishes_in(next.stdout) == ["a: published", "b: published"]
  })
}

test "there's no second try on a ledger that's lost after the disk has failed" with scenarios {
  how = each(Meddling.all)
  with_scenario("", () => {
    expect run_next("", "").exit_code == 0
    backup = read_ledger()
    process = start_next("", "{three_scans(1)}publish ash 3000 ok\nlook b1 1000 pass")
    _ = tasks.sleep(500ms)
    changes = each(0..4)
    scenarios.main_host().edit_disk(disk => { disk.failing_changes = [changes] })
    _ = tasks.sleep(1500ms)
    meddle(how, backup)
    expect process.wait_for_exit(3s) == 5 and process.stderr() == lost_ledger
    expect process.stdout().starts_with("ash: published\n")
    expect read_file_bytes("my.ledger") == if how is :move | :remove { none } else { some(backup) }
  })
}

test "nor on one that was found lost, and is then put back" with scenarios {
  with_scenario("", () => {
    noticer = each("look b1 1000 pass", "publish bay 1000 fail")
    process = start_next("", "{three_scans(1)}publish ash 3000 ok\n{noticer}")
    _ = tasks.sleep(500ms)
    before = read_ledger()
    meddle(:overwrite, [])
    _ = tasks.sleep(1500ms)
    meddle(:overwrite, before)
    expect process.wait_for_exit(3s) == 5 and process.stderr() == lost_ledger
    expect read_ledger() == before
  })
}
