// Runs of main whose ledger is moved, removed, replaced or written over (R20).
import io
import sim
import tasks
import server/scenarios { HostProcess, read_file_bytes, set_disk_fault }
import ../main { with_scenario }
import ./helpers { one_page, publishes_in, run_next, start_next, three_scans }

const lost_ledger = "ledger: my.ledger: moved, removed, replaced or written over during the run\n"

// The ways in which another program can take "my.ledger" from under a run.
type Meddling = move | remove | replace | overwrite

// The last two leave these bytes there.
fn meddle(how: Meddling, other: [u8]) {
  scenarios.main_host()
    .run_function(
      () => {
        match how {
          :move => io.rename("my.ledger", "away", durable: false)
          :remove => io.remove("my.ledger", durable: false)
          :replace => io.save("my.ledger", other, durable: false)
          :overwrite => {
            file = io.open_to_write("my.ledger", create: false)
            file.resize(0)
            file.write_at(0, other)
          }
        }
      } catch error {
        panic("{error}")
      }
    )
}

fn read_ledger() -> List<u8> { read_file_bytes("my.ledger") else panic("there's a ledger") }

// Starts the scenario on a ledger in which ash is ready to publish, with syncs that take 100 ms.
fn start_on_slow_disk(scenario: Str) -> HostProcess {
  set_disk_fault(:ok)
  meddle(:remove, [])
  expect run_next("--tries 1", "{one_page}batch 0 fail").exit_code == 1
  set_disk_fault(:slow(100ms))
  start_next("--tries 2", scenario)
}

test "a run whose ledger is moved or written over doesn't publish" with scenarios {
  how: Meddling = each(:overwrite, :move)
  with_scenario("", () => {
    expect run_next("", "").exit_code == 0
    backup = read_ledger()
    expect run_next("", "register a 1").exit_code == 1
    process = start_next("", "batch 800 ok a:1:a1")
    _ = tasks.sleep(400ms)
    meddle(how, backup)
    expect process.wait_for_exit(1s) == 5 and process.stderr() == lost_ledger
    expect process.stdout().starts_with("a: held stopped\n")
    expect read_file_bytes("my.ledger") == if how is :move { none } else { some(backup) }
  })
}

test "whenever a run loses its ledger, it begins no publish, leaves FILE alone and exits with 5"
    with scenarios {
  set_time_limit(120s)
  how = each(Meddling.all)
  scenario = each(
    "register bay 1\nbatch 300 ok bay:1:b\nlook b 300 pass\npublish ash 400 ok",
    "publish ash 500 fail\npublish ash 500 ok",
    "publish ash 400 fail\npublish ash 400 fail",
    "batch 1100 ok",
    "batch 0 silence\nstop 1100",
  )
  moment = 250ms + 100ms * each(0..=10)
  with_scenario("", () => {
    sim.set_max_delay(0ms)
    expect run_next("", three_scans(1)).exit_code == 0
    other = read_ledger()

    // A signal at that moment shows which calls had begun.
    stopped = start_on_slow_disk(scenario)
    _ = tasks.sleep(moment)
    stopped.signal(:term)
    expect stopped.wait_for_exit(5s) is not none

    process = start_on_slow_disk(scenario)
    _ = tasks.sleep(moment)
    meddle(how, other)
    expect process.wait_for_exit(5s) == 5 and process.stderr() == lost_ledger
    expect publishes_in(process.stdout()) == publishes_in(stopped.stdout())
    expect read_file_bytes("my.ledger") == if how is :move | :remove { none } else { some(other) }
  })
}

test "a ledger's copy from just before a record, put back during its sync, is left whole"
    with scenarios {
  with_scenario("", () => {
    process = start_on_slow_disk("batch 400 ok")
    _ = tasks.sleep(400ms)
    backup = read_ledger()
    while read_ledger() == backup { _ = tasks.sleep(10ms) }
    meddle(:overwrite, backup)
    expect process.wait_for_exit(1s) == 5 and process.stderr() == lost_ledger
    expect process.stdout().starts_with("ash: held stopped\n") and read_ledger() == backup
  })
}

test "a changed byte in a run's ledger is noticed by the end, and the same bytes are no change"
    with scenarios {
  (mask, exit_code, stderr) = each((u8(1), 5, lost_ledger), (u8(0), 1, ""))
  with_scenario("", () => {
    process = start_next("", "register ash 1\nbatch 800 ok")
    _ = tasks.sleep(400ms)
    var changed = read_ledger()
    changed[changed.size - 1] ^= mask
    meddle(:overwrite, changed)
    expect process.wait_for_exit(1s) == exit_code and process.stderr() == stderr
    expect process.stdout().starts_with("ash: held missing 1\n") and read_ledger() == changed
  })
}

test "there's no second try on a ledger that's lost after the disk has failed" with scenarios {
  how = each(Meddling.all)
  with_scenario("", () => {
    expect run_next("", "").exit_code == 0
    backup = read_ledger()
    process = start_next("", "{three_scans(1)}publish ash 3000 ok\nlook b1 1000 pass")
    _ = tasks.sleep(500ms)
    changes = each(0..4)
    scenarios.main_host().edit_disk(disk => { disk.failing_changes = [changes] })
    _ = tasks.sleep(1500ms)
    meddle(how, backup)
    expect process.wait_for_exit(3s) == 5 and process.stderr() == lost_ledger
    expect process.stdout().starts_with("ash: published\n")
    expect read_file_bytes("my.ledger") == if how is :move | :remove { none } else { some(backup) }
  })
}

test "there's no second try on a ledger that was found lost, and is then put back" with scenarios {
  with_scenario("", () => {
    noticer = each("look b1 1000 pass", "publish bay 1000 fail")
    process = start_next("", "{three_scans(1)}publish ash 3000 ok\n{noticer}")
    _ = tasks.sleep(500ms)
    before = read_ledger()
    meddle(:overwrite, [])
    _ = tasks.sleep(1500ms)
    meddle(:overwrite, before)
    expect process.wait_for_exit(3s) == 5 and process.stderr() == lost_ledger
    expect read_ledger() == before
  })
}
