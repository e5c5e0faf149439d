// Runs of main with no ledger.
import tasks
import server/scenarios { CommandResult, run_command, start_command }
import ../main { with_scenario }

// The scenario and the report each get a final LF.
fn expect_report(options: Str, scenario: Str, exit_code: Int, report: Str) {
  with_scenario("{scenario}\n", () => {
    expect run_command("{options} s.txt") == CommandResult { exit_code, stdout: "{report}\n" }
  })
}

test "a complete register is published" with scenarios {
  scenario = """
    register ash 2
    batch 0 ok ash:1:a1 ash:2:a2
    """
  report = """
    ash: published
      page 1 a1 pass 1
      page 2 a2 pass 1
      join 1-2 pass 1
    deliveries: accepted 2, repeated 0, refused 0
    """
  expect_report("", scenario, 0, report)
}

test "a missing page holds a register" with scenarios {
  scenario = """
    register elm 3
    batch 0 ok elm:1:e1 elm:3:e3
    """
  report = """
    elm: held missing 2
      page 1 e1 pass 1
      page 2 missing
      page 3 e3 pass 1
      join 1-2 waiting 0
      join 2-3 waiting 0
    deliveries: accepted 2, repeated 0, refused 0
    """
  expect_report("", scenario, 1, report)
}

test "a register is held for the first reason that fits" with scenarios {
  scenario = """
    # the first reason that fits decides

    batch  0  ok ash:1:a1 ash:2:a2   Yew:1:y1 elm:1:e1 elm:2:e2
    look y1 0 reject
    look a1 0 fail
    look a1 0 fail
    look a2 0 reject
    join e2 e1 0 reject
    register elm 2
    register ash 2
    register Yew 2
    """
  stdout = """
    Yew: held missing 2
      page 1 y1 reject 1
      page 2 missing
      join 1-2 waiting 0
    ash: held rejected
      page 1 a1 error 2
      page 2 a2 reject 1
      join 1-2 waiting 0
    elm: published
      page 1 e1 pass 1
      page 2 e2 pass 1
      join 1-2 pass 1
    deliveries: accepted 5, repeated 0, refused 0

    """
  with_scenario(scenario, () => {
    expect run_command("--tries 2 s.txt") == CommandResult { exit_code: 1, stdout }
  })
}

test "deliveries are accepted, repeated or refused" with scenarios {
  scenario = """
    register ash 1
    batch 0 ok ash:1:a1 ash:1:a1 ash:2:a2 zed:1:z
    batch 0 ok ash:1:a3 ash:1:a1
    """
  report = """
    ash: published
      page 1 a3 pass 1
    deliveries: accepted 2, repeated 2, refused 2
    """
  expect_report("", scenario, 0, report)
}

test "with no registers, every delivery is refused" with scenarios {
  scenario = """
    batch 0 ok ash:1:a1
    batch 100 ok ash:1:a1 elm:0:e
    """
  report = """
    deliveries: accepted 0, repeated 0, refused 3
    """
  expect_report("", scenario, 0, report)
}

test "a replacement redoes only its own checks" with scenarios {
  scenario = """
    register oak 3
    batch 0 ok oak:1:a oak:2:b oak:3:c
    batch 400 ok oak:3:d
    look c 0 reject
    look a 0 pass
    look a 0 reject
    join a b 0 pass
    join a b 0 reject
    """
  report = """
    oak: published
      page 1 a pass 1
      page 2 b pass 1
      page 3 d pass 1
      join 1-2 pass 1
      join 2-3 pass 1
    deliveries: accepted 4, repeated 0, refused 0
    """
  expect_report("", scenario, 0, report)
}

test "a replacement redoes its rejected joins, and a batch resets the feed's failures"
    with scenarios {
  scenario = """
    register oak 4
    batch 0 fail
    batch 0 ok oak:1:a oak:2:b oak:3:c oak:4:d
    batch 0 fail
    batch 400 ok oak:2:new
    batch 0 fail
    join a b 0 reject
    join b c 0 reject
    join c d 0 fail
    join c d 0 pass
    join c d 0 reject
    """
  report = """
    oak: published
      page 1 a pass 1
      page 2 new pass 1
      page 3 c pass 1
      page 4 d pass 1
      join 1-2 pass 1
      join 2-3 pass 1
      join 3-4 pass 2
    deliveries: accepted 5, repeated 0, refused 0
    """
  expect_report("--tries 2", scenario, 0, report)
}

test "a replacement frees the slot of a silent call" with scenarios {
  scenario = """
    register pin 1
    batch 0 ok pin:1:p
    batch 300 ok pin:1:q
    look p 0 silence
    """
  report = """
    pin: published
      page 1 q pass 1
    deliveries: accepted 2, repeated 0, refused 0
    """
  expect_report("--workers 1", scenario, 0, report)
}

test "a check is retried after a failure or its deadline" with scenarios {
  scenario = """
    register ivy 1
    register fir 1
    batch 0 ok fir:1:f1 ivy:1:i1
    look f1 0 silence
    look f1 0 fail
    look i1 0 silence
    look i1 0 pass
    """
  report = """
    fir: held error
      page 1 f1 error 2
    ivy: published
      page 1 i1 pass 2
    deliveries: accepted 2, repeated 0, refused 0
    """
  expect_report("--deadline 300 --tries 2", scenario, 1, report)
}

test "checks settle after the feed is lost" with scenarios {
  scenario = """
    register yew 1
    batch 0 ok yew:1:y1
    batch 0 fail
    batch 0 silence
    """
  report = """
    yew: held feed-lost
      page 1 y1 pass 1
    deliveries: accepted 1, repeated 0, refused 0
    """
  expect_report("--deadline 300 --tries 2", scenario, 1, report)
}

test "a silent publish is unknown, and a failed one is retried" with scenarios {
  scenario = """
    register box 1
    register cob 1
    batch 0 ok box:1:b1 cob:1:c1
    publish box 0 silence
    publish cob 0 fail
    publish cob 0 ok
    """
  report = """
    box: unknown
      page 1 b1 pass 1
    cob: published
      page 1 c1 pass 1
    deliveries: accepted 2, repeated 0, refused 0
    """
  expect_report("--deadline 300", scenario, 1, report)
}

test "a stop cancels the checks under way" with scenarios {
  scenario = """
    register ash 1
    register bay 1
    batch 0 ok ash:1:a1 bay:1:b1
    look b1 0 silence
    stop 600
    """
  report = """
    ash: published
      page 1 a1 pass 1
    bay: held stopped
      page 1 b1 cancelled 1
    deliveries: accepted 2, repeated 0, refused 0
    """
  expect_report("--workers 2", scenario, 4, report)
}

test "a stop hears out the publishes under way, and holds the other registers" with scenarios {
  scenario = """
    register ash 1
    register bay 1
    register cob 1
    register elm 1
    batch 0 ok ash:1:a1 bay:1:b1 cob:1:c1
    batch 300 ok
    publish ash 1500 ok
    publish bay 1500 fail
    stop 1000
    """
  report = """
    ash: published
      page 1 a1 pass 1
    bay: failed
      page 1 b1 pass 1
    cob: held stopped
      page 1 c1 pass 1
    elm: held stopped
      page 1 missing
    deliveries: accepted 3, repeated 0, refused 0
    """
  expect_report("--workers 2", scenario, 4, report)
}

test "a signal stops the run, and later ones are ignored" with scenarios {
  scenario = """
    register ash 1
    register bay 1
    batch 0 ok ash:1:a1 bay:1:b1
    look b1 0 silence
    publish ash 3000 ok
    """
  report = """
    ash: published
      page 1 a1 pass 1
    bay: held stopped
      page 1 b1 cancelled 1
    deliveries: accepted 2, repeated 0, refused 0

    """
  with_scenario(scenario, () => {
    process = start_command("s.txt")
    _ = tasks.sleep(1s)
    process.signal(each(:int, :term))
    _ = tasks.sleep(1s)
    process.signal(each(:int, :term))
    expect process.wait_for_exit(1200ms) == 4
    expect process.stdout() == report
  })
}
