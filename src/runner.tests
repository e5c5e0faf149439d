// Whole runs in simulated time, with a spy between the runner and the scenario's player.
import io
import random
import sim
import sockets { FakeSignals }
import system { FakeDisk }
import ./checks { CheckId }
import ./history { History }
import ./limits { Tries, Workers }
import ./model { Model }
import ./options { Options }
import ./player { Lines, Player }
import ./register { Register }
import ./report
import ./samples
import ./scenario { Reply, Script }
import ./start { begin }

with Fs, Disk, FileInfo, FileControl = FakeDisk.new()

const deadline_ms = 1000

// One check or publish call, with its times from the start of the run.
data Span { call: Call, began: Duration, ended: Duration = forever, was_answered: Bool = false }

data Trace {
  start: MonotonicTime,
  spans: List<Span> = [],
  under_way: Int = 0,
  peak: Int = 0,
  feed_calls: List<Duration> = [],  // when each began
}

shared port Tracing = Trace { begin, end, begin_feed_call, snapshot }

fn Trace.begin(edit self, call: Call) -> Int {
  @under_way += 1
  @peak = max(@peak, @under_way)
  @spans.push(Span { call, began: Clock.monotonic() - @start })
  @spans.size - 1
}

fn Trace.end(edit self, index: Int, was_answered: Bool) {
  @under_way -= 1
  @spans[index].ended = Clock.monotonic() - @start
  @spans[index].was_answered = was_answered
}

fn Trace.begin_feed_call(edit self) { @feed_calls.push(Clock.monotonic() - @start) }

// When each call began, apart from the operator's.
fn Trace.beginnings(self) -> List<Duration> { @feed_calls + @spans.map(span => span.began) }

fn Trace.snapshot(self) -> Trace { self }

data Spy {}

Spy is Outside {
  forward wait_for_operator

  fn read_feed(self) -> Outside.read_feed {
    Tracing.begin_feed_call()
    Outside.read_feed()
  }

  fn look(self, scan: Str) -> Outside.look {
    index = Tracing.begin(:look(scan))
    outcome = Outside.look(scan)
    Tracing.end(index, outcome is :ok(_))
    outcome
  }

  fn join(self, first: Str, second: Str) -> Outside.join {
    index = Tracing.begin(:join(first, second))
    outcome = Outside.join(first, second)
    Tracing.end(index, outcome is :ok(_))
    outcome
  }

  fn publish(self, name: Str) -> Outside.publish {
    index = Tracing.begin(:publish(name))
    outcome = Outside.publish(name)
    Tracing.end(index, outcome is :ok(_))
    outcome
  }
}

data Outcome { intake: Intake, trace: Trace, took: Duration }

// When a SIGTERM comes, and when the program stalls, as it does if it's suspended or busy.
data Upsets { signal: Duration? = none, stall: Duration = forever }

const stall_length = 1500ms

fn run_spied(text: Str, workers: Workers, tries: Tries, upsets: Upsets = Upsets {}) -> Outcome {
  spy_on(text, Options { limits: Limits { workers, deadline_ms, tries } }, upsets, no_faults)
}

// Runs on "my.ledger". `set_faults` is called once that's open, so only recording meets them.
fn run_spied_on_ledger(text: Str, workers: Workers, tries: Tries, set_faults: fn()) -> Outcome {
  options = Options { limits: Limits { workers, deadline_ms, tries }, ledger_path: "my.ledger" }
  spy_on(text, options, Upsets {}, set_faults)
}

fn no_faults() {}

fn spy_on(text: Str, options: Options, upsets: Upsets, set_faults: fn()) -> Outcome {
  sim.set_max_delay(0ms)
  parsed = scenario.parse(text) catch _ { panic("it's malformed") }
  var (intake, ledger) = begin(parsed.registers, parsed.recounts, options) catch _ {
    panic("it's a conflict, or the ledger doesn't open")
  }

  set_faults()
  start = Clock.monotonic()
  with Lines = copy parsed.script,
      Tracing = Trace { start },
      Signals = FakeSignals.new(),
      Outside = Player {},
      Outside = Spy {} {
    if upsets.signal is some(delay) { Signals.after(delay, :term) }
    ending = sockets.receive_signals(
      [:term],
      signals => tasks.cancel_when(
        () => run(intake, edit ledger, options.limits, signals),
        () => stall_after(upsets.stall),
      ),
    )
    if take ledger is some(open) { open.close() }
    Outcome { intake: ending.intake, trace: Tracing.snapshot(), took: Clock.monotonic() - start }
  }
}

fn stall_after(delay: Duration) {
  if tasks.sleep(delay) is :woke { sim.block_core(stall_length) }
  _ = tasks.sleep(forever)
}

fn answer_of<T>(take reply: Reply<T>) -> T? {
  if take reply is :after(_, answer) { answer } else { none }
}

// The model's report if the whole feed is read first, and the calls are then made one by one.
fn untimed_report(take script: Script, tries: Tries) -> Text {
  var model = Model.new(samples.registers, 1, tries)
  for _ in 0..=script.batches.size {
    model.feed_answers(answer_of(script.next_batch()) else :failed)
  }

  while model.fill(0) is some(call) {
    match call.words().list() {
      ["look", scan] => model.check_answers(0, answer_of(script.next_look(scan)) else :failed)
      ["join", a, b] => model.check_answers(0, answer_of(script.next_join(a, b)) else :failed)
      ["publish", name] => model.publish_answers(0, answer_of(script.next_publish(name)))
      else => panic("the model has no other calls")
    }
  }

  model.report()
}

test "P4: neither the delays nor W change the report" (
  story: u64,
  timing: u64,
  workers: Workers,
  tries: Tries,
) {
  instant = scenario.parse(samples.scenario_text(story, 0, 0))
  outcome = run_spied(samples.scenario_text(story, timing, deadline_ms - 200), workers, tries)
  expect report.text_of(outcome.intake) == untimed_report(instant.script, tries)
}

fn expect_p5(trace: Trace, workers: Workers) {
  expect trace.peak <= workers and trace.under_way == 0
  for index, span in trace.spans {
    if span.call is :publish(_) and not span.was_answered {
      expect trace.spans[index + 1..].all(later => later.call != span.call)
    }
  }
}

test "P5: at most W calls are under way, and no publish follows a late one" (
  story: u64,
  timing: u64,
  workers: Workers,
  tries: Tries,
) {
  outcome = run_spied(samples.scenario_text(story, timing, deadline_ms + 200), workers, tries)
  expect_p5(outcome.trace, workers)
}

test "P6: after a stop, only the publishes under way are waited for" (
  story: u64,
  workers: Workers,
  tries: Tries,
) {
  text = samples.scenario_text(story, story, deadline_ms + 200)
  unstopped = run_spied(text, workers, tries)

  // The stops come as each call begins, which is a tie, and just after.
  for span in unstopped.trace.spans {
    for stop in [span.began, span.began + 1ms] {
      outcome = run_spied("{text}stop {stop.ms()}", workers, tries)
      expect_p5(outcome.trace, workers)
      expect outcome.trace.spans.all(it => it.began <= stop)
      expect outcome.intake.events.stopped or stop >= unstopped.took

      publishes = outcome.trace.spans.filter(it => it.call is :publish(_))
      expect publishes.all(it => it.was_answered or (it.ended - it.began).ms() == deadline_ms)
      expect outcome.took <= stop or publishes.any(it => it.ended == outcome.took)
      expect (outcome.took - stop).ms() <= deadline_ms
    }
  }
}

test "no call begins after a stop, however far the program has fallen behind" (
  story: u64,
  workers: Workers,
  tries: Tries,
  is_signal: Bool,
) {
  text = samples.scenario_text(story, story, deadline_ms + 200)
  unstopped = run_spied(text, workers, tries)

  // The program stalls as each call begins, and the stop comes early or late in that stall.
  for stall in Set.of(unstopped.trace.beginnings()) {
    for stop in [stall + 1ms, stall + stall_length - 1ms] {
      outcome = if is_signal {
        run_spied(text, workers, tries, Upsets { stall, signal: stop })
      } else {
        run_spied("{text}stop {stop.ms()}", workers, tries, Upsets { stall })
      }

      expect outcome.trace.beginnings().all(began => began <= stop)
      expect outcome.intake.events.stopped or stop >= unstopped.took
    }
  }
}

test "slots, the feed and the operator all work at the same time" {
  outcome = run_spied(
    """
      register ash 3
      batch 100 ok ash:1:a ash:2:b ash:3:c
      batch 200 ok ash:1:d
      look a 0 silence
      look b 400 fail
      look b 100 pass
      look d 50 pass
      look c 2000 pass
      stop 1500
      """,
    2,
    3,
  )
  expect outcome.trace.spans.map(span => (span.call, span.began.ms(), span.ended.ms())) == [
    (:look("a"), 100, 300),
    (:look("b"), 100, 500),
    (:look("d"), 300, 350),
    (:look("c"), 350, 1350),
    (:look("b"), 500, 600),
    (:join("d", "b"), 600, 600),
    (:look("c"), 1350, 1350),
    (:join("b", "c"), 1350, 1350),
    (:publish("ash"), 1350, 1350),
  ]
  expect outcome.took == 1350ms
}

test "the order in which tasks run doesn't change the report" {
  text = samples.scenario_text(each(1, 2, 3), 0, 0)
  outcome = simulate(only: [], () => run_spied(text, 3, 2))
  expect_p5(outcome.trace, 3)
  expect report.text_of(outcome.intake) == untimed_report(scenario.parse(text).script, 2)
}

// The calls whose result the history has.
fn settled_calls(history: History) -> List<Call> {
  var calls = List<Call>()
  for _, register in history.registers {
    for page, scan in register.scans {
      if register.check(CheckId { kind: :look, page }).calls > 0 { calls.push(:look(scan)) }
      next = register.scans.get(page + 1) else continue
      if register.check(CheckId { kind: :join, page }).calls > 0 { calls.push(:join(scan, next)) }
    }
  }

  calls
}

// What the outside has seen over all the runs on one ledger.
data Witness { answered: List<Call> = [], maybe_published: Map<Text, Register> = Map() }

fn Witness.watch(edit self, outcome: Outcome) {
  for span in outcome.trace.spans {
    if span.was_answered { @answered.push(span.call) }
    :publish(name) = span.call else continue
    expect not @maybe_published.has(name)
    register = outcome.intake.registers.get(name) else panic("it's declared")
    scans = List.filled_by(register.pages, i => register.scans.get(i + 1) else "missing")
    for at, scan in scans {
      expect @answered.has(:look(scan)) and (at == 0 or @answered.has(:join(scans[at - 1], scan)))
    }
  }

  for name, register in outcome.intake.registers {
    if outcome.intake.statuses.get(name) is some(:published | :unknown) {
      @maybe_published[name] = register
    }
  }
}

// Turns the lines for the ledger's registers into recounts, with any number that it will take.
fn with_recounts(take text: Text, take history: History, edit rng: random.Rng) -> Text {
  for (name, declared) in samples.registers {
    _ = history.apply(:recounted(name, 1 + rng.below(4)))
    pages = history.registers.get(name)?.pages else continue
    text = text.replace("register {name} {declared}", "recount {name} {pages}")
  }

  text
}

test "P7 to P9: no disk or power failure repeats a publish or a recorded check, or skips a check" (
  seed: u64,
) {
  has_recounts = each(false, true)
  fails_twice = each(false, true)
  var rng = random.new(seed), witness = Witness {}, most_closed = 0
  for _ in 0..8 {
    earlier = ledger.history_in_ledger()
    settled = settled_calls(earlier)
    expect earlier.closed.size <= most_closed
    for name, register in witness.maybe_published {
      expect earlier.closed.has(name) and earlier.registers.get(name) == register
    }

    changes = rng.below(40)
    loses_power = rng.below(2) == 0
    var failing_changes: List<Int> = if loses_power { [] } else { [changes] }

    // With an earlier failure, that one comes while recording is tried again.
    if fails_twice {
      gap = rng.below(min(changes, 14) + 1)
      failing_changes = if loses_power { [changes - gap] } else { [changes - gap, gap] }
    }

    story = u64(rng.below(1_000_000))
    var text = samples.scenario_text(story, story, rng.below(2) * deadline_ms)
    if has_recounts { text = with_recounts(text, earlier, edit rng) }
    workers = 1 + rng.below(2)
    outcome = run_spied_on_ledger("{text}stop {rng.below(9000)}", workers, 1 + rng.below(2), () => {
      Fs.failing_changes = failing_changes
      if loses_power { Disk.power_loss_after = changes }
    })

    expect outcome.trace.spans.all(span => not settled.has(span.call))
    expect_p5(outcome.trace, workers)
    witness.watch(outcome)
    most_closed = witness.maybe_published.size + workers

    if loses_power or rng.below(2) == 0 { Disk.restart(rng.below(10)) }
    Disk.power_loss_after = -1
    Fs.failing_changes = []
  }
}

test "a new ledger doesn't change the report" (story: u64, workers: Workers, tries: Tries) {
  text = samples.scenario_text(story, story, deadline_ms - 200)
  outcome = run_spied_on_ledger(text, workers, tries, no_faults)
  expect report.text_of(outcome.intake) == untimed_report(scenario.parse(text).script, tries)
}

// Makes "my.ledger" a ledger in which each of the sample registers is open, and ready to publish.
fn make_all_ready() {
  declarations = samples.registers.map(((name, pages)) => "register {name} {pages}\n").join("")
  scans = samples.whole_batch().map(it => " {it.name}:{it.page}:{it.scan}").join("")
  _ = run_spied_on_ledger("{declarations}batch 0 ok{scans}\nbatch 0 fail", 1, 1, no_faults)
}

test "R21: whichever call to the disk fails once, the ledger agrees with the report" (
  story: u64,
  workers: Workers,
  is_new: Bool,
) {
  set_time_limit(120s)
  var rng = random.new(story)
  var text = if is_new { samples.scenario_text(story, 0, 0) } else { "" }
  for (name, _) in samples.registers {
    end = samples.pick<Str>(edit rng, ["ok", "fail", "fail", "fail", "silence"])
    text.add("publish {name} {50 * rng.below(3)} {end}\n")
  }

  var calls = 0
  loop {
    io.remove("my.ledger")
    if not is_new { make_all_ready() }
    reported = run_spied_on_ledger(text, workers, 1, () => { Fs.failing_calls = [calls] }).intake
    if not Fs.failing_calls.is_empty() { return }

    Disk.restart(rng.below(10))
    found = ledger.history_in_ledger()
    for name, status in reported.statuses {
      expect found.closed.get(name)
        == if status is :published | :unknown { some(status) } else { none }
      expect found.registers.get(name)?.scans == reported.registers.get(name)?.scans
    }

    calls += 1
  }
}
