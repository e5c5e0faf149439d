// Makes a run's calls: one task reads the feed, one works in each slot, and two wait for a stop.
// If there's a ledger, one more records the work.
//
// Tasks switch only at waits. No task waits between asking the Desk what to do and beginning that
// call, so the Desk's state is never stale, and a cancel can't slip in before the call.
//
// If the program has been suspended or busy, a stop may be waiting its turn behind other tasks. So
// before a task asks what to do, it calls `hear_stop`.
import sockets { SignalQueue }
import tasks { Notify }
import ./call { Call }
import ./intake { AfterCall, Intake }
import ./ledger { Ledger, Location, Problem }
import ./limits { Limits }
import ./outside { CheckAnswer, Outside, PublishAnswer }
import ./recorder { Recorder }

shared port Desk = Intake {
  is_done,
  is_reading_feed,
  finish_feed_call,
  start_call,
  is_abandoned,
  finish_check,
  begin_publish,
  finish_publish,
  stop,
  should_record,
  unrecorded_entries,
  mark_recorded,
  hand_over,
}

// Every stop that came before `time` has been heard.
type Heard { time: MonotonicTime? = none }

shared port Hearing = Heard { is_behind, catch_up_to }

// Listening for a stop costs more than an instant call does, so it's only done once a millisecond.
fn Heard.is_behind(self, now: MonotonicTime) -> Bool {
  time = @time else return true
  now - time >= 1ms
}

fn Heard.catch_up_to(edit self, time: MonotonicTime) { @time = max(@time else time, time) }

// Why recording has failed, if it has.
type Trouble { problem: Problem? = none }

shared port Recording = Trouble { failure, note_failure }

fn Trouble.failure(self) -> Problem? { @problem }

// The first problem is the one to report, unless the ledger turns out to be lost.
fn Trouble.note_failure(edit self, take problem: Problem) {
  if @problem is none or problem.reason is :lost { @problem = problem }
}

type Runner {
  deadline: Duration,
  signals: read SignalQueue,
  ledger_location: Location?,
  changed: Notify,   // An item or an entry may be ready, or all work may be done.
  recorded: Notify,  // A publish may have no more to wait for.
  cancel_feed: Notify,
  cancel_slot: List<Notify>,
}

pub data Ending { intake: Intake, ledger_problem: Problem? }

// Runs until all work is done and recorded. Any of the `signals` is a stop.
pub fn run(
  take intake: Intake,
  edit ledger: Ledger?,
  limits: Limits,
  signals: SignalQueue,
) -> Ending {
  // Only a slot's task makes a check or publish call.
  claim never uses Outside.look except [Runner.work_in]
  claim never uses Outside.join except [Runner.work_in]
  claim never uses Outside.publish except [Runner.work_in]

  runner = Runner {
    deadline: Duration.from_ms(limits.deadline_ms),
    signals,
    ledger_location: ledger?.location,
    changed: Notify.new(),
    recorded: Notify.new(),
    cancel_feed: Notify.new(),
    cancel_slot: List.filled_by(limits.workers, _ => Notify.new()),
  }

  with Desk = take intake, Hearing = Heard {}, Recording = Trouble {} {
    _ = tasks.race(
      () => runner.work_and_record(edit ledger),
      () => runner.stop_after(wait_for_operator),
      () => runner.stop_after(() => signals.next() is not none),
    )
    Ending { intake: Desk.hand_over(), ledger_problem: Recording.failure() }
  }
}

fn Runner.work_and_record(self, edit ledger: Ledger?) {
  edit open = ledger else return @work()
  var recorder = Recorder.new()
  _ = tasks.all(() => @record(edit recorder, edit open), () => @work())
  finish_recording(edit recorder, edit open) catch problem { Recording.note_failure(problem) }
}

// Once all work is done, confirms the ledger a last time (R20), or tries once more (R21).
fn finish_recording(edit recorder: Recorder, edit ledger: Ledger) {
  // There's a second try exactly if the disk failed, and it's given all that's still unrecorded.
  claim Recorder.record_again.calls.size
    == if Recording.failure returned some(Problem { reason: :disk(_), .. }) { 1 } else { 0 }
  claim before Recorder.record_again(_, _, entries) {
    last Desk.unrecorded_entries returned given and given == entries
  }

  match Recording.failure() {
    none => ledger.confirm_whole()
    some(Problem { reason: :disk(_), .. }) =>
      recorder.record_again(edit ledger, Desk.unrecorded_entries())
    some(_) => {}
  }
}

// Each turn records all the entries that came during the last.
fn Runner.record(self, edit recorder: Recorder, edit ledger: Ledger) {
  // Entries count as recorded only once the ledger has taken them.
  claim before Recorder.record(_, _, entries) {
    last Desk.unrecorded_entries returned given and given == entries
  }

  claim before Desk.mark_recorded(count) {
    last Recorder.record(_, _, entries) returned _
      and entries.size == count
      and Desk.mark_recorded.calls.size + 1 == Recorder.record.calls.size
  }

  while Recording.failure() is none {
    if not Desk.should_record() {
      if Desk.is_done() { return }
      wait_for(@changed)
      continue
    }

    entries = Desk.unrecorded_entries()
    recorder.record(edit ledger, entries) catch problem { return @stop_recording(problem) }

    Desk.mark_recorded(entries.size)
    @recorded.wake_all()
  }
}

// A failure to record is a stop (R17).
fn Runner.stop_recording(self, problem: Problem) {
  Recording.note_failure(problem)
  @stop()
}

// Stops the run if FILE is no longer its ledger (R20).
fn Runner.confirm_ledger(self) {
  location = @ledger_location else return
  if Recording.failure() is not none { return }
  location.confirm() catch problem { @stop_recording(problem) }
}

fn wait_for(news: Notify) {
  if news.wait() is not :woke {
    panic("only calls are cancelled, and never the tasks that work")
  }
}

fn Runner.work(self) {
  _ = tasks.all(
    () => @read_feed(),
    () => tasks.each_index(@cancel_slot.size, slot => @work_in(slot)),
  )
}

fn Runner.read_feed(self) {
  loop {
    @hear_stop()
    if not Desk.is_reading_feed() { return }

    outcome = @call(@cancel_feed, () => Outside.read_feed())
    @hear_signal()
    Desk.finish_feed_call(if take outcome is :ok(answer) { answer } else { :failed })
    @cancel_abandoned_calls()
    @changed.wake_all()
  }
}

fn Runner.work_in(self, slot: Int) {
  claim never uses Outside except [Runner.attempt]

  // It makes the call that the Desk last gave it, and makes it again only if the Desk said to
  // retry.
  claim before Runner.attempt(_, in_slot, call) {
    in_slot == slot
      and last Desk.start_call(slot) returned some(call)
      and Runner.attempt.calls.count(earlier => earlier.result == :done)
          + Desk.begin_publish.calls.count(asked => asked.result == :withdrawn)
          + 1
        == Desk.start_call.calls.count(start => start.result is some(some(_)))
  }

  // Each publish is cleared before its first call (P7).
  claim before Runner.attempt(_, _, call) {
    call is not :publish(_)
      or (last Desk.begin_publish(slot) returned :call_now
        and Desk.begin_publish.calls.count(asked => asked.result is some(:call_now | :withdrawn))
          == Desk.start_call.calls.count(start => start.result is some(some(:publish(_)))))
  }

  loop {
    @hear_stop()
    if Desk.is_done() { return }

    call = Desk.start_call(slot) else {
      wait_for(@changed)
      continue
    }

    if call is not :publish(_) or @clear_publish(slot) {
      while @attempt(slot, call) is :retry {}
    }

    @changed.wake_all()
  }
}

// Waits until the slot's publish may be called. Returns false if a stop came first.
fn Runner.clear_publish(self, slot: Int) -> Bool {
  loop {
    clearance = Desk.begin_publish(slot)
    if clearance is not :wait_for_ledger { return clearance is :call_now }

    @changed.wake_all()
    wait_for(@recorded)
    @confirm_ledger()
    @hear_stop()
    @changed.wake_all()  // Recording has been waiting for this publish to begin.
  }
}

fn Runner.attempt(self, slot: Int, call: Call) -> AfterCall {
  // It makes that one call, and no other.
  claim Outside.look.calls.size + Outside.join.calls.size + Outside.publish.calls.size == 1
  claim before Outside.look(scan) { call == :look(scan) }
  claim before Outside.join(first, second) { call == :join(first, second) }
  claim before Outside.publish(name) { call == :publish(name) }

  // The Desk is told the answer that came. A publish without one is never passed off as a failure.
  claim before Desk.finish_check(in_slot, answer) {
    in_slot == slot
      and (answer is :failed
        or Outside.look returned :ok(answer)
        or Outside.join returned :ok(answer))
  }

  claim before Desk.finish_publish(in_slot, answer) {
    in_slot == slot
      and (answer is none or (answer is some(given) and Outside.publish returned :ok(given)))
  }

  // Nor is an answer that came ever passed off as a failure, or as none.
  claim before Desk.finish_check(_, answer) {
    (every Outside.look returned outcome { outcome is not :ok(_) or outcome == :ok(answer) })
      and every Outside.join returned outcome { outcome is not :ok(_) or outcome == :ok(answer) }
  }

  claim before Desk.finish_publish(_, answer) {
    every Outside.publish returned outcome { outcome is not :ok(_) or answer is not none }
  }

  claim if call is :publish(_) {
    last Desk.finish_publish returned result
  } else {
    last Desk.finish_check returned result
  }

  cancel = @cancel_slot[slot]
  match call {
    :look(scan) => {
      outcome = @call(cancel, () => Outside.look(scan))
      @finish_check(slot, if outcome is :ok(answer) { answer } else { :failed })
    }
    :join(first, second) => {
      outcome = @call(cancel, () => Outside.join(first, second))
      @finish_check(slot, if outcome is :ok(answer) { answer } else { :failed })
    }
    :publish(name) => {
      outcome = tasks.limit_waits(@deadline, () => Outside.publish(name))
      @finish_publish(slot, if outcome is :ok(answer) { answer } else { none })
    }
  }
}

// These hand in an outcome. A failure may be retried, so any stop has to be heard first. Other
// answers start nothing, and keep their turn ahead of an operator's stop that came after them.
fn Runner.finish_check(self, slot: Int, answer: CheckAnswer) -> AfterCall {
  if answer is :failed { @hear_stop() } else { @hear_signal() }
  Desk.finish_check(slot, answer)
}

fn Runner.finish_publish(self, slot: Int, answer: PublishAnswer?) -> AfterCall {
  if answer == :failed {
    @confirm_ledger()
    @hear_stop()
  } else {
    @hear_signal()
  }

  Desk.finish_publish(slot, answer)
}

// Makes a call that gives up at its deadline (R8), or when `cancel` is woken.
fn Runner.call<T>(self, cancel: Notify, operation: fn() -> T) -> T {
  tasks.cancel_on_wake(cancel, () => tasks.limit_waits(@deadline, operation))
}

fn Runner.cancel_abandoned_calls(self) {
  for slot, cancel in @cancel_slot {
    if Desk.is_abandoned(slot) { cancel.wake_all() }
  }
}

// Stops the run if `wait_for_request` returns true. It then waits to be cancelled, since ending
// would win the race and cancel the publish calls.
fn Runner.stop_after(self, wait_for_request: fn() -> Bool) {
  if wait_for_request() { @stop() }
  _ = tasks.sleep(forever)
}

// Lets a stop that has already come take effect (R11).
fn Runner.hear_stop(self) {
  // Another task may take long over its turn, as with a large batch, and put this one behind again.
  // The bound is for a machine so slow that it's always behind.
  for _ in 0..4 {
    now = Clock.monotonic()
    if not Hearing.is_behind(now) { return }

    // The first sleep gets the operator's task woken, but maybe behind this one, and the second
    // lets it run.
    _ = tasks.sleep(0s)
    _ = tasks.sleep(0s)
    @hear_signal()
    Hearing.catch_up_to(now)
  }
}

// A signal's task can wake after those whose answers came later, so they have to listen for it.
fn Runner.hear_signal(self) {
  if Hearing.is_behind(Clock.monotonic()) and @signals.next(wait: 0s) is not none { @stop() }
}

fn Runner.stop(self) {
  Desk.stop()
  @cancel_feed.wake_all()
  @cancel_abandoned_calls()
  @changed.wake_all()
  @recorded.wake_all()
}

fn wait_for_operator() -> Bool { Outside.wait_for_operator() is :stop }
