// Makes a run's calls: one task reads the feed, one works in each slot, and two wait for a stop.
//
// Tasks switch only at waits. No task waits between asking the Desk what to do and beginning that
// call, so the Desk's state is never stale, and a cancel can't slip in before the call.
import tasks { Notify }
import ./intake { AfterCall, Call, Intake }
import ./limits { Limits, Page }
import ./outside { Outside }

shared port Desk = Intake {
  is_done,
  is_reading_feed,
  finish_feed_call,
  start_call,
  is_abandoned,
  finish_check,
  finish_publish,
  stop,
  hand_over,
}

type Runner {
  deadline: Duration,
  changed: Notify,  // An item may be ready, or all work may be done.
  cancel_feed: Notify,
  cancel_slot: List<Notify>,
}

// Runs until all work is done, and returns the final state. `wait_for_signal` returns true at a
// signal to stop, and false if it's cancelled first.
pub fn run(
  registers: Map<Text, Page>,
  limits: Limits,
  wait_for_signal: concurrent fn() -> Bool,
) -> Intake {
  // Only a slot's task makes a check or publish call.
  claim never uses Outside.look except [Runner.work_in]
  claim never uses Outside.join except [Runner.work_in]
  claim never uses Outside.publish except [Runner.work_in]

  runner = Runner {
    deadline: Duration.from_ms(limits.deadline_ms),
    changed: Notify.new(),
    cancel_feed: Notify.new(),
    cancel_slot: List.filled_by(limits.workers, _ => Notify.new()),
  }

  with Desk = Intake.new(registers, limits) {
    _ = tasks.race(
      () => runner.work(),
      () => runner.stop_after(wait_for_operator),
      () => runner.stop_after(wait_for_signal),
    )
    Desk.hand_over()
  }
}

fn Runner.work(self) {
  _ = tasks.all(
    () => @read_feed(),
    () => tasks.each_index(@cancel_slot.size, slot => @work_in(slot)),
  )
}

fn Runner.read_feed(self) {
  while Desk.is_reading_feed() {
    outcome = @call(@cancel_feed, () => Outside.read_feed())
    answered = Clock.monotonic()
    Desk.finish_feed_call(if take outcome is :ok(answer) { answer } else { :failed })

    // That takes long for a large batch, or when the feed's end has many registers judged. A stop
    // that came meanwhile has to be heard before the slots are woken to start anything (R11).
    if Clock.monotonic() - answered >= 1ms { _ = tasks.sleep(0s) }
    @cancel_abandoned_calls()
    @changed.wake_all()
  }
}

fn Runner.work_in(self, slot: Int) {
  claim never uses Outside except [Runner.attempt]

  // It makes the call that the Desk last gave it, and makes it again only if the Desk said to
  // retry.
  claim before Runner.attempt(_, in_slot, call) {
    in_slot == slot
      and last Desk.start_call(slot) returned some(call)
      and Runner.attempt.calls.count(earlier => earlier.result == :done) + 1
        == Desk.start_call.calls.count(start => start.result is some(some(_)))
  }

  while not Desk.is_done() {
    call = Desk.start_call(slot) else {
      if @changed.wait() is not :woke { panic("only calls are cancelled, and never a slot's task") }
      continue
    }

    while @attempt(slot, call) is :retry {}
    @changed.wake_all()
  }
}

fn Runner.attempt(self, slot: Int, call: Call) -> AfterCall {
  // It makes that one call, and no other.
  claim Outside.look.calls.size + Outside.join.calls.size + Outside.publish.calls.size <= 1
  claim before Outside.look(scan) { call == :look(scan) }
  claim before Outside.join(first, second) { call == :join(first, second) }
  claim before Outside.publish(name) { call == :publish(name) }

  // The Desk is told the answer that came. A publish without one is never passed off as a failure.
  claim before Desk.finish_check(in_slot, answer) {
    in_slot == slot
      and (answer is :failed
        or Outside.look returned :ok(answer)
        or Outside.join returned :ok(answer))
  }

  claim before Desk.finish_publish(in_slot, answer) {
    in_slot == slot
      and (answer is none or (answer is some(given) and Outside.publish returned :ok(given)))
  }

  claim if call is :publish(_) {
    last Desk.finish_publish returned result
  } else {
    last Desk.finish_check returned result
  }

  cancel = @cancel_slot[slot]
  match call {
    :look(scan) => {
      outcome = @call(cancel, () => Outside.look(scan))
      Desk.finish_check(slot, if outcome is :ok(answer) { answer } else { :failed })
    }
    :join(first, second) => {
      outcome = @call(cancel, () => Outside.join(first, second))
      Desk.finish_check(slot, if outcome is :ok(answer) { answer } else { :failed })
    }
    :publish(name) => {
      outcome = tasks.limit_waits(@deadline, () => Outside.publish(name))
      Desk.finish_publish(slot, if outcome is :ok(answer) { answer } else { none })
    }
  }
}

// Makes a call that gives up at its deadline (R8), or when `cancel` is woken.
fn Runner.call<T>(self, cancel: Notify, operation: fn() -> T) -> T {
  tasks.cancel_on_wake(cancel, () => tasks.limit_waits(@deadline, operation))
}

fn Runner.cancel_abandoned_calls(self) {
  for slot, cancel in @cancel_slot {
    if Desk.is_abandoned(slot) { cancel.wake_all() }
  }
}

// Stops the run if `wait_for_request` returns true. It then waits to be cancelled, since ending
// would win the race and cancel the publish calls.
fn Runner.stop_after(self, wait_for_request: fn() -> Bool) {
  if wait_for_request() {
    Desk.stop()
    @cancel_feed.wake_all()
    @cancel_abandoned_calls()
    @changed.wake_all()
  }

  _ = tasks.sleep(forever)
}

fn wait_for_operator() -> Bool { Outside.wait_for_operator() is :stop }
