import random
import ./exit_codes
import ./model { Model }
import ./report
import ./samples { pick }

// A run with the registers ash and bay, which have three pages and one.
fn two_registers(workers: Int = 4, tries: Int = 3) -> Intake {
  Intake.new(Map<Text, Page>.of_pairs([("bay", 1), ("ash", 3)]), Limits { workers, tries })
}

fn Intake.receive(edit self, deliveries: [(Str, Int, Str)]) {
  @finish_feed_call(:batch(deliveries.map(((name, page, scan)) => Delivery { name, page, scan })))
}

fn Intake.look_of(self, name: Str, page: Page) -> (State, Int) {
  check = register_in(@registers, name).check(CheckId { kind: :look, page })
  (check.state, check.calls)
}

test "a scan belongs to the page that first accepted it" {
  var intake = two_registers()
  intake.receive([("ash", 0, "a"), ("ash", 4, "a"), ("cob", 1, "a"), ("ash", 999_999, "a")])
  expect intake.counts == Counts { refused: 4 }

  intake.receive([
    ("ash", 1, "a"),
    ("ash", 1, "b"),
    ("ash", 1, "a"),
    ("ash", 2, "a"),
    ("bay", 1, "b"),
  ])
  expect intake.counts == Counts { accepted: 2, repeated: 1, refused: 6 }
  expect intake.start_call(0) == :look("b")
  expect intake.start_call(1) is none
}

test "only failures in a row lose the feed" {
  var intake = two_registers(tries: 2)
  intake.finish_feed_call(:failed)
  intake.receive([])
  intake.finish_feed_call(:failed)
  expect intake.is_reading_feed()
  intake.finish_feed_call(:failed)
  expect intake.events == Events { feed_lost: true }
}

test "a join that becomes ready goes before a later register's look" {
  var intake = two_registers(workers: 1)
  intake.receive([("bay", 1, "z"), ("ash", 2, "b"), ("ash", 1, "a")])
  for call in [Call.look("a"), :look("b"), :join("a", "b"), :look("z")] {
    expect intake.start_call(0) == call
    expect intake.finish_check(0, :pass) == :done
  }
}

test "a check is an error after T calls" {
  var intake = two_registers(tries: 2)
  intake.receive([("bay", 1, "z")])
  _ = intake.start_call(0)
  expect intake.finish_check(0, :failed) == :retry
  expect intake.finish_check(0, :failed) == :done
  expect intake.look_of("bay", 1) == (:error, 2)
}

test "a late answer about a replaced scan is discarded" {
  var intake = two_registers()
  intake.receive([("ash", 1, "a"), ("bay", 1, "old")])
  _ = intake.start_call(0)
  expect intake.start_call(1) == :look("old")
  intake.receive([("bay", 1, "new")])
  expect intake.is_abandoned(1) and not intake.is_abandoned(0)

  expect intake.start_call(2) == :look("new")
  expect intake.finish_check(1, each(:pass, :reject, :failed)) == :done
  expect intake.look_of("bay", 1) == (:running, 1)
}

// A run whose feed has ended, with bay's publish call under way in slot 1 and a look of ash's in 0.
fn publishing_bay() -> Intake {
  var intake = two_registers(tries: 2)
  intake.receive([("ash", 1, "a"), ("bay", 1, "z")])
  _ = intake.start_call(0)
  _ = intake.start_call(1)
  _ = intake.finish_check(1, :pass)
  expect intake.start_call(1) is none

  intake.finish_feed_call(:end)
  expect intake.start_call(1) == :publish("bay")
  expect intake.begin_publish(1) == :call_now
  intake
}

test "each register is judged when its own checks have settled" {
  var intake = publishing_bay()
  expect intake.finish_publish(1, :published) == :done
  expect intake.statuses == Map<Text, Status>.of_pairs([("bay", :published)])
  expect not intake.is_done()

  _ = intake.finish_check(0, :reject)
  expect intake.statuses.get("ash") == :held(:missing)
  expect intake.is_done()
}

test "a publish is retried after a failure, but not after its deadline" {
  var intake = publishing_bay()
  expect intake.finish_publish(1, :failed) == :retry
  expect intake.finish_publish(1, :failed) == :done
  expect intake.statuses.get("bay") == :failed

  intake = publishing_bay()
  expect intake.finish_publish(1, none) == :done
  expect intake.statuses.get("bay") == :unknown
}

test "a stop cancels checks, but hears out a publish without retrying it" {
  var intake = publishing_bay()
  intake.stop()
  expect intake.is_abandoned(0) and not intake.is_abandoned(1)
  expect intake.finish_check(0, :pass) == :done
  expect intake.look_of("ash", 1) == (:cancelled, 1)
  expect not intake.is_done()

  expect intake.finish_publish(1, :failed) == :done
  expect intake.statuses == Map<Text, Status>.of_pairs([("ash", :held(:stopped)), ("bay", :failed)])
}

test "a stop replaces an earlier judgement" {
  var intake = publishing_bay()
  _ = intake.finish_check(0, :pass)
  expect intake.statuses.get("ash") == :held(:missing)
  intake.stop()
  expect intake.statuses.get("ash") == :held(:stopped)
}

test "after a stop, nothing starts and a late batch is discarded" {
  var intake = two_registers()
  intake.receive([("ash", 1, "a")])
  intake.stop()
  intake.receive([("ash", 2, "b")])
  expect intake.start_call(0) is none
  expect intake.counts == Counts { accepted: 1 }
  expect intake.is_done()
}

test "a stop that comes after all work is done is ignored" {
  var intake = two_registers()
  intake.finish_feed_call(:end)
  intake.stop()
  expect not intake.events.stopped
  expect intake.statuses.get("ash") == :held(:missing)
}

// A later run, in which ash's first page has passed and bay's publish has no outcome.
fn with_bay_closed() -> Intake {
  Intake.resume(history.of(history.sample() + [:publishing("bay")]), [], Limits { tries: 1 })
}

test "a resumed run makes only the checks that have no result" {
  earlier = history.of(history.sample() + [:accepted("ash", 2, "b")])
  var intake = Intake.resume(earlier, [], Limits {})
  for call in [Call.look("b"), :join("a", "b")] {
    expect intake.start_call(0) == call
    expect intake.finish_check(0, :pass) == :done
  }

  expect intake.start_call(0) is none
  intake.finish_feed_call(:end)
  expect intake.start_call(0) == :publish("bay")
}

test "a closed register refuses new scans, and earlier runs' scans keep their places" {
  var intake = with_bay_closed()
  intake.receive([("bay", 1, "new"), ("bay", 1, "z"), ("ash", 1, "old"), ("ash", 2, "old")])
  expect intake.counts == Counts { repeated: 2, refused: 2 }
  intake.receive([("ash", 2, "new")])
  expect intake.counts.accepted == 1
}

test "a closed register keeps its status, however the run ends" {
  var intake = with_bay_closed()
  if each(true, false) { intake.stop() } else { intake.finish_feed_call(each(:end, :failed)) }
  expect intake.is_done() and intake.statuses.get("bay") == :unknown
}

// A later run in which slot 0 has just been given bay's publish.
fn about_to_publish() -> Intake {
  var intake = Intake.resume(history.of(history.sample()), [], Limits {})
  intake.finish_feed_call(:end)
  expect intake.start_call(0) == :publish("bay")
  intake
}

test "a publish waits until the ledger shows it" {
  var intake = about_to_publish()
  expect intake.begin_publish(0) == :wait_for_ledger
  expect intake.should_record() and intake.unrecorded_entries() == [:publishing("bay")]
  intake.mark_recorded(1)
  expect intake.begin_publish(0) == :call_now
}

test "later entries wait for a recorded publish to begin" {
  var intake =
    Intake.resume(history.of(history.sample() + [:accepted("ash", 3, "c")]), [], Limits {})
  intake.finish_feed_call(:end)
  expect intake.start_call(0) == :look("c") and intake.start_call(1) == :publish("bay")
  _ = intake.finish_check(0, :pass)
  intake.mark_recorded(1)
  expect not intake.should_record()
  expect intake.begin_publish(1) == :call_now and intake.should_record()
}

test "a stop while a publish waits for the ledger holds the register, and leaves it open" {
  var intake = about_to_publish()
  intake.stop()
  intake.mark_recorded(each(0, 1))
  expect intake.begin_publish(0) == :withdrawn
  expect intake.is_done() and intake.statuses.get("bay") == :held(:stopped)
  expect intake.unrecorded_entries().last() == :unpublished("bay")
}

// A run and its model, with the call that the run has under way in each slot.
type Pair { intake: Intake, model: Model, calls: List<Call?>, recorded: List<Entry> = [] }

fn Pair.record(edit self) {
  entries = @intake.unrecorded_entries()
  @intake.mark_recorded(entries.size)
  @recorded.append(entries)
}

// Frees the abandoned slots with a late answer, fills the free ones, and compares them all.
fn Pair.fill_slots(edit self) {
  for slot in 0..@calls.size {
    if @intake.is_abandoned(slot) {
      expect @intake.finish_check(slot, :reject) == :done
      @calls[slot] = none
    }

    if @calls[slot] is none {
      @calls[slot] = @intake.start_call(slot)
      if @calls[slot] is some(:publish(_)) {
        @record()
        expect @intake.begin_publish(slot) == :call_now
      }
    }

    expect @model.fill(slot) == @calls[slot].map(call => match call {
      :look(scan) => "look {scan}"
      :join(first, second) => "join {first} {second}"
      :publish(name) => "publish {name}"
    })
  }
}

fn Pair.feed_answers(edit self, answer: FeedAnswer) {
  @intake.finish_feed_call(answer)
  @model.feed_answers(answer)
}

fn Pair.answer_in(edit self, slot: Int, edit rng: random.Rng) {
  call = copy @calls[slot] else return
  after = if call is :publish(_) {
    answer = pick<PublishAnswer?>(edit rng, [:published, :failed, :failed, none])
    @model.publish_answers(slot, answer)
    @intake.finish_publish(slot, answer)
  } else {
    answer =
      pick<CheckAnswer>(edit rng, [:pass, :pass, :pass, :pass, :pass, :failed, :failed, :reject])
    @model.check_answers(slot, answer)
    @intake.finish_check(slot, answer)
  }

  if after is :done { @calls[slot] = none }
}

fn Pair.take_step(edit self, edit rng: random.Rng) {
  match rng.below(60) {
    0 => {
      @intake.stop()
      @model.stop()
    }
    1..=4 => @feed_answers(:end)
    5..=7 => @feed_answers(:failed)
    8..=15 => @feed_answers(:batch(samples.batch(edit rng)))
    16..=21 => @feed_answers(:batch(samples.whole_batch()))
    else => @answer_in(rng.below(@calls.size), edit rng)
  }

  @fill_slots()
  expect @intake.is_done() == @model.is_done()
  if @model.is_done() {
    expect report.text_of(@intake) == @model.report()
    expect exit_codes.of_run(@intake) == @model.exit_code()
  }
}

fn any_limits(edit rng: random.Rng) -> Limits {
  Limits { workers: 1 + rng.below(4), tries: 1 + rng.below(3) }
}

test "events in any order give the model's calls and report" (seed: u64) {
  var rng = random.new(seed)
  for _ in 0..20 {
    limits = any_limits(edit rng)
    var pair = Pair {
      intake: Intake.new(samples.declared(), limits),
      model: Model.new(samples.registers, limits.workers, limits.tries),
      calls: List.filled(limits.workers, none),
    }

    while not pair.model.is_done() { pair.take_step(edit rng) }
  }
}

// Makes the recounts in both, which have to agree on any conflict.
fn recount_both(
  edit earlier: History,
  edit expected: Model,
  recounts: Map<Text, Page>,
) -> List<Entry> {
  conflict = expected.recount(recounts.map((name, pages) => (name, Int(pages))))
  entries = earlier.declare(Map(), recounts) catch e {
    expect conflict == e.name
    return []
  }

  expect conflict is none
  entries
}

test "runs that go on from each other agree with the model, even if some are cut short" (
  seed: u64,
) {
  expect_series_like_model(seed, has_recounts: false)
}

test "runs that go on from each other agree with the model when they make recounts" (seed: u64) {
  expect_series_like_model(seed, has_recounts: true)
}

fn expect_series_like_model(seed: u64, has_recounts: Bool) {
  var rng = random.new(seed)
  for _ in 0..5 {
    var ledger = List<Entry>(), latest = Model.new(samples.registers, 1, 1)
    for run in 0..6 {
      limits = any_limits(edit rng)
      var earlier = history.of(ledger)
      latest = latest.next_run(limits.workers, limits.tries)
      added = if has_recounts and run > 0 {
        recount_both(edit earlier, edit latest, samples.recounts(edit rng))
      } else {
        earlier.declare(samples.declared(), Map())
      }

      var pair = Pair {
        intake: Intake.resume(earlier, added, limits),
        model: latest,
        calls: List.filled(limits.workers, none),
      }

      while not pair.model.is_done() and rng.below(40) > 0 { pair.take_step(edit rng) }

      pair.record()
      ledger.extend(pair.recorded)
      latest = pair.model
    }
  }
}
