// The state of a run, and the rules for changing it. Nothing here waits or reads a clock. The
// runner makes the calls, and reports how each one ended.
//
// This file has the state and what always holds of it, and its parts have the changes. A helper
// that's called partway through a change takes just the fields that it needs, since Intake's claims
// don't hold then.
part intake/feed, intake/slots, intake/verdicts, intake/publishing, intake/stopping
part proofs/intake

import ./backlog { Backlog }
import ./call { Call, answer_behind, call_about }
import ./checks { Check, CheckId, State, includes, is_within }
import ./history { Entry, History }
import ./judging { Events, Verdict }
import ./limits { Limits, Page }
import ./outside { CheckAnswer, Delivery, FeedAnswer, PublishAnswer }
import ./ready_checks
import ./register { Place, Register, Status }
import ./schedule { Item, Queue, goes_before }

// What a slot does once its call has ended.
pub type AfterCall = retry | done

// What a slot that was given a publish does next.
pub type Clearance = call_now | wait_for_ledger | withdrawn

// An `abandoned` slot's call is no longer wanted, but counts as under way until it has returned.
type Slot = free | checking(name: Text, id: CheckId) | publishing(name: Text) | abandoned

spec fn Slot.item(self) -> Item? {
  match self {
    :checking(name, id) => :check(name, id)
    :publishing(name) => :publish(name)
    :free | :abandoned => none
  }
}

pub data Counts { accepted: Int = 0, repeated: Int = 0, refused: Int = 0 }

spec fn Counts.total(self) -> Int { @accepted + @repeated + @refused }

pub type Intake {
  pub readonly registers: Map<Text, Register>,
  pub readonly statuses: Map<Text, Status> = Map(),
  pub readonly counts: Counts = Counts {},
  pub readonly events: Events = Events {},
  limits: Limits,
  slots: List<Slot>,
  ready: Queue = Queue.new(),
  publish_calls: Map<Text, Int> = Map(),  // 0 while it's in a slot, but hasn't begun
  closed: Map<Text, Status> = Map(),      // by earlier runs
  // where each scan was accepted, even if it's since been replaced
  places: Map<Text, Place> = Map(),
  feed_failures: Int = 0,  // in a row
  backlog: Backlog = Backlog {},
  // For the proofs alone: the call that each slot was last given, and each check call that has
  // ended, in any run, with its answer.
  given: ProofOnly<SpecMap<Int, Call>> = proof_only(SpecMap<Int, Call>()),
  heard: ProofOnly<SpecSet<(Call, CheckAnswer)>> = proof_only(SpecSet<(Call, CheckAnswer)>()),
}
  claim @slots.size == @limits.workers

  // The queue holds exactly the checks that may begin (R4), and none after a stop (R11).
  claim every name: Text {
    every id: CheckId {
      @ready.has(:check(name, id))
        == (not @events.stopped
          and @registers.get(name) is some(register)
          and register.may_begin(id))
    }
  }

  // A check is running exactly when a slot holds it, and no two slots hold the same work.
  claim every slot in @slots {
    if slot is :checking(name, id) {
      not @events.stopped
        and @registers.get(name) is some(register)
        and register.check(id).state is :running
    }
  }
  claim every name, register in @registers {
    every id: CheckId {
      if register.check(id).state is :running { @slots.has(:checking(name, id)) }
    }
  }
  claim every i, slot in @slots {
    slot.item() is none or every j, other in @slots { i == j or other != slot }
  }

  // Only a stop cancels a check.
  claim every _, register in @registers {
    every id: CheckId {
      @events.stopped or register.check(id).state is not :cancelled
    }
  }

  // An answer about a replaced scan never counts for the new one. A slot that holds a check was
  // given the call about its current scans, and a check's result is an answer to that very call.
  claim every at, slot in @slots {
    if slot is :checking(name, id) and @registers.get(name) is some(register) {
      @given.get(at) is some(call) and call_about(register.scans, id) == call
    }
  }
  claim every _, register in @registers {
    every id: CheckId {
      if answer_behind(register.check(id).state) is some(answer) {
        call_about(register.scans, id) is some(call) and @heard.has((call, answer))
      }
    }
  }

  // No scan is ever on two pages (R3).
  claim every name, register in @registers {
    every page, scan in register.scans { @places.get(scan) == Place { name, page } }
  }

  // Until a slot takes it, an open register is queued for publishing exactly when it's fit, and
  // held exactly when R9 or R11 says so, for that reason.
  claim every name: Text {
    if @registers.get(name) is some(register)
        and not @publish_calls.has(name)
        and not @closed.has(name) {
      shows_verdict(register.standing(@events), name, @ready, @statuses)
    }
  }
  claim every name: Text {
    @registers.has(name) or not (@ready.has(:publish(name)) or @statuses.has(name))
  }

  // From then on it stays fit, and is never queued or held again, unless a stop withdraws it before
  // its first call.
  claim every name, _ in @publish_calls {
    @events.feed_ended
      and not @events.feed_lost
      and @registers.get(name) is some(register)
      and register.is_fit()
      and not @ready.has(:publish(name))
      and @statuses.get(name) is not some(:held(_))
  }

  // A register whose publishing has begun is in a slot until it gets its status, and never after.
  claim every name: Text {
    @slots.has(:publishing(name)) == (@publish_calls.has(name) and not @statuses.has(name))
  }

  claim every name, calls in @publish_calls {
    calls > 0 or (calls == 0 and not @statuses.has(name))
  }

  // A closed register keeps its status, scans and checks, and is never published again (R15).
  claim every name, status in @closed {
    @statuses.get(name) == status
      and @registers.get(name) is some(register)
      and register.is_fit()
      and not @ready.has(:publish(name))
      and not @publish_calls.has(name)
  }
  claim every method except [hand_over] {
    identical(@closed, old @closed)
      and every name, _ in @closed { identical(@registers.get(name), (old @registers).get(name)) }
  }

  // No change forgets that publishing has begun, or alters how it ended.
  claim every method except [hand_over] {
    every name, calls in old @publish_calls {
      if calls > 0 {
        @publish_calls.get(name) is some(now)
          and now >= calls
          and (not (old @statuses).has(name) or @statuses.get(name) == (old @statuses).get(name))
      }
    }
  }

  // Only the feed's answers change what's known of the feed and its deliveries (R2, R3).
  claim every method except [hand_over, finish_feed_call, deliver] {
    @counts == old @counts
      and identical(@places, old @places)
      and @feed_failures == old @feed_failures
      and @events.feed_ended == old @events.feed_ended
      and @events.feed_lost == old @events.feed_lost
  }

  // A slot is only filled by starting a call, and only freed when that call has returned (P5) or
  // is withdrawn before it begins.
  claim every method except [hand_over, start_call, finish_check, begin_publish, finish_publish] {
    every at, before in old @slots {
      @slots.get(at) == before or (before is :checking(_, _) and @slots.get(at) == :abandoned)
    }
  }

  // No entry is dropped or changed until it has been recorded.
  claim every method except [hand_over, mark_recorded] {
    @backlog.has_ledger == old @backlog.has_ledger
      and every at, entry in old @backlog.entries { @backlog.entries.get(at) == entry }
  }

  claim every method except [
    hand_over,
    mark_recorded,
    finish_feed_call,
    deliver,
    start_call,
    finish_check,
    begin_publish,
    finish_publish,
  ] { @backlog.entries == old @backlog.entries }

// Whether the queue and the statuses show this verdict on the named register.
spec fn shows_verdict(
  verdict: Verdict,
  name: Str,
  ready: Queue,
  statuses: Map<Text, Status>,
) -> Bool {
  ready.has(:publish(name)) == (verdict is :publishable)
    and if verdict is :held(reason) {
      statuses.get(name) == :held(reason)
    } else {
      not statuses.has(name)
    }
}

spec fn Intake.has_same_registers_but(self, name: Str, before: Intake) -> Bool {
  every other: Text {
    other == name or identical(@registers.get(other), before.registers.get(other))
  }
}

// Whether just this entry was added for the ledger, if there is one.
spec fn Intake.has_added(self, entry: Entry, before: Intake) -> Bool {
  if @backlog.has_ledger {
    @backlog.entries == before.backlog.entries + [entry]
  } else {
    @backlog.entries == before.backlog.entries
  }
}

// `declared` gives each register's number of pages.
pub fn Intake.new(declared: Map<Text, Page>, limits: Limits) -> Intake {
  claim every name: Text { result.registers.get(name)?.pages == declared.get(name) }
  claim result.is_reading_feed() and result.limits == limits

  Intake {
    registers: Map.of_pairs(declared.map((name, pages) => (name, Register.new(pages)))),
    limits,
    slots: List.filled(limits.workers, Slot.free),
  }
}

// Goes on from earlier runs (R14, R15). `unrecorded` is the part of `history` that the ledger
// lacks.
pub fn Intake.resume(
  take history: History,
  take unrecorded: List<Entry>,
  limits: Limits,
) -> Intake {
  claim result.backlog.has_ledger and result.backlog.entries == old unrecorded
  claim identical(result.registers, old history.registers)
  claim identical(result.places, old history.places)
  claim identical(result.closed, old history.closed)
  claim result.counts == Counts {} and result.feed_failures == 0 and result.publish_calls.is_empty()
  claim result.is_reading_feed() and result.limits == limits

  ready = ready_checks.queue_for_all_registers(history.registers)
  Intake {
    registers: history.registers,
    statuses: history.closed,
    limits,
    slots: List.filled(limits.workers, Slot.free),
    ready,
    closed: history.closed,
    places: history.places,
    backlog: Backlog { has_ledger: true, entries: unrecorded },
    heard: history.heard,
  }
}

// Whether all work is done (R12).
pub fn Intake.is_done(self) -> Bool {
  claim result == (not @is_reading_feed() and every name, _ in @registers { @statuses.has(name) })

  // A run never stalls: until it's done, the feed is being read, an item is ready, or a call is
  // under way.
  claim result
    or @is_reading_feed()
    or (any item: Item { @ready.has(item) })
    or any slot in @slots { slot.item() is not none }

  // Nor does it end while any work is left, such as a publish that's under way at a stop.
  claim if result {
    (every item: Item { not @ready.has(item) }) and every slot in @slots { slot.item() is none }
  }

  proof @is_judged_when_idle()
  proof have_same_size(@statuses, @registers)
  not @is_reading_feed() and @statuses.size == @registers.size
}

// Moves the state out of the port that holds it, which saves copying it.
pub fn Intake.hand_over(edit self) -> Intake { replace(edit self, Intake.new(Map(), @limits)) }

fn register_in(registers: Map<Text, Register>, name: Str) -> edit Register {
  registers.get(name) else panic("work is only done for a declared register")
}

// The ledger

// A publish that the ledger already shows goes first. Otherwise a failure to record would stop it,
// and leave it `unknown` though it was never called.
pub fn Intake.should_record(self) -> Bool {
  not @backlog.entries.is_empty() and @slots.all(slot => {
    name = @unbegun_publish(slot) else return true
    @backlog.entries.has(:publishing(name))
  })
}

// These never end partway through a batch, which is applied in one call (R16).
pub fn Intake.unrecorded_entries(self) -> List<Entry> { @backlog.entries }

// Takes the news that the first `count` of those are safe in the ledger.
pub fn Intake.mark_recorded(edit self, count: Size) {
  require count <= @backlog.entries.size
  claim @backlog.entries == (old @backlog.entries)[count..]
    and @backlog.has_ledger == old @backlog.has_ledger

  @backlog.entries.remove_range(0, count)
}
