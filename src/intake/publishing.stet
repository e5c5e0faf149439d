// Beginning a slot's publish, and taking its outcome (R10).
part of intake

// Counts the slot's first publish call as begun, once the ledger shows that it may have (P7). If a
// stop has come by then, it frees the slot instead (R11).
pub fn Intake.begin_publish(edit self, slot: Int) -> Clearance {
  claim (old @slots)[slot] is :publishing(name)
    and (old @publish_calls).get(name) == 0
    and (result is :withdrawn) == @events.stopped
    and (result is :call_now)
      == (not @events.stopped and not @backlog.entries.has(:publishing(name)))
    and (result is not :call_now or @publish_calls.get(name) == 1)
  claim @slots
    == if result is :withdrawn { (old @slots).with_item_at(slot, :free) } else { old @slots }

  claim if result is :withdrawn {
    (old @slots)[slot] is :publishing(name) and @has_added(:unpublished(name), old self)
  } else {
    @backlog.entries == old @backlog.entries
  }

  name = @unbegun_publish(@slots[slot]) else panic("the slot was just given a publish")
  if @events.stopped {
    _ = @publish_calls.swap_remove(name)
    @slots[slot] = :free
    @statuses[name] = :held(:stopped)
    @backlog.add(() => :unpublished(name))
    return :withdrawn
  }

  if @backlog.entries.has(:publishing(name)) { return :wait_for_ledger }
  @publish_calls[name] = 1
  :call_now
}

fn Intake.unbegun_publish(self, slot: Slot) -> Text? {
  if slot is :publishing(name) and @publish_calls.get(name) == 0 { name } else { none }
}

// Takes the outcome of the slot's publish call, which is none if it didn't answer in time.
pub fn Intake.finish_publish(edit self, slot: Int, answer: PublishAnswer?) -> AfterCall {
  // R10 and R11: only a failure is retried, with tries left and no stop. Any other end is final.
  claim (old @slots)[slot] is :publishing(name)
    and (old @publish_calls).get(name) is some(calls)
    and (result is :retry) == (answer == :failed and calls < @limits.tries and not @events.stopped)
    and @publish_calls.get(name) == (if result is :retry { calls + 1 } else { calls })
    and @statuses.get(name) == publish_status(answer, calls, @limits.tries, @events.stopped)
  claim @slots == if result is :retry { old @slots } else { (old @slots).with_item_at(slot, :free) }

  // P7: the ledger is never told to reopen a register whose call may have succeeded.
  claim (old @slots)[slot] is :publishing(name)
    and if answer == :published {
      @has_added(:published(name), old self)
    } else if answer == :failed and result is :done {
      @has_added(:unpublished(name), old self)
    } else {
      @backlog.entries == old @backlog.entries
    }

  :publishing(name) = copy @slots[slot] else panic("a publish call is never abandoned")
  edit calls = @publish_calls.get(name) else panic("the call was counted when it began")
  if calls == 0 { panic("only a call that has begun has an outcome") }
  status = publish_status(answer, calls, @limits.tries, @events.stopped) else {
    calls += 1
    return :retry
  }

  @slots[slot] = :free
  @statuses[name] = status

  // Without one of these, the ledger has it as `unknown`.
  if status is :published { @backlog.add(() => :published(name)) }
  if status is :failed { @backlog.add(() => :unpublished(name)) }
  :done
}

// The status that a publish call leaves (R10, R11), or none if it's to be retried.
fn publish_status(answer: PublishAnswer?, calls: Int, tries: Int, is_stopped: Bool) -> Status? {
  // A call that may have published the register is never repeated, nor reported as a failure.
  claim if result is none or result == :failed { answer == :failed }
  claim (result == :published) == (answer == :published)
  claim (result == :unknown) == (answer is none)
  claim (result is none) == (answer == :failed and calls < tries and not is_stopped)

  match answer {
    none => :unknown
    some(:published) => :published
    some(:failed) => if calls < tries and not is_stopped { none } else { :failed }
  }
}
