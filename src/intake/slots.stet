// Giving a slot its work, and taking a check's outcome (R6, R7).
part of intake

// Gives a free slot the least ready item (R6). A check's call counts as begun, but a publish has to
// be cleared by `begin_publish`.
pub fn Intake.start_call(edit self, slot: Int) -> Call? {
  require 0 <= slot < @slots.size and @slots[slot] is :free

  // A free slot never idles while an item is ready, and it takes the least.
  claim (result is not none) == any item: Item { (old @ready).has(item) }
  claim if result is none { identical(self, old self) }
  claim if result is not none {
    @slots[slot].item() is some(taken) and (old @ready).has(taken) and every item: Item {
      if (old @ready).has(item) { item == taken or goes_before(taken, item) }
    }
  }

  claim @slots == (old @slots).with_item_at(slot, @slots[slot])
  claim if result is some(call) { @given.get(slot) == call }

  // A check's first call counts as one, so it has all T tries (R7). No other check changes.
  claim if @slots[slot] is :checking(name, id) {
    (old @registers).get(name) is some(before)
      and @registers.get(name) is some(register)
      and register.check(id).calls == 1
      and register.differs_only_in(id, before)
      and @has_same_registers_but(name, old self)
  } else {
    identical(@registers, old @registers)
  }

  // A publish is given only for a register that's fit now, and for which none has begun before.
  claim if result is some(:publish(name)) {
    @slots[slot] == :publishing(name)
      and @events == Events { feed_ended: true }
      and @registers.get(name) is some(register)
      and register.is_fit()
      and not (old @publish_calls).has(name)
      and @publish_calls.get(name) == 0
  }

  claim if result is some(:publish(name)) {
    @has_added(:publishing(name), old self)
  } else {
    @backlog.entries == old @backlog.entries
  }

  // After a stop, nothing starts (R11).
  claim if old @events.stopped { result is none }

  item = try @ready.next(@slots.count(other => other is not :free), @limits.workers)
  _ = @ready.remove(item)
  call: Call = match item {
    :check(name, id) => {
      @slots[slot] = :checking(name, id)
      edit register = register_in(edit @registers, name)
      prove register.may_begin(id)
      prove register.standing(@events) is :too_early
      register.begin_call(id)
      prove register.standing(@events) is :too_early
      check_call(register, id)
    }
    :publish(name) => {
      @slots[slot] = :publishing(name)
      @publish_calls[name] = 0
      @backlog.add(() => :publishing(name))
      :publish(name)
    }
  }

  @given = proof_only(@given.with_entry(slot, call))
  call
}

fn check_call(register: Register, id: CheckId) -> Call {
  first = register.scans.get(id.page) else panic("a ready check has its scans")
  match id.kind {
    :look => :look(first)
    :join => :join(first, register.scans.get(id.page + 1) else panic("a ready join has both scans"))
  }
}

// Whether the slot's call should be cancelled.
pub fn Intake.is_abandoned(self, slot: Int) -> Bool { @slots[slot] is :abandoned }

// Takes the outcome of the slot's check call (R7). One that passed its deadline has `failed`.
pub fn Intake.finish_check(edit self, slot: Int, answer: CheckAnswer) -> AfterCall {
  require 0 <= slot < @slots.size and @slots[slot] is :checking(_, _) | :abandoned

  // R7: only a failure is retried, until T calls have been made. No other check changes.
  claim if (old @slots)[slot] is :checking(name, id) {
    (old @registers).get(name) is some(before)
      and @registers.get(name) is some(register)
      and (result is :retry) == (answer is :failed and before.check(id).calls < @limits.tries)
      and register.check(id).calls
        == before.check(id).calls + (if result is :retry { 1 } else { 0 })
      and (result is :retry or answer_behind(register.check(id).state) == answer)
      and register.differs_only_in(id, before)
      and @has_same_registers_but(name, old self)
  }

  // The ledger is told of each `pass` and `reject`, with its calls, and of no other outcome (R14).
  claim if (old @slots)[slot] is :checking(name, id) and answer is not :failed {
    @registers.get(name) is some(register)
      and @has_added(:checked(name, id, answer is :pass, register.check(id).calls), old self)
  } else {
    @backlog.entries == old @backlog.entries
  }

  // A late answer changes nothing, not even a count of calls.
  claim if (old @slots)[slot] is :abandoned {
    result is :done and identical(self, Intake { ..old self, slots: @slots, heard: @heard })
  }

  claim @slots == if result is :retry { old @slots } else { (old @slots).with_item_at(slot, :free) }

  @heard = proof_only(
    if @given.get(slot) is some(call) { @heard.with_key((call, answer)) } else { @heard }
  )
  :checking(name, id) = copy @slots[slot] else {
    @slots[slot] = :free  // The call was abandoned, so its answer is discarded.
    return :done
  }

  edit register = register_in(edit @registers, name)
  prove register.standing(@events) is :too_early
  prove not @statuses.has(name) and not @ready.has(:publish(name))
  if answer is :failed and register.check(id).calls < @limits.tries {
    register.begin_call(id)
    return :retry
  }

  @slots[slot] = :free
  register.settle(id, final_state(answer))
  if answer is not :failed {
    @backlog.add(() => :checked(name, id, answer is :pass, register.check(id).calls))
  }

  ready_checks.queue_for_page(edit @ready, name, register, id.page)
  prove is_settled(name, @ready, @slots) == not register.is_busy()
  if not @events.is_feed_open() and is_settled(name, @ready, @slots) {
    proof register.settles_to_a_verdict(@events)
    apply_verdict(register.judge(@events), name, edit @ready, edit @statuses)
  }

  :done
}

table final_state(last_answer: CheckAnswer) -> State {
  :pass   => :pass
  :reject => :reject
  :failed => :error
}
