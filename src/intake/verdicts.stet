// When a register is judged, and what its verdict does (R9).
part of intake

// When the feed ends or is lost, judges each open register that has no check to wait for (R9).
fn judge_settled_registers(
  registers: Map<Text, Register>,
  closed: Map<Text, Status>,
  slots: [Slot],
  events: Events,
  edit ready: Queue,
  edit statuses: Map<Text, Status>,
) {
  proved require not events.is_feed_open() and not events.stopped
  proved require every name, register in registers {
    (closed.has(name) or shows_verdict(:too_early, name, ready, statuses))
      and is_settled(name, ready, slots) == not register.is_busy()
      and every id: CheckId { register.check(id).state is not :cancelled }
  }

  for name, register in registers {
    invariant every item: Item {
      item is :publish(_) or ready.has(item) == (old ready).has(item)
    }

    invariant every other: Text {
      if registers.get(other) is some(judged) and not closed.has(other) and not _rest.has(other) {
        shows_verdict(judged.standing(events), other, ready, statuses)
      } else {
        statuses.get(other) == (old statuses).get(other)
          and ready.has(:publish(other)) == (old ready).has(:publish(other))
      }
    }

    if not closed.has(name) and is_settled(name, ready, slots) {
      proof register.settles_to_a_verdict(events)
      apply_verdict(register.judge(events), name, edit ready, edit statuses)
    }
  }
}

// Whether the named register has no check ready or running (R9).
fn is_settled(name: Str, ready: Queue, slots: [Slot]) -> Bool {
  not ready.has_check_for(name)
    and not slots.any(slot => slot is :checking(owner, _) and owner == name)
}

// Holds the named register, or queues it for publishing.
fn apply_verdict(verdict: Verdict, name: Str, edit ready: Queue, edit statuses: Map<Text, Status>) {
  proved require verdict is not :too_early

  match verdict {
    :held(reason) => statuses[name] = :held(reason)
    :publishable => ready.add(:publish(name))
    :too_early => panic("a register is only judged when no more can happen to it")
  }
}
