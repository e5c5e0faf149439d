// The lemmas behind Intake.is_done.
part of intake

// With the feed over, nothing ready and no call wanted, every register has its status.
proof fn Intake.is_judged_when_idle(self) {
  spec is_idle = not @is_reading_feed()
    and (every item: Item { not @ready.has(item) })
    and every slot in @slots { slot.item() is none }
  claim if is_idle {
    every name, _ in @registers { @statuses.has(name) }
  }

  if is_idle {
    prove every name, register in @registers { @statuses.has(name) } by {
      if not @events.stopped { register.settles_to_a_verdict(@events) }
    }
  }
}

// So counting the statuses is enough to tell that no register lacks one.
proof fn have_same_size(statuses: Map<Text, Status>, registers: Map<Text, Register>) {
  require every name, _ in statuses { registers.has(name) }
  claim (statuses.size == registers.size) == every name, _ in registers { statuses.has(name) }

  pigeonhole(statuses.keys(), name => name, registers.keys())
  if every name, _ in registers { statuses.has(name) } {
    pigeonhole(registers.keys(), name => name, statuses.keys())
  }
}
