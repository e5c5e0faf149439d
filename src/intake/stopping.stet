// What a stop does to a run (R11).
part of intake

// Cancels the checks, and holds every open register whose publishing hasn't begun (R11).
pub fn Intake.stop(edit self) {
  spec is_ignored = old @events.stopped or (old self).is_done()
  claim if is_ignored { identical(self, old self) } else { @events.stopped }

  // The checks under way become `cancelled`, and the others keep their state.
  claim if not is_ignored {
    every name, before in old @registers {
      @registers.get(name) is some(register) and every id: CheckId {
        register.check(id)
          == if before.check(id).state is :running {
            Check { ..before.check(id), state: :cancelled }
          } else {
            before.check(id)
          }
      }
    }
  }

  if @events.stopped or @is_done() { return }
  @events.stopped = true
  @ready = Queue.new()

  for slot in 0..@slots.size {
    invariant every other: Text { @registers.has(other) == (old @registers).has(other) }
    invariant every other, _ in @publish_calls {
      identical(@registers.get(other), (old @registers).get(other))
    }

    invariant every other, before in old @registers {
      @registers.get(other) is some(register) and every id: CheckId {
        register.check(id)
          == if (old @slots)[..slot].has(:checking(other, id)) {
            Check { ..before.check(id), state: :cancelled }
          } else {
            before.check(id)
          }
      }
    }

    invariant every at, before in old @slots {
      @slots[at] == if at < slot and before is :checking(_, _) { :abandoned } else { before }
    }

    invariant every name, register in @registers {
      every id: CheckId {
        if register.check(id).state is :running { @slots.has(:checking(name, id)) }
      }
    }

    invariant every other in @slots {
      if other is :checking(name, id) {
        @registers.get(name) is some(register) and register.check(id).state is :running
      }
    }

    :checking(name, id) = copy @slots[slot] else continue
    register_in(edit @registers, name).settle(id, :cancelled)
    @slots[slot] = :abandoned
  }

  for name, register in @registers {
    invariant every item: Item { not @ready.has(item) }
    invariant every other: Text {
      @statuses.get(other)
        == if @registers.has(other)
            and not _rest.has(other)
            and not @publish_calls.has(other)
            and not @closed.has(other) {
              some(Status.held(:stopped))
            } else {
              (old @statuses).get(other)
            }
    }

    if not @publish_calls.has(name) and not @closed.has(name) {
      apply_verdict(register.judge(@events), name, edit @ready, edit @statuses)
    }
  }
}
