// Queues the checks that may begin (R4): those of all registers, of one, or of one page.
import ./checks { CheckId, includes }
import ./limits { Page }
import ./register { Register }
import ./schedule { Item, Queue }

// The queue that a run starts with, when it goes on from earlier ones.
pub fn queue_for_all_registers(registers: Map<Text, Register>) -> Queue {
  claim every item: Item {
    result.has(item)
      == (item is :check(name, id) and registers.get(name) is some(found) and found.may_begin(id))
  }

  var ready = Queue.new()
  for name, register in registers {
    invariant every item: Item {
      ready.has(item)
        == (item is :check(owner, id)
          and not _rest.has(owner)
          and registers.get(owner) is some(found)
          and found.may_begin(id))
    }

    queue_for_register(edit ready, name, register)
  }

  ready
}

fn queue_for_register(edit ready: Queue, name: Str, register: Register) {
  claim every item: Item {
    ready.has(item)
      == ((old ready).has(item)
        or (item is :check(owner, id) and owner == name and register.may_begin(id)))
  }

  for page, _ in register.scans {
    invariant every item: Item {
      ready.has(item)
        == ((old ready).has(item)
          or (item is :check(owner, id)
            and owner == name
            and register.may_begin(id)
            and not _rest.has(id.page)))
    }

    look = CheckId { kind: :look, page }
    join = CheckId { kind: :join, page }
    if register.is_ready(look) { ready.add(:check(name, look)) }
    if page < register.pages and register.is_ready(join) { ready.add(:check(name, join)) }
  }
}

// A new scan or a result can only make ready the checks that read its own page.
pub fn queue_for_page(edit ready: Queue, name: Str, register: Register, page: Page) {
  claim every item: Item {
    ready.has(item)
      == ((old ready).has(item)
        or (item is :check(owner, id)
          and owner == name
          and includes(id.kind, id.page, page)
          and register.may_begin(id)))
  }

  for id in register.checks_of(page) {
    if register.is_ready(id) { ready.add(:check(name, id)) }
  }
}
