// What earlier runs have left for this one (R14, R15), and the entries that a ledger tells it by.
import bytes { Bytes }
import ./call { Call, answer_behind, call_about }
import ./checks { CheckId, includes }
import ./judging { Events }
import ./limits { Page }
import ./outside { CheckAnswer }
import ./register { Place, Register, Status }

// One change that carries over.
pub type Entry =
  | declared(name: Text, pages: Page)
  | accepted(name: Text, page: Page, scan: Text)
  | checked(name: Text, id: CheckId, has_passed: Bool, calls: Size)
  | publishing(name: Text)  // A publish call may begin.
  | published(name: Text)
  | unpublished(name: Text)  // Each publish call failed, or none began.
  | recounted(name: Text, pages: Page)

pub Entry is Bytes { is_saved = true }

pub type History {
  pub readonly registers: Map<Text, Register> = Map(),
  // where each scan was accepted, even if it's since been replaced
  pub readonly places: Map<Text, Place> = Map(),
  pub readonly closed: Map<Text, Status> = Map(),
  // For the proofs alone: the call behind each `checked` entry, with its answer.
  pub readonly heard: ProofOnly<SpecSet<(Call, CheckAnswer)>> =
    proof_only(SpecSet<(Call, CheckAnswer)>()),
}
  // Whatever the entries were, no scan is on two pages, and a closed register is fit.
  claim every name, register in @registers {
    every page, scan in register.scans { @places.get(scan) == Place { name, page } }
  }
  claim every name, status in @closed {
    status is :published | :unknown and @registers.get(name) is some(register) and register.is_fit()
  }

  // Only a `pass` or a `reject` carries over, and only for the scans that it was about.
  claim every _, register in @registers {
    every id: CheckId { register.check(id).state is :waiting | :pass | :reject }
  }
  claim every _, register in @registers {
    every id: CheckId {
      if answer_behind(register.check(id).state) is some(answer) {
        call_about(register.scans, id) is some(call) and @heard.has((call, answer))
      }
    }
  }

pub fn History.new() -> History { History {} }

// Takes the next entry. Returns false if no run could have recorded it here.
pub fn History.apply(edit self, entry: Entry) -> Bool {
  // P7: a closed register never changes, and is reopened only by the news that it wasn't published.
  claim every name, status in old @closed {
    identical(@registers.get(name), (old @registers).get(name))
      and (@closed.has(name) or (status is :unknown and entry == :unpublished(name)))
  }

  claim if result and entry is :publishing(name) { @closed.get(name) == :unknown }

  // P9: a result is restored, and stays until one of its pages gets a new scan.
  claim if result and entry is :checked(name, id, has_passed, calls) {
    @registers.get(name) is some(register)
      and register.check(id).calls == calls
      and register.check(id).state == if has_passed { :pass } else { :reject }
  }

  claim every name, before in old @registers {
    @registers.get(name) is some(register) and every id: CheckId {
      register.check(id) == before.check(id)
        or before.check(id).state is :waiting
        or (entry is :accepted(owner, page, _)
          and owner == name
          and includes(id.kind, id.page, page))
    }
  }

  claim if entry is :declared(_, _) {
    identical(self, History { ..old self, registers: @registers })
      and every name, _ in old @registers {
        identical(@registers.get(name), (old @registers).get(name))
      }
  }

  // P10 and P11: a recount changes its own register's number of pages, and nothing else.
  claim if entry is :recounted(name, pages) {
    identical(self, History { ..old self, registers: @registers })
      and result
        == ((old self).allows_recount(name, pages) and (old @registers).get(name)?.pages != pages)
      and (every other: Text {
        other == name or identical(@registers.get(other), (old @registers).get(other))
      })
      and if result {
        (old @registers).get(name) is some(before)
          and @registers.get(name) is some(register)
          and register.pages == pages
          and register.has_same_work_as(before)
      } else {
        identical(@registers, old @registers)
      }
  }

  match entry {
    :declared(name, pages) => {
      if @registers.has(name) { return false }
      @registers[name] = Register.new(pages)
    }
    :accepted(name, page, scan) => {
      edit register = @registers.get(name) else return false
      if page > register.pages or @places.has(scan) or @closed.has(name) { return false }
      @places[scan] = Place { name, page }
      register.put_scan(page, scan)
    }
    :checked(name, id, has_passed, calls) => {
      edit register = @registers.get(name) else return false
      if (id.kind is :join and id.page >= register.pages) or not register.is_ready(id) {
        return false
      }

      register.restore(id, if has_passed { :pass } else { :reject }, calls)
      @heard = proof_only(
        if call_about(register.scans, id) is some(call) {
          @heard.with_key((call, if has_passed { :pass } else { :reject }))
        } else {
          @heard
        }
      )
    }
    :publishing(name) => {
      register = @registers.get(name) else return false
      is_fit = register.judge(Events { feed_ended: true }) is :publishable
      if @closed.has(name) or not is_fit { return false }
      @closed[name] = :unknown
    }
    :published(name) => {
      if @closed.get(name) != :unknown { return false }
      @closed[name] = :published
    }
    :unpublished(name) => {
      if @closed.get(name) != :unknown { return false }
      _ = @closed.swap_remove(name)
    }
    :recounted(name, pages) => {
      if not @allows_recount(name, pages) { return false }
      edit register = @registers.get(name) else panic("only a known register can be recounted")
      if register.pages == pages { return false }
      register.recount(pages)
    }
  }

  true
}

// R19. A closed register keeps its number, or it would stand as published with pages missing.
fn History.allows_recount(self, name: Str, pages: Page) -> Bool {
  register = @registers.get(name) else return false
  register.pages == pages or not (@closed.has(name) or register.has_scan_past(pages))
}

pub data Conflict { name: Text }

// Adds those of SCENARIO's registers that are new, makes its recounts, and returns their entries.
pub fn History.declare(
  edit self,
  declared: Map<Text, Page>,
  recounts: Map<Text, Page>,
) -> List<Entry> {
  // R19: it fails exactly if there's a conflict, names the least, and then changes nothing.
  claim every name: Text {
    if (old self).has_conflict(name, declared, recounts) {
      fails Conflict(least) and least.name <= name
    }
  }

  claim if fails Conflict(conflict) {
    identical(self, old self) and @has_conflict(conflict.name, declared, recounts)
  }

  // R18: otherwise each recount is made, and has an entry exactly if it changed the number.
  claim if succeeds {
    every name, pages in recounts { @registers.get(name)?.pages == pages }
  }

  claim if succeeds {
    every name: Text {
      every pages: Page {
        result.has(:recounted(name, pages))
          == (recounts.get(name) == pages and (old @registers).get(name)?.pages != pages)
      }
    }
  }

  // P10 and P11: no scan or result is lost, and no closed register changes, nor any that's unnamed.
  claim identical(@places, old @places) and identical(@closed, old @closed)
  claim every name, before in old @registers {
    @registers.get(name) is some(register)
      and register.has_same_work_as(before)
      and (identical(register, before) or (recounts.has(name) and not @closed.has(name)))
  }

  @refuse_conflicts(declared, recounts)

  var entries = List<Entry>()
  for name, pages in declared {
    invariant identical(@places, old @places) and identical(@closed, old @closed)
    invariant every other, _ in old @registers {
      identical(@registers.get(other), (old @registers).get(other))
    }

    invariant every entry in entries { entry is :declared(_, _) }

    if @apply(:declared(name, pages)) { entries.push(:declared(name, pages)) }
  }

  for name, pages in recounts {
    invariant identical(@places, old @places) and identical(@closed, old @closed)
    invariant every other, before in old @registers {
      @registers.get(other) is some(register)
        and register.has_same_work_as(before)
        and if recounts.get(other) is some(given)
            and given != before.pages
            and not _rest.has(other) {
              register.pages == given and not @closed.has(other)
            } else {
              identical(register, before)
            }
    }

    invariant every other: Text {
      every given: Page {
        entries.has(:recounted(other, given))
          == (recounts.get(other) == given
            and not _rest.has(other)
            and (old @registers).get(other)?.pages != given)
      }
    }

    if @apply(:recounted(name, pages)) { entries.push(:recounted(name, pages)) }
  }

  entries
}

// Fails if any of SCENARIO's lines is a conflict (R19). With no ledger, the history is empty.
pub fn History.refuse_conflicts(self, declared: Map<Text, Page>, recounts: Map<Text, Page>) {
  if @least_conflict(declared, recounts) is some(name) { fail Conflict { name } }
}

fn History.least_conflict(self, declared: Map<Text, Page>, recounts: Map<Text, Page>) -> Text? {
  claim every name: Text {
    if @has_conflict(name, declared, recounts) { result is some(least) and least <= name }
  }

  claim if result is some(name) { @has_conflict(name, declared, recounts) }

  var found: Text? = none
  for name, pages in declared {
    invariant if found is some(least) { @has_conflict(least, declared, recounts) }
    invariant every other, given in declared {
      if not _rest.has(other) and @registers.get(other) is some(known) and known.pages != given {
        found is some(least) and least <= other
      }
    }

    register = @registers.get(name) else continue
    if register.pages != pages and not (found is some(least) and least < name) { found = name }
  }

  for name, pages in recounts {
    invariant if found is some(least) { @has_conflict(least, declared, recounts) }
    invariant every other: Text {
      if @has_conflict(other, declared, recounts) and not _rest.has(other) {
        found is some(least) and least <= other
      }
    }

    invariant every other, given in declared {
      if @registers.get(other) is some(known) and known.pages != given {
        found is some(least) and least <= other
      }
    }

    if not @allows_recount(name, pages) and not (found is some(least) and least < name) {
      found = name
    }
  }

  found
}

// Whether SCENARIO's line for this name is a conflict, in the specification's own words.
spec fn History.has_conflict(
  self,
  name: Str,
  declared: Map<Text, Page>,
  recounts: Map<Text, Page>,
) -> Bool {
  register = @registers.get(name) else return recounts.has(name)
  if declared.get(name) is some(pages) and pages != register.pages { return true }
  new_end = recounts.get(name) else return false
  (any page, _ in register.scans { page > new_end })
    or (@closed.has(name) and new_end != register.pages)
}
