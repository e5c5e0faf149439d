// Decides which of a run's entries the ledger keeps. Writing them safely is the ledger's own job.
import ./history { Entry }
import ./ledger { Ledger, Problem }

// What this run has recorded so far.
pub type Recorder {
  open_publishes: Int = 0,       // `publishing` entries that no `unpublished` has undone
  has_other_work: Bool = false,  // whether there's been an entry of any other kind
}

pub fn Recorder.new() -> Recorder { Recorder {} }

// Returns once the entries would survive a loss of power. If it fails, the ledger has all of them
// or none, and only `record_again` may follow.
pub fn Recorder.record(edit self, edit ledger: Ledger, entries: [Entry]) fails Problem {
  next = @after(entries)
  if next.cancels_out() {
    ledger.roll_back()
    self = next  // They're gone from the ledger now, even if the cut fails.
    ledger.cut_tail()
  } else {
    ledger.append(entries)
    self = next
  }
}

// Tries once more after the disk has failed (R21). `entries` are those of any failed record and all
// since, and no publish may be under way or waiting.
pub fn Recorder.record_again(edit self, edit ledger: Ledger, entries: [Entry]) fails Problem {
  ledger.recover()

  // The outcomes go first, in case there's only room for those.
  outcomes = entries.filter(entry => @ends_recorded_publish(entry, entries))
  other_work = entries.filter(entry => not is_about_publishing(entry))
  for group in [outcomes, other_work] {
    if not group.is_empty() { @record(edit ledger, group) }
  }
}

fn Recorder.after(self, entries: [Entry]) -> Recorder {
  var next = self
  for entry in entries {
    match entry {
      :publishing(_) => next.open_publishes += 1
      :unpublished(_) => next.open_publishes -= 1
      else => next.has_other_work = true
    }
  }

  next
}

// Whether the run's entries add up to no change. They're dropped then, or a register whose
// publishing fails in every run would keep growing the ledger.
fn Recorder.cancels_out(self) -> Bool { @open_publishes == 0 and not @has_other_work }

// Whether this is the outcome of a publish that the ledger shows. One whose `publishing` entry is
// still unrecorded never began, so it needs neither entry. And the ledger shows none if the failure
// came just after they had cancelled out.
fn Recorder.ends_recorded_publish(self, entry: Entry, unrecorded: [Entry]) -> Bool {
  entry is :published(name) | :unpublished(name)
    and @open_publishes > 0
    and not unrecorded.has(:publishing(name))
}

fn is_about_publishing(entry: Entry) -> Bool {
  entry is :publishing(_) | :published(_) | :unpublished(_)
}
