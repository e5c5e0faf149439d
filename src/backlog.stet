// What the ledger has yet to be told, in order. A run with no ledger keeps none of it.
import ./history { Entry }

pub data Backlog { has_ledger: Bool = false, entries: List<Entry> = [] }

// The entry is only made if it will be kept, since making one copies its names.
pub fn Backlog.add(edit self, make_entry: fn() -> Entry) {
  if @has_ledger { @entries.push(make_entry()) }
}
