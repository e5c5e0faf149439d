// What the ledger has yet to be told, in order. A run with no ledger keeps none of it.
import ./history { Entry }

pub data Backlog { has_ledger: Bool = false, entries: List<Entry> = [] }

pub fn Backlog.add(edit self, take entry: Entry) {
  if @has_ledger { @entries.push(entry) }
}
