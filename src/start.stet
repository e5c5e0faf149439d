// The state that a run starts in: SCENARIO's registers and recounts, on top of any ledger's.
import system { Setting }
import ./history { History }
import ./intake { Intake }
import ./ledger { Ledger }
import ./limits { Limits, Page }
import ./options { Options }

// Returns that state, and the open ledger if there is one. If it fails, no ledger is left open.
pub fn begin(
  declared: Map<Text, Page>,
  recounts: Map<Text, Page>,
  options: Options,
) -> (Intake, Ledger?) {
  if options.ledger_path is some(path) {
    return begin_on_ledger(path, declared, recounts, options.limits)
  }

  History.new().refuse_conflicts(declared, recounts)
  (Intake.new(declared, options.limits), none)
}

fn begin_on_ledger(
  path: Setting,
  declared: Map<Text, Page>,
  recounts: Map<Text, Page>,
  limits: Limits,
) -> (Intake, Ledger?) {
  // FILE isn't created for a scenario that a new ledger would refuse.
  History.new().refuse_conflicts(declared, recounts) catch conflict {
    if ledger.would_create(path) { fail conflict }
  }

  var (ledger, history) = ledger.open(path)
  added = history.declare(declared, recounts) catch conflict {
    ledger.close()
    fail conflict
  }

  (Intake.resume(history, added, limits), ledger)
}
