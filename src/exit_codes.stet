// How the program ends (SPEC.md, Failures).
import ./intake { Intake }

pub const all_published: u8 = 0
pub const some_unpublished: u8 = 1
pub const bad_usage: u8 = 2
pub const bad_scenario: u8 = 3
pub const bad_ledger: u8 = 3
pub const conflict: u8 = 3
pub const stopped: u8 = 4
pub const recording_failed: u8 = 5
pub const lost_output: u8 = 101

// The code for a run whose work is all done, and recorded if it has a ledger.
pub fn of_run(intake: Intake) -> u8 {
  if intake.events.stopped { return stopped }
  is_all_published = intake.statuses.all((_, status) => status is :published)
  if is_all_published { all_published } else { some_unpublished }
}
