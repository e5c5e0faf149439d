# Notes

## Open questions
None.

## Rules that must always hold
1. A register is published only when the feed has ended normally, every page is there, and every look and join of its current scans has passed, in whichever run.
2. A register is never published twice: once a publish call has succeeded or may have, no other follows, and its scans never change. That holds over all runs on one ledger, however they end or overlap, and however recording fails or is tried again. None of those damages the ledger.
3. A replacement redoes the checks of that page and no others, and an answer about the old scan never counts for the new one. A recorded `pass` or `reject` is never called for again on the same scans.
4. No more than W check and publish calls are ever under way, and a free slot takes the least ready item.
5. Without a stop, the report doesn't depend on how long calls take or on the number of workers.
6. After a stop nothing new starts, a publish under way is heard out, and the program then ends with a report.
7. A recount loses no scan, and no `pass` or `reject` with its CALLS, and it changes no other register.
8. After a report with exit 0, 1 or 4, FILE itself holds everything that carries over.

## Other rules
### The command line and the output
- An option and its value are two arguments. Before SCENARIO, any other argument that starts with `-` is an unknown option, including `--help`, `--` and `--workers=2`. The argument after `--ledger` is FILE, whatever it starts with.
- Control characters in an error's path or reason are escaped, so that it stays one line.
- If the report can't be written, the program says so on standard error and exits with 101. A closed pipe ends it with 141.

### Time and stops
- A call whose MS is 0 always meets its deadline.
- `stop MS` counts from when SCENARIO has been parsed and any ledger read, as the first feed call does.
- If the program is suspended or busy when a stop comes, nothing starts afterward, even if answers from before the stop were waiting. A signal goes ahead of all of those, so their checks are `cancelled`. The operator's stop only goes ahead of failures and missed deadlines.
- A publish keeps its slot while it waits for the ledger to show it, and its deadline counts from the call. A stop during that wait leaves the register `held stopped` and open.

### The ledger
- FILE isn't created through a link. If the disk fails just after FILE was created, it stays, as a ledger with no registers.
- A run doesn't wait for a ledger that's in use. It lets go of its own before it prints the report. An error in closing it is ignored, since all that counts as recorded has been synced.
- A scenario's recounts are recorded together with its new registers, ahead of its deliveries, but the feed doesn't wait for that. A run that's killed in its first second, or whose recording fails, leaves all of them made or none.
- Once the disk has failed, that run records nothing until R21's try. That records the publishes' outcomes first, and then the rest of the run's work. The `ledger: ` line gives the first failure, unless FILE then turns out to be lost.
- A publish that answers `fail` after FILE was lost isn't retried, and gives `failed`. If FILE is lost while it's still being read, that's exit 3.
- A link that's pointed elsewhere, or a copy that's renamed over FILE, replaces it (R20). Touching FILE, or writing the same bytes over it, changes nothing. Putting FILE back doesn't help a run that has found it lost.
