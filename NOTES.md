# Notes

## Open questions
- P6 allows 200 ms at any size, but a batch is applied as a whole (R3) and neither the scenario nor the report has a limit of size, so a large enough run can't meet it. Should P6 name a size, or leave out the printing? We finish the batch and print the whole report, however long that takes. README.md has the times.
- Should a signal that comes while SCENARIO is still being read count as a stop (R11)? There are no registers to report on yet, so we let it end the program as usual, with no report and no exit code 4. That way it can be interrupted while it waits for a pipe.
- Should a signal end a program whose report nobody is reading? We ignore it, as R11 does a later stop, so the program waits until its output is read or closed.
- Do the scenario's rules for numbers hold for options too? We assume so: `--workers 04` and `--workers +4` are usage errors.
- What comes first when a stop and an answer are due within a millisecond of each other, as with `stop 0` and `batch 0`? We let either win.

## Rules that must always hold
1. A register is published only when the feed has ended normally, every page is there, and every look and join of its current scans has passed.
2. A register is never published twice: once a publish call has succeeded or passed its deadline, no other follows.
3. A replacement redoes the checks of that page and no others, and an answer about the old scan never counts for the new one.
4. No more than W check and publish calls are ever under way, and a free slot takes the least ready item.
5. Without a stop, the report doesn't depend on how long calls take or on the number of workers.
6. After a stop nothing new starts, a publish under way is heard out, and the program then ends with a report.

## Other rules
- An option and its value are two arguments. Before SCENARIO, any other argument that starts with `-` is an unknown option, including `--help`, `--` and `--workers=2`.
- `stop MS` counts from when SCENARIO has been parsed, as the first feed call does.
- A stop that comes while a batch is being applied leaves all of that batch's deliveries in the report.
- If the program is suspended or busy when a stop comes, nothing starts afterward, even if answers from before the stop were waiting. A signal goes ahead of all of those, so their checks are `cancelled`. The operator's stop only goes ahead of failures and missed deadlines.
- A stop or a signal that comes after all work is done changes nothing, and the report is printed whole.
- A call whose MS is 0 always meets its deadline.
- Control characters in an error's path or reason are escaped, so that it stays one line.
- If the report can't be written, the program says so on standard error and exits with 101. A closed pipe ends it with 141.
