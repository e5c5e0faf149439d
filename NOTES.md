# Notes

## Open questions
- Do the scenario's rules for numbers hold for options too? We assume so: `--workers 04` and `--workers +4` are usage errors.
- What comes first when a stop and an answer are due in the same millisecond, as with `stop 0` and `batch 0`? We let either win.

## Rules that must always hold
1. A register is published only when the feed has ended normally, every page is there, and every look and join of its current scans has passed.
2. A register is never published twice: once a publish call has succeeded or passed its deadline, no other follows.
3. A replacement redoes the checks of that page and no others, and an answer about the old scan never counts for the new one.
4. No more than W check and publish calls are ever under way, and a free slot takes the least ready item.
5. Without a stop, the report doesn't depend on how long calls take or on the number of workers.
6. After a stop nothing new starts, a publish under way is heard out, and the program then ends with a report.

## Other rules
- An option and its value are two arguments. Before SCENARIO, any other argument that starts with `-` is an unknown option, including `--help`, `--` and `--workers=2`.
