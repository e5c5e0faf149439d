# Register scan intake

`intake` takes in scans of burial registers in batches, checks their pages concurrently, redoes only the checks that a replacement scan invalidates, and publishes the registers that are complete and pass. A scenario file plays the scan feed, the checkers, the publisher and the operator. SPEC.md has the format and the rules, and NOTES.md what we decided where it's silent.

## Running it
    intake [--workers W] [--deadline MS] [--tries T] SCENARIO

`stet build` builds it as tmp/main. Here page 2 is rejected, and its replacement passes:

    $ cat > oak.txt <<END
    register oak 2
    batch 0 ok oak:1:a oak:2:b
    look b 50 reject
    batch 400 ok oak:2:c
    END
    $ tmp/main --workers 2 oak.txt
    oak: published
      page 1 a pass 1
      page 2 c pass 1
      join 1-2 pass 1
    deliveries: accepted 3, repeated 0, refused 0

It exits with 0 if every register was published, 1 if any wasn't, 2 for a bad command line, 3 for a missing or malformed scenario, and 4 if it was stopped by the operator, SIGINT or SIGTERM.

## What's proved
These hold for events in any order. They're about the run's state, which the tasks ask what to do, and they start from the scenario as it was parsed and end before the report is written.
- **Deliveries (R2, R3).** A delivery is counted as accepted, repeated or refused by R3's rule, and a batch adds its size to those counts, which nothing else changes. A repeated or refused one changes only its count, and no scan is ever on two pages. The feed is lost exactly at T failures in a row. That each of a batch's deliveries is applied once, left to right, is only tested.
- **Replacements (P1, R5).** A replacement resets that page's look and its joins to `waiting 0` and abandons their calls, and leaves the other checks and calls as they were. A late answer changes no check. A check is only ever `pass`, `reject` or `error` by the outcome of a call about its current scans. That an abandoned call is then cancelled is only tested.
- **Checks (R4, R7).** A look begins only when its page is there, and a join only when both looks have passed. A check is retried exactly when it failed and has had fewer than T calls.
- **Choosing (P3, R6).** The queue holds exactly the ready checks and the registers that are ready to publish. A free slot that asks for work gets the least of them in R6's order, and goes without only if there's none. There are W slots, and one is freed only when its call's outcome is handed in.
- **Judging (P2, R9).** A register is queued for publishing exactly when there's no stop, the feed has ended and isn't lost, every page is present, every look and join has passed, and its publishing hasn't begun. Any other is held as soon as the feed is over and it has no check ready or running, and not before, for the first of R9's reasons that fits. Which pages the report lists as missing is only tested.
- **Publishing (R10).** Publishing begins only for a register that's fit at that moment, and it stays fit. Once it has begun, the register is never queued again. The call is repeated exactly after a `fail` with tries left and no stop, so never after an `ok` or a missed deadline, and the status that it ends with never changes.
- **Stopping (R11, R12).** Once a stop has been heard, no slot gets new work, the checks under way are `cancelled`, the others keep their state, and every register whose publishing hasn't begun is `held stopped`. The run counts as done exactly when the feed is over and every register has its status, so not while a publish is under way. Until then there's always a feed to read, an item that's ready or a call under way.
- **The calls.** Only a slot's task makes check and publish calls. It makes the call that it was given, and makes it again only when told to retry. It hands in the answer that came, and never a `pass`, a `reject` or a publish's answer that the call didn't give.

## What's only tested
- Everything about time: deadlines, cancelling calls, hearing a stop before any more calls begin, and waking a slot's task when there's work. So are the feed's and the operator's tasks, and that each slot has just one task. P4, P5 and P6 are tested on random scenarios in simulated time, as is that no call begins after a stop that comes while the program is stalled.
- Whole runs, with their reports and exit codes, are compared with a plain model (src/model.tests) on events in random orders.
- The command line, the scenario's format and the specification's examples have tests of their own.
- test/large.sh runs the built program on 200,000 registers, and on registers of 9999 pages.
- test/stop.py times P6 on the real clock, with real signals, in runs of up to 100,000 pages and 20,000 registers. It also stops runs in the middle of a large batch, of judging, and of calls that answer at once, and while they're suspended.

It isn't proved that the program never panics. That a task hands in an outcome only for a slot that has such a call is checked at run time.

## P6 has a limit of size
After a stop, the program still has to finish parsing the scenario, applying a batch or judging the registers, if it has begun to, and then to print the whole report. These take time in proportion to their size, so a large enough run misses P6's 200 ms, as does one whose output is read slowly. These are the times from a stop to the end, into a pipe on one machine. Another took 200 ms over the second row.

| The run | Time |
|-|-:|
| 100,000 pages, all checked | 30 ms |
| 100 registers of 9999 pages, none delivered | 30 ms |
| 200,000 registers of one page, none delivered | 75 ms |
| 100 registers of 9999 pages, all checked | 140 ms |
| A signal early in parsing a million lines | 190 ms |
| 1000 registers of 9999 pages, none delivered | 290 ms |
| A stop early in one batch of a million deliveries | 1 s |

## Where things are
| In src/ | What it has |
|-|-|
| checks, judging, schedule | The functions of P1, P2 and P3, and the ready queue |
| register, intake | The state of one register and of the whole run, with no waiting, and most of the claims |
| proofs/ | Lemmas |
| runner | The tasks that make the calls, with their deadlines and cancels |
| outside | The port through which every call goes |
| scenario, player | The scenario's format, and the stand-in that real devices would replace |
| main, options, limits, report | The command line and the output |
