# Register scan intake

`intake` takes in scans of burial registers in batches, checks their pages concurrently, redoes only the checks that a replacement scan invalidates, and publishes the registers that are complete and pass. A scenario file plays the scan feed, the checkers, the publisher and the operator. SPEC.md has the format and the rules, and NOTES.md what we decided where it's silent.

## Running it
    intake [--workers W] [--deadline MS] [--tries T] [--ledger FILE] SCENARIO

`stet build` builds it as tmp/main. Here page 2 is rejected, and its replacement passes:

    $ cat > oak.txt <<END
    register oak 2
    batch 0 ok oak:1:a oak:2:b
    look b 50 reject
    batch 400 ok oak:2:c
    END
    $ tmp/main --workers 2 oak.txt
    oak: published
      page 1 a pass 1
      page 2 c pass 1
      join 1-2 pass 1
    deliveries: accepted 3, repeated 0, refused 0

It exits with 0 if every register was published, 1 if any wasn't, 2 for a bad command line, 3 for a missing or malformed scenario, an unusable ledger or a conflict, 4 if it was stopped by the operator, SIGINT or SIGTERM, and 5 if recording in the ledger failed.

## Going on from an earlier run
With `--ledger FILE`, a run starts from the registers, scans, passes and rejects of the earlier runs on FILE, and leaves alone what they published or may have (R13 to R17). So a rescan needs only its own line:

    $ printf 'register elm 1\nbatch 0 ok elm:1:a\nlook a 0 reject\n' > monday.txt
    $ tmp/main --ledger book monday.txt | head -1
    elm: held rejected
    $ echo 'batch 0 ok elm:1:b' > friday.txt
    $ tmp/main --ledger book friday.txt | head -1
    elm: published

The ledger is one binary file, which a run locks and adds to. One of 2,000 registers of 300 pages takes 40 to 100 MB, by the length of its names, and about half a second to open. A run that changes nothing leaves it the same size, even if it tries a `failed` register again.

**What a kill or a loss of power costs.** Work is recorded as it happens, usually within milliseconds. R16's one second holds up to about 300,000 deliveries arriving at once, in one batch or several, on a disk that syncs in under 100 ms. On one machine, a batch of 300,000 was safe after 0.3 s, and one of 600,000 after 0.8 s. A larger one takes longer, but is still kept whole or not at all. No publish call begins until the ledger shows that it may have. All of this needs a disk that keeps what it has synced, writes a sector whole or not at all, and has file locks that every run can see.

**What damage can't be noticed.** A ledger is refused if it's been cut short anywhere, or if any one of its bytes has changed. These aren't noticed:
- FILE, or just its 28-byte header, put back to an older copy, or FILE swapped for another ledger. What was published since can then be published again, as it can if runs go on from two copies.
- Bytes added at the end. They look like a write that a crash interrupted, and are ignored.
- Wider damage that happens to keep the 32-bit checksum, about one time in four billion, or an edit that's made to keep it.

## Correcting a register's number of pages
If the ledger has the wrong PAGES for a register, write a `recount` line in place of its `register` line (R18, R19):

    $ printf 'register fir 3\nbatch 0 ok fir:1:f1 fir:2:f2\n' > typo.txt
    $ tmp/main --ledger book typo.txt | grep fir:
    fir: held missing 3
    $ echo 'recount fir 2' > mend.txt
    $ tmp/main --ledger book mend.txt | grep fir:
    fir: published

It's a conflict if it would remove a page that has a scan, if the ledger lacks the register, or if there's no ledger. So is changing the number of a register that's `published` or `unknown`, so one that was published short stays as it is. Older ledgers open as they are, but a program from before `recount` calls a ledger damaged once a number in it has been corrected.

## What's proved
These hold for events in any order. They're about the run's state, which the tasks ask what to do, and they start from the scenario and the ledger's entries as they were parsed, and end before the report is written.
- **Deliveries (R2, R3).** A delivery is counted as accepted, repeated or refused by the rules of R3 and R15, and a batch adds its size to those counts, which nothing else changes. A repeated or refused one changes only its count, and no scan is ever on two pages. The feed is lost exactly at T failures in a row. That each of a batch's deliveries is applied once, left to right, is only tested.
- **Replacements (P1, R5).** A replacement resets that page's look and its joins to `waiting 0` and abandons their calls, and leaves the other checks and calls as they were. A late answer changes no check. A check is only ever `pass`, `reject` or `error` by the outcome of a call about its current scans, or by a ledger's entry for one. That an abandoned call is then cancelled is only tested.
- **Checks (R4, R7).** A look begins only when its page is there, and a join only when both looks have passed. A check is retried exactly when it failed and has had fewer than T calls.
- **Choosing (P3, R6).** The queue holds exactly the ready checks and the registers that are ready to publish. A free slot that asks for work gets the least of them in R6's order, and goes without only if there's none. There are W slots, and one is freed only when its call's outcome is handed in, or when a stop withdraws a publish that hasn't been called.
- **Judging (P2, R9).** A register that isn't closed is queued for publishing exactly when there's no stop, the feed has ended and isn't lost, every page is present, every look and join has passed, and no slot has taken it yet. Any other is held as soon as the feed is over and it has no check ready or running, and not before, for the first of R9's reasons that fits. Which pages the report lists as missing is only tested.
- **Publishing (R10).** Publishing begins only for a register that's fit at that moment, and it stays fit. Once it has begun, the register is never queued again. The call is repeated exactly after a `fail` with tries left and no stop, so never after an `ok` or a missed deadline, and the status that it ends with never changes.
- **Stopping (R11, R12).** Once a stop has been heard, no slot gets new work, the checks under way are `cancelled`, the others keep their state, no publish is cleared to begin, and every open register whose publishing hasn't begun ends as `held stopped`. The run counts as done exactly when the feed is over and every register has its status, so not while a publish is under way. Until then there's always a feed to read, an item that's ready or a call under way.
- **The calls.** Only a slot's task makes check and publish calls. It makes the call that it was given, and makes it again only when told to retry. It hands in the answer that came, and never a `pass`, a `reject` or a publish's answer that the call didn't give.
- **Closed registers (R15, P7).** A register that the ledger's entries leave closed keeps its status, scans and checks for the whole run, and gets no calls. The entry that announces a publish closes its register, and only an entry that says it wasn't published reopens it. A run adds that one only after its last try has answered `fail`, or when it made no call.
- **Recording (R13, R16).** A run adds an entry for each accepted delivery, each `pass` or `reject`, and each publish that a slot takes. No entry is dropped until the ledger has reported it as written, and a publish isn't called before its own has been. That the file then holds them is only tested.
- **Earlier results (R14, P8, P9).** Only a `pass` or a `reject` carries over. It keeps its state and calls, and isn't called for again, until one of its pages gets a new scan. Whatever the entries are, no scan is on two pages, and every check of a closed register has passed.
- **Recounts (R18, R19, P10, P11).** Given a ledger's entries, a scenario is refused exactly when one of its `register` or `recount` lines is a conflict. The least such name is given, and none of its recounts is made. Otherwise each register that's recounted has its new number, with an entry for the ledger exactly if that's a change. Whether it's made or replayed, a recount leaves every scan, and every check's state and calls, as they were, and changes neither another register nor a closed one.

## What's only tested
- That a recount is a conflict without `--ledger` or on an absent FILE, which isn't created, and that a scenario's recounts reach the file all together or not at all, even in a stopped run.
- The ledger's file: its locking, its syncing, noticing damage, keeping a batch whole, and not growing. So P7 to P9 are proved within a run, and only tested from one run to the next: on random series of runs with failing disks and power cuts, and through main with kills and overlapping runs. The same goes for the limit of W `unknown` registers, and the exit codes 3 and 5.
- test/ledger.py runs the built program on a ledger of 2,000 registers of 300 pages, recounts them all, kills it, and denies it room. The times above were measured by hand.
- Everything about time: deadlines, cancelling calls, hearing a stop before any more calls begin, and waking a slot's task when there's work. So are the feed's and the operator's tasks, and that each slot has just one task. P4, P5 and P6 are tested on random scenarios in simulated time, as is that no call begins after a stop that comes while the program is stalled.
- Whole runs, with their reports and exit codes, are compared with a plain model (src/model.tests) on events in random orders. So are series of runs that go on from each other, with and without recounts.
- The command line, the scenario's format and the specification's examples have tests of their own.
- test/large.sh runs the built program on 200,000 registers, and on registers of 9999 pages.
- test/stop.py times P6 on the real clock, with real signals, in runs of up to 100,000 pages and 20,000 registers. It also stops runs in the middle of a large batch, of judging, and of calls that answer at once, and while they're suspended.

It isn't proved that the program never panics. That a task hands in an outcome only for a slot that has such a call is checked at run time.

## The time that P6 leaves out
After a stop, the program still has to finish parsing the scenario and the ledger, applying a batch or judging the registers, if it has begun to, and then to record its work and print the whole report. These take time in proportion to their size. Here are the times from a stop to the end, with no ledger and into a pipe on one machine. Another took 200 ms over the second row.

| The run | Time |
|-|-:|
| 100,000 pages, all checked | 30 ms |
| 100 registers of 9999 pages, none delivered | 30 ms |
| 200,000 registers of one page, none delivered | 75 ms |
| 100 registers of 9999 pages, all checked | 140 ms |
| A signal early in parsing a million lines | 190 ms |
| 1000 registers of 9999 pages, none delivered | 290 ms |
| A stop early in one batch of a million deliveries | 1 s |

## Where things are
| In src/ | What it has |
|-|-|
| checks, judging, schedule | The functions of P1, P2 and P3, and the ready queue |
| register, intake | The state of one register and of the whole run, with no waiting, and most of the claims |
| history | The entries that carry over, and the state that they add up to |
| ledger | The file that holds those entries |
| proofs/ | Lemmas |
| runner | The tasks that make the calls, with their deadlines and cancels, and the one that records |
| outside | The port through which every call goes |
| scenario, player | The scenario's format, and the stand-in that real devices would replace |
| main, options, limits, report | The command line and the output |
