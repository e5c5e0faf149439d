# Register scan intake

`intake` takes in scans of burial registers in batches, checks their pages concurrently, redoes only the checks that a replacement scan invalidates, and publishes the registers that are complete and pass. A scenario file plays the scan feed, the checkers, the publisher and the operator. SPEC.md has the format and the rules, and NOTES.md what we decided where it's silent.

## Running it
    intake [--workers W] [--deadline MS] [--tries T] [--ledger FILE] SCENARIO

`stet build` builds it as tmp/main. Here page 2 is rejected, and its replacement passes:

    $ cat > oak.txt <<END
    register oak 2
    batch 0 ok oak:1:a oak:2:b
    look b 50 reject
    batch 400 ok oak:2:c
    END
    $ tmp/main --workers 2 oak.txt
    oak: published
      page 1 a pass 1
      page 2 c pass 1
      join 1-2 pass 1
    deliveries: accepted 3, repeated 0, refused 0

It exits with 0 if every register was published, 1 if any wasn't, 2 for a bad command line, 3 for a missing or malformed scenario, an unusable ledger or a conflict, 4 if it was stopped by the operator, SIGINT or SIGTERM, and 5 if recording in the ledger failed.

## Going on from an earlier run
With `--ledger FILE`, a run starts from the registers, scans, passes and rejects of the earlier runs on FILE, and leaves alone what they published or may have (R13 to R17). So a rescan needs only its own line:

    $ printf 'register elm 1\nbatch 0 ok elm:1:a\nlook a 0 reject\n' > monday.txt
    $ tmp/main --ledger book monday.txt | head -1
    elm: held rejected
    $ echo 'batch 0 ok elm:1:b' > friday.txt
    $ tmp/main --ledger book friday.txt | head -1
    elm: published

The ledger is one binary file, which a run locks and adds to. FILE has to be an ordinary file or a link to one. One of 2,000 registers of 300 pages takes 40 to 100 MB, by the length of its names, and about half a second to open. A run that changes nothing leaves it the same size, even if it tries a `failed` register again.

**What a kill or a loss of power costs.** Work is recorded as it happens, usually within milliseconds. R16's one second holds up to about 300,000 deliveries arriving at once, in one batch or several, in any order, and as first scans or replacements, on a disk that syncs in under 100 ms. On one machine, with 2,000 registers of 300 pages, a batch of 300,000 was safe after 0.2 to 0.5 s if sorted, and 0.4 to 0.8 s in the worst order tried. That includes its two syncs, of about 15 ms in all. A larger batch takes longer, but is still kept whole or not at all. No publish call begins until the ledger shows that it may have. All of this needs a disk that keeps what it has synced, writes a sector whole or not at all, and has file locks that every run can see.

**If the disk fails during a run,** the run stops, hears out its publishes, and tries once more to record how they ended (R21). If that works, later runs agree with its report. If it doesn't, they may call a register `unknown` that was `published`, `failed` or `held stopped`. The exit code is 5 either way, so **keep the report of any run that exits with 5**: it may be the only record of what was published.

**If FILE is moved, removed, replaced or written over during a run,** the run stops with exit 5, and writes no more to either file (R20). So keep that report too. A run looks before each write and each publish call, and before its report, which has these limits:
- A run that's only waiting doesn't notice until one of those comes.
- A change in the instant after a look is missed until the next. A publish call can then still begin, or one write can land in a ledger that's being copied over FILE, and damage it. Nothing notices a change after the last look.
- Only the last look reads all of FILE. The others go by which file it is, its size and its header.
- A change that's undone between two looks isn't noticed.

**What damage can't be noticed.** A ledger is refused if it's been cut short anywhere, or if any one of its bytes has changed. These aren't noticed:
- FILE, or just its 28-byte header, put back to an older copy, or FILE swapped for another ledger, between runs. What was published since can then be published again, as it can if runs go on from two copies.
- Bytes added at the end. They look like a write that a crash interrupted, and are ignored.
- Wider damage that happens to keep the 32-bit checksum, about one time in four billion, or an edit that's made to keep it.

## Correcting a register's number of pages
If the ledger has the wrong PAGES for a register, write a `recount` line in place of its `register` line (R18, R19):

    $ printf 'register fir 3\nbatch 0 ok fir:1:f1 fir:2:f2\n' > typo.txt
    $ tmp/main --ledger book typo.txt | grep fir:
    fir: held missing 3
    $ echo 'recount fir 2' > mend.txt
    $ tmp/main --ledger book mend.txt | grep fir:
    fir: published

It's a conflict if it would remove a page that has a scan, if the ledger lacks the register, or if there's no ledger. So is changing the number of a register that's `published` or `unknown`, so one that was published short stays as it is. Older ledgers open as they are, but a program from before `recount` calls a ledger damaged once a number in it has been corrected.

## What's proved
These rules hold within one run, whatever order things happen in. They're about what the program decides. Reading the scenario, getting work into the ledger and back out, timing, and printing the report are only tested (see the next section).

- **Deliveries (R2, R3, R15).** Each delivery is accepted, repeated or refused as the rules say, and a batch adds exactly its size to those counts. A repeated or refused one changes only its count. No scan is ever on two pages. The feed is lost exactly at T failures in a row.
- **Replacements (P1, R5).** A new scan resets its page's look and joins to `waiting 0`, and leaves every other check alone. An answer about the old scan never counts for the new one.
- **Checks (R4, R7).** A look begins only when its page is there, and a join only when both looks have passed. A check is retried exactly when it failed and has had fewer than T calls. It's `pass` or `reject` only if a call gave that answer or the ledger has it.
- **Workers (P3, R6).** At most W checks and publishes are under way. A free worker that asks for work gets the first that's ready in R6's order, and goes without only if there's none. It makes just that call and its retries, and passes on the answers that came.
- **Judging (P2, R9).** A register that isn't closed becomes ready to publish exactly when the feed has ended normally, there's been no stop, every page is there, and every look and join has passed. Otherwise it's held, for the first of R9's reasons that fits, once the feed is over and its checks have settled.
- **Publishing (R10).** Only a register that's ready is published, and it stays complete and passing from then on. The call is repeated exactly after a `fail` with tries left and no stop, so never after an `ok` or a missed deadline. The status that it ends with never changes.
- **Stopping (R11).** Once the program has noticed a stop, no check or publish begins. Checks under way become `cancelled`, and the others keep their state. Every register ends as `held stopped`, unless its publishing had begun or an earlier run closed it.
- **Finishing (R12).** The run is done exactly when the feed is over and every register has its status, so never while a publish is under way. Until then it always has something to do or a call to wait for.
- **Closed registers (R15, P7).** A register that the run starts with as `published` or `unknown` keeps its status, scans and checks, and gets no calls.
- **Recording (R13, R16).** With a ledger, each accepted delivery, each `pass` or `reject`, and each publish that's about to begin is queued for recording, and stays queued until the ledger reports it as written. A publish isn't called until its record is written. That record closes the register, and a run reopens it only if its last try answered `fail`, or if it made no call.
- **Earlier results (R14, P9).** A `pass` or `reject` that's restored from the ledger keeps its state and CALLS, and isn't called for again, until one of its pages gets a new scan. Every other check starts as `waiting 0`.
- **Recounts (R18, R19, P10, P11).** Once the ledger has been read, a `register` or `recount` line is a conflict exactly when the rules say so. The least such name is given, and then no recount is made. Otherwise each recounted register gets its new number, with a record for the ledger exactly if that's a change. A recount keeps every scan, and every check's state and CALLS. It changes no other register, and no closed one.

## What's only tested
- That a run starts where the last one left off: that the ledger is accepted, and gives back the same registers, numbers of pages, scans (replaced ones too), results and statuses. The same goes for adding a scenario's new registers to it.
- That a recount is a conflict without `--ledger` or on an absent FILE, which isn't created, and that a scenario's recounts reach the file all together or not at all, even in a stopped run.
- The ledger's file: its locking, its syncing, noticing damage, keeping a batch whole, and not growing. So P7 to P9 are proved within a run, and only tested from one run to the next: on random series of runs with failing disks and power cuts, and through main with kills and overlapping runs. The same goes for the limit of W `unknown` registers, and the exit codes 3 and 5.
- Noticing a lost ledger (R20, P12): simulated runs lose theirs in each way, every 100 ms.
- What the second try records (R21, P13): random runs have each call to the disk fail in turn, and the ledger is compared with the report. Others fail again, or lose power, soon after.
- test/ledger.py runs the built program on a ledger of 2,000 registers of 300 pages, recounts them all, kills it, denies it room, and takes its ledger away.
- test/failing_disk.py fails its system calls, and expects a single `ledger: ` line. It's skipped without strace. test/odd_files.py gives it terminals, pipes, sockets and devices as FILE.
- slow/one_second.py times R16's second on 300,000 deliveries in several orders. It needs an idle machine, so it's run by hand.
- Everything about time: deadlines, cancelling calls, hearing a stop before any more calls begin, and waking a free worker when there's work. So are the calls to the feed and the operator, and that each worker makes one call at a time. P4, P5 and P6 are tested on random scenarios in simulated time, as is that no call begins after a stop that comes while the program is stalled.
- Whole runs, with their reports and exit codes, are compared with a plain model (src/model.tests) on events in random orders. So are series of runs that go on from each other, with and without recounts.
- That each of a batch's deliveries is applied once, left to right, and that a failed or ended feed leaves the counts alone.
- The command line, the scenario's format, the report with its list of missing pages, and the specification's examples have tests of their own.
- test/large.sh runs the built program on 200,000 registers, and on registers of 9999 pages.
- test/stop.py times P6 on the real clock, with real signals, in runs of up to 100,000 pages and 20,000 registers. It also stops runs in the middle of a large batch, of judging, and of calls that answer at once, and while they're suspended.

It isn't proved that the program never panics. That each answer belongs to a call that its worker has under way is checked at run time.

## The time that P6 leaves out
After a stop, the program still has to finish parsing the scenario and the ledger, applying a batch or judging the registers, if it has begun to, and then to record its work and print the whole report. These take time in proportion to their size. Here are the times from a stop to the end, with no ledger and into a pipe on one machine. Another took 200 ms over the second row.

| The run | Time |
|-|-:|
| 100,000 pages, all checked | 30 ms |
| 100 registers of 9999 pages, none delivered | 30 ms |
| 200,000 registers of one page, none delivered | 75 ms |
| 100 registers of 9999 pages, all checked | 140 ms |
| A signal early in parsing a million lines | 190 ms |
| 1000 registers of 9999 pages, none delivered | 290 ms |
| A stop early in one batch of a million deliveries | 1 s |

## Where things are
| In src/ | What it has |
|-|-|
| checks, judging, schedule | The functions of P1, P2 and P3, and the ready queue |
| register, intake | The state of one register and of the whole run, with no waiting, and most of the claims |
| history | The entries that carry over, and the state that they add up to |
| ledger | The file that holds those entries, and whether FILE still leads to it |
| proofs/ | Lemmas |
| runner | The tasks that make the calls, with their deadlines and cancels, and the one that records |
| outside | The port through which every call goes |
| scenario, player | The scenario's format, and the stand-in that real devices would replace |
| main, options, limits, report | The command line and the output |
