# Register scan intake

Archive staff receive scans of burial registers in batches. Some pages are missing, and others are scanned again later. `intake` takes in those batches, checks several pages at a time, and publishes each register that is complete and has passed its checks. When a page gets a new scan, only the checks of that page are done again.

The program isn't connected to real devices. A text file, the **scenario**, plays their part. It says which batches the scan feed delivers, what the checkers and the publisher answer, how long they take, and whether the operator stops the run.

There are two kinds of check. A **look** checks the scan of one page. A **join** checks that one page continues the page before it, and it begins once both of their looks have passed.

## Running it
`stet build` builds the program as tmp/main. In this scenario, the register oak has two pages, which arrive as the scans a and b. The look at b rejects it, and the next batch replaces it with c.

    $ stet build
    $ cat > tmp/oak.txt <<END
    register oak 2
    batch 0 ok oak:1:a oak:2:b
    look b 50 reject
    batch 400 ok oak:2:c
    END
    $ tmp/main tmp/oak.txt
    oak: published
      page 1 a pass 1
      page 2 c pass 1
      join 1-2 pass 1
    deliveries: accepted 3, repeated 0, refused 0

Any options come before the scenario's path.

| Option | What it does |
|-|-|
| `--workers W` | Up to W checks and publishes run at once. The default is 4. |
| `--deadline MS` | The program gives up on a call after MS milliseconds. The default is 5000. |
| `--tries T` | A call that fails is made up to T times. The default is 3. |
| `--ledger FILE` | The run goes on from the work that's recorded in FILE, and adds its own. |

### Writing a scenario
MS is a time in milliseconds. A call that ends in `silence` never answers.

| Line | What it says |
|-|-|
| `register NAME PAGES` | This register has that many pages. |
| `recount NAME PAGES` | The ledger has the wrong number of pages for this register, and this is the right one. |
| `batch MS ok NAME:PAGE:SCAN ...` | The feed delivers these scans. It can also end in `fail` or `silence`, with no scans. |
| `look SCAN MS END` | One look at this scan ends in `pass`, `reject`, `fail` or `silence`. |
| `join SCAN SCAN MS END` | One join of these two scans ends in one of the same four ways. |
| `publish NAME MS END` | One call to publish this register ends in `ok`, `fail` or `silence`. |
| `stop MS` | The operator stops the run this long after it starts. |

Each call uses up the next line that's written for it. With no line left, the feed ends, a check passes and a publish succeeds. SPEC.md has the exact format and rules, and NOTES.md has what we decided where it's silent.

### Reading the report
Each register gets one status.

| Status | What it means |
|-|-|
| `published` | The publisher accepted it. |
| `failed` | It was fit to publish, but each call to the publisher failed. |
| `unknown` | It may have been published. The publisher didn't answer in time, or an earlier run ended without recording the answer. |
| `held stopped` | The run was stopped before its publishing began. |
| `held feed-lost` | The feed failed T times in a row, so there may be scans that never came. |
| `held missing 2,5` | Those pages have no scan. |
| `held rejected` | A look or a join rejected its scans. |
| `held error` | A check gave neither a pass nor a reject in T calls. |

Below the status, each page shows its scan, the state of its look and the number of calls that the look took. Each join shows its state and calls too. A state is `pass`, `reject`, `error`, `waiting` if the check never began, or `cancelled` if a stop cut it short.

The last line counts the scans that were delivered. One is repeated if it was accepted for the same page before. Otherwise it's refused if there's no such page, if it belongs to another page, or if an earlier run left its register `published` or `unknown`.

| Exit code | When it's given |
|-|-|
| 0 | Every register is published. |
| 1 | At least one register isn't published. |
| 2 | The command line is wrong. |
| 3 | The scenario is missing or malformed, the ledger can't be used, or a number of pages is in conflict. |
| 4 | The operator, SIGINT or SIGTERM stopped the run. |
| 5 | Recording in the ledger failed. |

## Going on from an earlier run
A **ledger** is a file that keeps the work from one run to the next. A run on it starts with the earlier registers, scans, passes and rejects. A register that was left `published` or `unknown` is **closed**, and never changes again. So a rescan needs only its own line:

    $ rm -f tmp/my.ledger
    $ printf 'register elm 1\nbatch 0 ok elm:1:a\nlook a 0 reject\n' > tmp/monday.txt
    $ tmp/main --ledger tmp/my.ledger tmp/monday.txt | grep elm:
    elm: held rejected
    $ echo 'batch 0 ok elm:1:b' > tmp/friday.txt
    $ tmp/main --ledger tmp/my.ledger tmp/friday.txt | grep elm:
    elm: published

If the ledger has the wrong number of pages for a register, write a `recount` line in place of its `register` line:

    $ printf 'register fir 3\nbatch 0 ok fir:1:f1 fir:2:f2\n' > tmp/typo.txt
    $ tmp/main --ledger tmp/my.ledger tmp/typo.txt | grep fir:
    fir: held missing 3
    $ echo 'recount fir 2' > tmp/mend.txt
    $ tmp/main --ledger tmp/my.ledger tmp/mend.txt | grep fir:
    fir: published

A recount is refused as a conflict if it would remove a page that has a scan, if it would change a closed register, or if there's no ledger with that register in it.

## Warnings for staff
- **Too low a number of pages can publish a register short, with exit 0.** If a register is declared with 2 pages and 3 arrive, two are published, and the only sign is `refused 1`. A recount that's too low can do the same with no sign at all. The register is then closed, so the number can't be corrected.
- **A stray scan past the true end blocks a recount.** If a register of 2 pages was declared with 5, and a scan is delivered for page 5 by mistake, a recount to 2 is a conflict. Nothing removes a scan, so the register stays held.
- **Nothing settles an `unknown` register.** The program never calls the publisher for it again, since that might publish it twice, and no line or option changes its status. You have to ask the publisher what happened.
- **Keep the report of any run that exits with 5.** It may be the only record of what was published.
- **An older copy of a ledger can publish a register again.** The program can't tell that a backup was put back between runs, or that runs are going on from two copies.

## What's proved
The proofs cover what the program decides within one run, whatever order things happen in.

**Only complete, passing registers are published.** A register that isn't closed becomes ready to publish exactly when the feed has ended normally, there's been no stop, every page is there, and every look and join has passed. Otherwise, once the feed is over and its checks have settled, it's held for the first reason that fits, in the order of the table of statuses.

**A run publishes no register twice.** It calls the publisher again only after a `fail`, and it leaves closed registers alone. With a ledger, the call waits until the ledger has reported that it shows the publish.

**A new scan redoes just its own checks.** Each delivery is accepted, repeated or refused as described above, and no scan is ever on two pages. An accepted scan resets its page's look and joins, and an answer about the old scan never counts for the new one. Every other pass and reject stands, including those that were read from the ledger.

**Work is done in order and within its limits.** At most W checks and publishes are under way, and a free worker that asks for work gets the first that's ready. A check begins only when it has what it needs. A failing check gets T calls, and the feed is lost at exactly T failures in a row.

**A run ends cleanly.** Once it has noticed a stop, it begins nothing, cancels its checks, and holds each open register whose publishing hasn't begun. It's done exactly when the feed is over and every register has its status, so never while a publish is under way. Until then it always has something to do or to wait for.

**A run's work is handed to its ledger.** Each accepted scan, pass, reject and publish stays queued until the ledger reports it as written.

**A recount loses nothing.** Once the ledger has been read, a scenario is refused exactly if it has a conflict, and then none of its recounts is made. Otherwise they all are, and they keep every scan and result and change no other register.

It isn't proved that the program never panics. That each answer belongs to a call that's under way is checked at run time.

## What's only tested
**The ledger's file is only tested.** That includes locking and syncing it, reading the same work back, adding new registers, keeping a batch or a scenario's recounts whole, and noticing that it's damaged or lost. So the rules above are only tested from one run to the next. Simulated runs meet failing disks, power cuts, kills and each other, and scripts try the built program on real files.

**Everything about time is only tested.** That includes deadlines, cancelling calls, noticing a stop promptly, waking a free worker, and that delays don't change the report. So are the calls to the feed and the operator, and that each worker makes one call at a time. Random scenarios test these in simulated time, and a script tests stops with real signals.

**The input and output are only tested.** That includes the command line, the scenario's format, applying a batch from left to right, refusing a recount when there's no ledger, the report and the exit codes. Whole runs, and series of them, are also compared with a plain model of the rules.

## Limits
### The ledger's size
The ledger is one binary file, which has to be an ordinary file or a link to one. With 2,000 registers of 300 pages, it takes 40 to 100 MB, by the length of its names, and about half a second to open. A run that changes nothing leaves it the same size, even if it tries a `failed` register again. Older ledgers open as they are, but a program from before `recount` calls a ledger damaged once a number in it has been corrected.

### A kill or a loss of power
Work is recorded as it happens, usually within milliseconds, and at most the last second of it is lost. That second holds up to about 300,000 deliveries arriving at once, in one batch or several, in any order, and as first scans or replacements, on a disk that syncs in under 100 ms. A larger batch takes longer, but is still kept whole or not at all. All of this needs a disk that keeps what it has synced, writes a sector whole or not at all, and has file locks that every run can see.

On one idle machine, with 2,000 registers of 300 pages, a batch of 300,000 was safe after 0.2 to 0.5 s if sorted, and 0.4 to 0.8 s in the worst order tried. That includes its two syncs, of about 15 ms in all. A slower or busy machine can miss the second at that size: another took 0.6 to 1.2 s in the worst order.

### A disk that fails during a run
The run stops, waits for the publishes under way, and tries once more to record how they ended. If that works, later runs agree with its report. If it doesn't, they may call a register `unknown` that was `published`, `failed` or `held stopped`. The exit code is 5 either way.

### A ledger that's lost during a run
If the file is moved, removed, replaced or written over, the run stops with exit 5, and writes no more to either file. It confirms that it still has its ledger before each write, each publish call and its report, which has these limits:
- A run that's only waiting doesn't notice until one of those comes.
- A change in the instant after it has confirmed is missed until the next time. A publish call can then still begin, or one write can land in a ledger that's being copied over the file, and damage it. Nothing notices a change after the last time.
- It reads the whole file only before the report. The other times it goes by which file it is, its size and its header.
- A change that's undone before it next confirms isn't noticed.

### Damage that can't be noticed
A ledger is refused if it's been cut short anywhere, or if any one of its bytes has changed. The program can't notice these:
- Between runs, the file or just its 28-byte header is put back to an older copy, or the file is swapped for another ledger.
- Bytes are added at the end. They seem to be a write that a crash interrupted, and are ignored.
- Wider damage happens to keep the 32-bit checksum, about one time in four billion, or an edit is made to keep it.

### How long a stop takes
After a stop, the program ends at once, or within one deadline plus 200 ms if a publish is under way. But it still has to finish any parsing, batch or judging that it has begun, and then to record its work and print the whole report. These take time in proportion to their size. Here are the times from a stop to the end, with no ledger and into a pipe on one machine. Another took 200 ms over the second row.

| The run | Time |
|-|-:|
| 100,000 pages, all checked | 30 ms |
| 100 registers of 9999 pages, none delivered | 30 ms |
| 200,000 registers of one page, none delivered | 75 ms |
| 100 registers of 9999 pages, all checked | 140 ms |
| A signal early in parsing a million lines | 190 ms |
| 1000 registers of 9999 pages, none delivered | 290 ms |
| A stop early in one batch of a million deliveries | 1 s |

## Working on it
Run `stet test` as you work. A change has to pass `stet prove --thorough` and `stet test --thorough --scripts`. Keep `--thorough` with `--scripts`, since a development build prints an extra line that fails test/failing_disk.py.

| In src/ | What it has |
|-|-|
| main, options, limits, report, exit_codes | The command line and the output |
| scenario, player | The scenario's format, and the stand-in that real devices would replace |
| outside, call | The port through which every call goes, and the calls that take up a worker |
| start | The state that a run begins in |
| runner | The tasks that make the calls, with their deadlines and cancels, and the one that records |
| intake, intake/, proofs/ | The state of the whole run, with no waiting, and most of the claims |
| register, checks, judging | One register's scans and checks, what a new scan resets, and its verdict |
| schedule, ready_checks | The queue of ready work, and which checks go in it |
| history, backlog | The entries that carry over, what they add up to, and those not yet recorded |
| recorder, ledger | Which entries are kept, and the file that keeps them safely |
| end_to_end/, model.tests | Tests of whole runs, by subject, and the plain model |

| Script | What it does with the built program |
|-|-|
| test/run.sh | It tries the exit codes and signals. |
| test/large.sh | It runs 200,000 registers, and registers of 9999 pages. |
| test/stop.py | It times stops, in runs of up to 100,000 pages and 20,000 registers. |
| test/ledger.py | It uses the largest ledger, and killed, full and lost ones. |
| test/odd_files.py | It gives terminals, pipes, sockets and devices as the ledger. |
| test/failing_disk.py | It fails each system call on the ledger. It's skipped without strace. |
| slow/one_second.py | It times the second that a kill may lose. It needs an idle machine, so run it by hand. |

The Python scripts share test/harness.py.
