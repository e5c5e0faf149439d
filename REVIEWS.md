# Reviews

## 2027-01-06, of 05275fc
One small bug. I saw no wrong report, and no lost work or second publish beyond what's listed for the owner.

### Bug
**A ledger that's the program's own terminal or output pipe hangs it, and Ctrl-C doesn't end it.**
- Input: `intake --ledger /dev/stdout s.txt`, at a terminal or with `| cat`. s.txt is any valid scenario, such as `register a 1`.
- Right answer: a `ledger: ` line and exit 3, since FILE isn't a ledger (SPEC.md, Failures). A named pipe, a piped /dev/stdin and /dev/null all get that.
- What it did: it printed nothing, and was still waiting after 12 minutes in the pipe. Neither SIGINT nor SIGTERM ended it, and it took SIGKILL. No data is harmed.

### For the owner to decide
SPEC.md allows these, or README.md or NOTES.md names them, but each could hurt a user.
1. **A number that's too low can publish a register short, for good.** `register f 2` with `batch 0 ok f:1:1 f:2:2 f:3:3` publishes two pages and exits with 0. The only sign is `refused 1`, and `recount f 3` is then a conflict. A recount that's mistyped too low does the same, with no sign at all: with pages 1 to 3 of 5 in, `recount f 3` publishes at once, and `recount f 4` is then a conflict. This is NOTES.md's open question.
2. **A stray scan blocks a recount for good.** If `f` was declared with 5 pages for 2, and `f:5:g1` was delivered by mistake, `recount f 2` is a conflict (R19). Nothing removes a scan, so `f` stays `held missing 3,4`, and `g1` is refused for its own register.
3. **Restoring a backup publishes again, without warning.** After an older copy was put back, a published register got another publish call. If the copy is written over FILE during a run (`cp old book`), that run still reports `published` and exits with 0, and the next finds the ledger `damaged`. If FILE is moved away during a run, the next starts an empty ledger.
4. **Nothing settles an `unknown` register.** When the ledger ran out of room just after the publishes began, the report said `published` (exit 5), and the next run said `unknown`, which never changes. NOTES.md says that a kill can leave one so that was never published.
5. **There's no going back after a recount.** The program from before `recount` calls that ledger `damaged`, which could lead someone to restore a backup (3).

### Also noticed
- If FILE is removed or renamed over during a run, the run rightly stops with exit 5. But two lines meant for a programmer, about `Disk.unlink` and `Disk.close`, come before its `ledger: ` line.
- In one of 40 trials of six runs starting at once on an absent ledger, two of them with a recount, none went ahead: the recounts got `conflict`, and the other four `in use by another run`.

### What I tried
All on the built program.
- 1,500 random series of 8 runs on one ledger, with replacements, recounts, conflicts, failures and silences, against a model written from SPEC.md. Every report and exit code matched, and conflicts and runs that changed nothing left the ledger's bytes alone.
- Odd lines, options and paths: a byte-order mark, CR, numbers at their limits, names that aren't UTF-8, links, pipes, devices, closed or full output, and the report fed back in.
- A small ledger cut at every length and changed at every byte, and recounts that ran out of room at every byte.
- Kills and signals at random moments, a signal while the ledger is read, suspension past a deadline, and overlapping runs.
- 2,000 registers of 300 pages with 32-letter names (5 s, and 0.8 s to reopen), 60 of 9999 pages (5 s), and 500,000 replacements of one page (3 s). A batch of 300,000 was safe after 0.5 s. When all 2,000 publishes fail in a run that changes anything else, the ledger grows by 150 KB, and 30 such runs took opening from 1.0 s to 1.9 s.

I didn't try a real loss of power, or a real full disk.

## 2027-01-06, a second review, of a2feafe
The code is the same as above. Two more bugs, of which the first needs a very large batch and the second a failing disk. I saw no wrong report and no second publish.

### Bugs
**1. A kill loses a batch that's more than a second old, within README.md's limit, if its deliveries aren't in order.**
- Input: first make a ledger with registers `r0` to `r1999` of 300 pages, a scan `oldI_P` on every page, and three `batch 0 fail` lines to keep them open. Then run this scenario on it, and send SIGKILL 1.2 s after the batch arrives, which is 2.2 s after the ledger first grows:

      import random
      random.seed(1)
      pages = random.sample([(i, p) for i in range(2000) for p in range(1, 301)], 300000)
      print("register zz 1")
      print("batch 1000 ok", *(f"r{i}:{p}:new{i}_{p}" for i, p in pages))
      print("batch 0 silence")

- Right answer: the next run has all 300,000 new scans. R16 loses at most the last second, and README.md says that this "holds up to about 300,000 deliveries arriving at once, in one batch or several", with no word on their order. This disk syncs 15 MB in 9 ms.
- What it did: the next run had none of them, in five trials of five. With the same deliveries sorted, it had them all, five times of five.
- Sorted, the batch is safe after 0.6 to 0.7 s, and shuffled after 1.5 to 1.7 s. First scans take about as long as replacements, and 30 or 1000 batches as long as one. Shuffled, the limit here is about 200,000. This machine takes about twice README.md's 0.3 s over the sorted batch, so a faster one may just make it.

**2. When a sync fails, a line meant for a programmer comes before the `ledger: ` line.**
- Input: `strace -f -o /dev/null -e inject=fsync:error=EIO tmp/main --ledger book s.txt`, where book is a good ledger and s.txt a valid scenario. ENOSPC, as from a full disk, does the same.
- Right answer: exit 3 and one line on standard error, which starts `ledger: ` (SPEC.md, Failures).
- What it did: exit 3, with the ledger unharmed, but two lines. The first is `A file failed to close as it was dropped, so its last writes may be lost. To handle that, call Disk.close. (said once an hour)`. There's also an extra line with exit 5, when a sync fails during the run, much as the first review saw with a removed FILE.

### For the owner to decide
This adds to 4 above, and NOTES.md allows it. **One disk error can close for good a register that the report says wasn't published.** After a single failed write or sync, with the disk working again at once, registers reported as `failed` were `unknown` in the next run. After a failed sync, so were ones reported as `held stopped`, which had had no publish call. That ledger can never publish them, and the only warning is exit 5 with its `ledger: ` line.

### What I tried
All on the built program, in places that the first review doesn't list.
- 1,500 random scenarios on the real clock, with delays, deadlines, retries and replacements during calls, against a timed model written from SPEC.md. The operator stopped 758 of them. Every report and exit code matched, as did what the next run found, for those that had a ledger.
- 416 runs with an error or a kill injected at one read, write, sync, lock, rename, stat or truncation, while creating a ledger, recounting, and failing to publish. The next run always opened the ledger, and found no published register open again and at most W `unknown`. No helper file was left at the end.
- Answers and deadlines that fall due during a batch of 600,000, and `--deadline 1` under that load.
- 600,000 batches of one delivery, forward and backward (6 s), and 20,000 publishes by one worker with a ledger (5 s).
- A scenario's writer, a report's reader and a sync that each stall for 40 s.
- FILE as SCENARIO itself, as `-`, as an empty argument, with a trailing slash and with a 255-byte name. Also the report appended to FILE, and a conflict with all three standard streams closed.

I didn't try a real loss of power, a network disk, or a user who lacks permissions.
