# Reviews

## 2027-01-06, of 05275fc
One small bug. I saw no wrong report, and no lost work or second publish beyond what's listed for the owner.

### Bug
**A ledger that's the program's own terminal or output pipe hangs it, and Ctrl-C doesn't end it.**
- Input: `intake --ledger /dev/stdout s.txt`, at a terminal or with `| cat`. s.txt is any valid scenario, such as `register a 1`.
- Right answer: a `ledger: ` line and exit 3, since FILE isn't a ledger (SPEC.md, Failures). A named pipe, a piped /dev/stdin and /dev/null all get that.
- What it did: it printed nothing, and was still waiting after 12 minutes in the pipe. Neither SIGINT nor SIGTERM ended it, and it took SIGKILL. No data is harmed.

### For the owner to decide
SPEC.md allows these, or README.md or NOTES.md names them, but each could hurt a user.
1. **A number that's too low can publish a register short, for good.** `register f 2` with `batch 0 ok f:1:1 f:2:2 f:3:3` publishes two pages and exits with 0. The only sign is `refused 1`, and `recount f 3` is then a conflict. A recount that's mistyped too low does the same, with no sign at all: with pages 1 to 3 of 5 in, `recount f 3` publishes at once, and `recount f 4` is then a conflict. This is NOTES.md's open question.
2. **A stray scan blocks a recount for good.** If `f` was declared with 5 pages for 2, and `f:5:g1` was delivered by mistake, `recount f 2` is a conflict (R19). Nothing removes a scan, so `f` stays `held missing 3,4`, and `g1` is refused for its own register.
3. **Restoring a backup publishes again, without warning.** After an older copy was put back, a published register got another publish call. If the copy is written over FILE during a run (`cp old book`), that run still reports `published` and exits with 0, and the next finds the ledger `damaged`. If FILE is moved away during a run, the next starts an empty ledger.
4. **Nothing settles an `unknown` register.** When the ledger ran out of room just after the publishes began, the report said `published` (exit 5), and the next run said `unknown`, which never changes. NOTES.md says that a kill can leave one so that was never published.
5. **There's no going back after a recount.** The program from before `recount` calls that ledger `damaged`, which could lead someone to restore a backup (3).

### Also noticed
- If FILE is removed or renamed over during a run, the run rightly stops with exit 5. But two lines meant for a programmer, about `Disk.unlink` and `Disk.close`, come before its `ledger: ` line.
- In one of 40 trials of six runs starting at once on an absent ledger, two of them with a recount, none went ahead: the recounts got `conflict`, and the other four `in use by another run`.

### What I tried
All on the built program.
- 1,500 random series of 8 runs on one ledger, with replacements, recounts, conflicts, failures and silences, against a model written from SPEC.md. Every report and exit code matched, and conflicts and runs that changed nothing left the ledger's bytes alone.
- Odd lines, options and paths: a byte-order mark, CR, numbers at their limits, names that aren't UTF-8, links, pipes, devices, closed or full output, and the report fed back in.
- A small ledger cut at every length and changed at every byte, and recounts that ran out of room at every byte.
- Kills and signals at random moments, a signal while the ledger is read, suspension past a deadline, and overlapping runs.
- 2,000 registers of 300 pages with 32-letter names (5 s, and 0.8 s to reopen), 60 of 9999 pages (5 s), and 500,000 replacements of one page (3 s). A batch of 300,000 was safe after 0.5 s. When all 2,000 publishes fail in a run that changes anything else, the ledger grows by 150 KB, and 30 such runs took opening from 1.0 s to 1.9 s.

I didn't try a real loss of power, or a real full disk.
