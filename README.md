# Register scan intake

`intake` takes in scans of burial registers in batches, checks their pages concurrently, redoes only the checks that a replacement scan invalidates, and publishes the registers that are complete and pass. A scenario file plays the scan feed, the checkers, the publisher and the operator. SPEC.md has the format and the rules, and NOTES.md what we decided where it's silent.

## Running it
    intake [--workers W] [--deadline MS] [--tries T] SCENARIO

`stet build` builds it as tmp/main. Here page 2 is rejected, and its replacement passes:

    $ cat > oak.txt <<END
    register oak 2
    batch 0 ok oak:1:a oak:2:b
    look b 50 reject
    batch 400 ok oak:2:c
    END
    $ tmp/main --workers 2 oak.txt
    oak: published
      page 1 a pass 1
      page 2 c pass 1
      join 1-2 pass 1
    deliveries: accepted 3, repeated 0, refused 0

It exits with 0 if every register was published, 1 if any wasn't, 2 for a bad command line, 3 for a missing or malformed scenario, and 4 if it was stopped by the operator, SIGINT or SIGTERM.

## What's proved
- **P1.** A replacement resets that page's look and its joins to `waiting 0`, and leaves the register's other checks as they were. Cancelling their calls and discarding late answers is only tested.
- **P2.** A register is judged fit to publish exactly when there's no stop, the feed has ended and isn't lost, every page is present, and every look and join has passed. When it's judged, that only such a register is then published, and which reason holds the others, are only tested.
- **P3.** An item is chosen from the ready queue exactly when it has one and fewer than W calls are under way, and that item is the least in R6's order. Which items are in the queue, and the count of calls under way, are only tested.
- The rule for retrying a publish allows it only after a `fail`, with tries left and no stop. It gives `published` exactly for an `ok`, and `failed` only for a `fail`. That the calls follow this rule is only tested.

## What's only tested
- The rules for deliveries, checks, judging, publishing and stopping, and the report, are compared with a plain model (src/model.tests) on events in random orders.
- P4, P5 and P6 are tested on random scenarios in simulated time.
- The command line, the scenario's format and the specification's examples have tests of their own.
- The scripts in test/ try the built program with real signals, 200,000 registers, and registers of 9999 pages.

## Where things are
| In src/ | What it has |
|-|-|
| checks, judging, schedule | The functions of P1, P2 and P3, and the ready queue |
| register, intake | The state of one register and of the whole run, with no waiting |
| runner | The tasks that make the calls, with their deadlines and cancels |
| outside | The port through which every call goes |
| scenario, player | The scenario's format, and the stand-in that real devices would replace |
| main, options, limits, report | The command line and the output |
