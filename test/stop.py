#!/usr/bin/env python3
# Stops the built program, $PROGRAM, and times it on the real clock (P6). Each whole report is
# compared too.
import os
import signal
import sys
import time

import harness

GRACE_MS = 200
HOUR_MS = 3_600_000


def start(lines, deadline_ms):
    """The report is read as bytes, so that decoding it isn't timed."""
    return harness.start(lines, ["--deadline", str(deadline_ms)], text=False, stderr=None)


def wait_until_idle(process):
    """Waits until the program is asleep and using no time, so that only silent calls are left."""
    earlier = None
    while process.poll() is None:
        time.sleep(0.1)
        with open(f"/proc/{process.pid}/stat") as file:
            fields = file.read().rsplit(")", 1)[1].split()
        state, used = fields[0], fields[11:13]
        if state == "S" and used == earlier:
            return
        earlier = used


def expect_stopped(process, since, report):
    """Checks how the run ends. Returns the ms until its report began, and until it ended."""
    signal.signal(signal.SIGALRM, lambda *_: process.kill())
    signal.alarm(30)
    output = process.stdout.read(1)
    began = time.monotonic()
    output += process.stdout.read()
    code = process.wait()
    ended = time.monotonic()
    signal.alarm(0)

    assert code == 4, f"expected exit code 4, but got {code}"
    lines = output.decode().split("\n")
    for line, expected in zip(lines, report):
        assert line == expected, f"expected {expected!r}, but got {line!r}"
    assert len(lines) == len(report) + 1, f"expected {len(report)} lines, but got {len(lines) - 1}"
    return (began - since) * 1000, (ended - since) * 1000


def stop_by_signal(number, lines, report):
    process = start(lines, HOUR_MS)
    wait_until_idle(process)
    since = time.monotonic()
    process.send_signal(number)
    return expect_stopped(process, since, report)


def stop_by_operator(stop_ms, lines, report, deadline_ms=HOUR_MS):
    """The times count from the stop, but include the program's start and its parsing."""
    process = start([*lines, f"stop {stop_ms}"], deadline_ms)
    return expect_stopped(process, time.monotonic() + stop_ms / 1000, report)


def stop_while_suspended(number, lines, report):
    """Suspends the program, as Ctrl-Z does, until all that's due by 2200 ms is overdue. The signal,
    if there is one, comes before any of that."""
    process = start(lines, HOUR_MS)
    wait_until_idle(process)
    process.send_signal(signal.SIGSTOP)
    time.sleep(0.1)
    if number:
        process.send_signal(number)
    time.sleep(2.2)
    process.send_signal(signal.SIGCONT)
    expect_stopped(process, time.monotonic(), report)


def expect_within(limit_ms, title, measure):
    """A busy machine can only add time, so the best of five runs is what counts."""
    times = []
    while len(times) < 5:
        times.append(round(measure()))
        if times[-1] <= limit_ms:
            print(f"{title}: {times[-1]} ms")
            return
    sys.exit(f"{title}: expected at most {limit_ms} ms, but it took {times}")


def names(count):
    return [f"r{number:06}" for number in range(count)]


def deliveries(name, pages):
    return " ".join(f"{name}:{page}:{name}_{page}" for page in range(1, pages + 1))


def stopped_report(registers, pages, state):
    """Every check has this state and count of calls. If it's None, no page has come."""
    report = []
    for name in registers:
        report.append(f"{name}: held stopped")
        for page in range(1, pages + 1):
            report.append(f"  page {page} " + (f"{name}_{page} {state}" if state else "missing"))
        report += [f"  join {page}-{page + 1} {state or 'waiting 0'}" for page in range(1, pages)]
    accepted = len(registers) * pages if state else 0
    return [*report, f"deliveries: accepted {accepted}, repeated 0, refused 0"]


def test_no_publish_under_way():
    lines = ["register ash 1", "batch 0 ok ash:1:ash_1", "batch 0 silence", "look ash_1 0 silence"]
    report = stopped_report(["ash"], 1, "cancelled 1")
    for number in [signal.SIGINT, signal.SIGTERM]:
        expect_within(GRACE_MS, number.name, lambda: stop_by_signal(number, lines, report)[1])
    expect_within(GRACE_MS, "the operator", lambda: stop_by_operator(500, lines, report)[1])


def test_silent_publish():
    lines = ["register ash 1", "batch 0 ok ash:1:a", "publish ash 0 silence"]
    report = ["ash: unknown", "  page 1 a pass 1", "deliveries: accepted 1, repeated 0, refused 0"]

    # The call began with the run, so half of its deadline is left at the stop.
    def measure():
        _, ended = stop_by_operator(500, lines, report, deadline_ms=1000)
        assert ended >= 400, f"the publish wasn't heard out: it ended after {ended} ms"
        return ended

    expect_within(500 + GRACE_MS, "a silent publish", measure)


def test_large_runs():
    """These are the sizes up to which README.md says that P6 is tested."""
    for count, pages in [(10, 9999), (20_000, 5)]:
        lines = [f"register {name} {pages}" for name in names(count)]
        lines += [f"batch 0 ok {deliveries(name, pages)}" for name in names(count)]
        lines.append("batch 0 silence")
        report = stopped_report(names(count), pages, "pass 1")
        title = f"{count} registers of {pages} pages"
        expect_within(GRACE_MS, title, lambda: stop_by_signal(signal.SIGTERM, lines, report)[1])


def test_huge_report():
    """How long 47 MB take to print is up to the machine, but they have to begin at once."""
    lines = [*(f"register {name} 9999" for name in names(100)), "batch 0 silence"]
    report = stopped_report(names(100), 9999, None)
    expect_within(GRACE_MS, "a huge report begins", lambda: stop_by_operator(100, lines, report)[0])


def test_instant_calls():
    """Calls that answer at once can't keep the stop waiting until the feed has ended."""
    lines = ["register ash 1", *["batch 0 ok"] * 1_000_000, "batch 0 ok ash:1:ash_1"]
    stop_by_operator(5, lines, stopped_report(["ash"], 1, None))


def test_stop_during_a_batch():
    """The batch is applied whole (R3), but none of its checks starts (R11)."""
    lines = [f"register {name} 9999" for name in names(50)]
    lines.append("batch 100 ok " + " ".join(deliveries(name, 9999) for name in names(50)))
    report = stopped_report(names(50), 9999, "waiting 0")
    stop_by_operator(120, lines, report)

    # Here a slot wakes by itself, since its look has answered during the batch.
    lines = ["register ash 1", "batch 0 ok ash:1:a", "look a 110 pass", *lines]
    report = ["ash: held stopped", "  page 1 a pass 1", *report[:-1]]
    stop_by_operator(180, lines, [*report, "deliveries: accepted 499951, repeated 0, refused 0"])


def test_stop_during_judging():
    """The stop comes while the feed's end has all the registers judged. None is published."""
    others = names(500_000)
    lines = [f"register {name} 1" for name in ["ash", *others]]
    lines += ["batch 0 ok ash:1:a", "batch 300 ok"]
    report = ["ash: held stopped", "  page 1 a pass 1", *stopped_report(others, 1, None)[:-1]]
    stop_by_operator(305, lines, [*report, "deliveries: accepted 1, repeated 0, refused 0"])


def test_stop_while_suspended():
    """The answers that piled up meanwhile start nothing (R11)."""
    ash = ["register ash 1", "batch 0 ok ash:1:ash_1"]
    cancelled = stopped_report(["ash"], 1, "cancelled 1")
    stop_while_suspended(signal.SIGTERM, [*ash, "look ash_1 2000 pass"], cancelled)
    stop_while_suspended(signal.SIGINT, [*ash, "look ash_1 2000 reject"], cancelled)

    passed = stopped_report(["ash"], 1, "pass 1")
    stop_while_suspended(None, [*ash, "look ash_1 2000 pass", "stop 2200"], passed)
    failed = ["ash: failed", *passed[1:]]
    stop_while_suspended(None, [*ash, "publish ash 2000 fail", "stop 2200"], failed)


if not os.path.exists("/proc/self/stat"):
    harness.skip("it needs /proc to tell when the program is idle")

test_no_publish_under_way()
test_silent_publish()
test_large_runs()
test_huge_report()
test_instant_calls()
test_stop_during_a_batch()
test_stop_during_judging()
test_stop_while_suspended()
