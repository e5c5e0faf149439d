#!/usr/bin/env python3
# Runs the built program, $PROGRAM, while strace makes its system calls fail.
#
# It needs the optimized build that `stet test --thorough --scripts` makes. A development build
# prints a line of its own when the helper file of a new ledger fails to close.
import itertools
import os
import shutil
import subprocess
import time

import harness
from harness import LEDGER, LOST, expect_ledger_failure, finish, remove_ledger


def start(scenario, *faults, on_ledger_only=False):
    strace = ["strace", "-f", "--quiet=all", "-o", "trace"]
    strace += [f"--inject={fault}" for fault in faults]
    if on_ledger_only:
        strace += ["-P", LEDGER, "-P", os.path.realpath(LEDGER)]
    options = ["--tries", "1", "--ledger", LEDGER]
    return harness.start(scenario, options, wrapper=strace if faults else [])


def run(scenario, *faults, on_ledger_only=False):
    return finish(start(scenario, *faults, on_ledger_only=on_ledger_only))


def test_failed_sync():
    message = f"ledger: {LEDGER}: the system reported an error\n"
    assert run("register a 1").code == 1
    assert run("", "fsync:error=EIO") == (3, "", message)
    code, _, error = run("batch 0 ok a:1:a1", "fsync:error=EIO:when=3+")
    assert (code, error) == (5, message)


def new_ledger():
    """Makes one in which a and b are open, and ready to publish."""
    remove_ledger()
    assert run("register a 1\nregister b 1\nbatch 0 ok a:1:a1 b:1:b1\nbatch 0 fail").code == 1


def damage_ledger():
    new_ledger()
    os.truncate(LEDGER, 30)


def trace():
    with open("trace") as file:
        return file.read()


def test_each_call_fails():
    """Each kind of call fails from each of its turns on, and every close of the ledger does too."""
    calls = ["fsync", "pwrite64", "preadv2", "ftruncate", "flock", "openat2", "newfstatat", "statx"]
    for prepare, scenario, usual in [
        (remove_ledger, "register a 1\nbatch 0 ok a:1:a1", (0, "")),
        (new_ledger, "publish a 0 fail\npublish b 0 fail", (1, "")),
        (new_ledger, "register a 2", (3, "conflict: a\n")),
        (damage_ledger, "", (3, f"ledger: {LEDGER}: damaged\n")),
    ]:
        for call in calls:
            for turn in itertools.count(1):
                prepare()
                faults = [f"{call}:error=EIO:when={turn}+", "close:error=ENOSPC"]
                outcome = run(scenario, *faults, on_ledger_only=True)
                is_usual = (outcome.code, outcome.error) == usual
                if not is_usual:
                    expect_ledger_failure(outcome, 5 if outcome.report else 3)
                if "EIO" not in trace():
                    assert is_usual, (faults, outcome)
                    break

    # A new ledger's first syncs are of a helper file and of the folder.
    for turn in range(1, 5):
        remove_ledger()
        expect_ledger_failure(run("", f"fsync:error=EIO:when={turn}"), 3)


def test_removed_during_each_sync():
    for turn in range(1, 7):
        new_ledger()
        open("trace", "w").close()
        process = start("publish a 300 ok", "fsync:delay_enter=300ms")
        while process.poll() is None and trace().count("fsync(") < turn:
            time.sleep(0.01)
        os.remove(LEDGER)
        code, _, error = finish(process)
        assert error == f"ledger: {LEDGER}: {LOST}\n", error
        assert code == 5 and not os.path.exists(LEDGER)


def test_one_passing_failure():
    def statuses(report):
        return [line[3:] for line in report.splitlines() if line.startswith(("a: ", "b: "))]

    for call in ["pwrite64", "fsync"]:
        for turn in itertools.count(2):
            new_ledger()
            fault = f"{call}:error=EIO:when={turn}"
            scenario = "publish a 50 ok\npublish b 50 fail"
            outcome = run(scenario, fault, on_ledger_only=True)
            if "EIO" not in trace():
                assert turn > 4
                break

            expect_ledger_failure(outcome, 5)
            later = [it if it == "published" else "held feed-lost" for it in statuses(outcome.report)]
            assert len(later) == 2 and statuses(run("batch 0 fail").report) == later, fault


if not shutil.which("strace") or subprocess.run(["strace", "-o", "trace", "true"]).returncode != 0:
    harness.skip("strace can't be used here")

test_failed_sync()
test_each_call_fails()
test_removed_during_each_sync()
test_one_passing_failure()
