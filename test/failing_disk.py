#!/usr/bin/env python3
# Runs the built program, $PROGRAM, while strace makes its system calls fail.
import itertools
import os
import shutil
import subprocess
import sys
import time


def start(scenario, *faults, on_ledger_only=False):
    with open("s.txt", "w") as file:
        file.write(scenario)
    command = [os.environ["PROGRAM"], "--tries", "1", "--ledger", "my.ledger", "s.txt"]
    if faults:
        options = [f"--inject={fault}" for fault in faults]
        if on_ledger_only:
            options += ["-P", "my.ledger", "-P", os.path.realpath("my.ledger")]
        command = ["strace", "-f", "--quiet=all", "-o", "trace", *options, *command]
    return subprocess.Popen(command, stdout=subprocess.PIPE, stderr=subprocess.PIPE, text=True)


def finish(process):
    report, error = process.communicate()
    return process.returncode, report, error


def run(scenario, *faults):
    return finish(start(scenario, *faults))


def test_failed_sync():
    message = "ledger: my.ledger: the system reported an error\n"
    assert run("register a 1")[0] == 1
    assert run("", "fsync:error=EIO") == (3, "", message)
    code, _, error = run("batch 0 ok a:1:a1", "fsync:error=EIO:when=3+")
    assert (code, error) == (5, message)


def new_ledger():
    """Makes one in which a and b are open, and ready to publish."""
    remove_ledger()
    assert run("register a 1\nregister b 1\nbatch 0 ok a:1:a1 b:1:b1\nbatch 0 fail")[0] == 1


def remove_ledger():
    if os.path.exists("my.ledger"):
        os.remove("my.ledger")


def damage_ledger():
    new_ledger()
    os.truncate("my.ledger", 30)


def trace():
    with open("trace") as file:
        return file.read()


def expect_one_line(error):
    assert error.startswith("ledger: my.ledger: ") and error.count("\n") == 1, error


def test_each_call_fails():
    """Each kind of call fails from each of its turns on, and every close of the ledger does too."""
    calls = ["fsync", "pwrite64", "preadv2", "ftruncate", "flock", "openat2", "newfstatat", "statx"]
    for prepare, scenario, usual in [
        (remove_ledger, "register a 1\nbatch 0 ok a:1:a1", (0, "")),
        (new_ledger, "publish a 0 fail\npublish b 0 fail", (1, "")),
        (new_ledger, "register a 2", (3, "conflict: a\n")),
        (damage_ledger, "", (3, "ledger: my.ledger: damaged\n")),
    ]:
        for call in calls:
            for turn in itertools.count(1):
                prepare()
                faults = [f"{call}:error=EIO:when={turn}+", "close:error=ENOSPC"]
                code, report, error = finish(start(scenario, *faults, on_ledger_only=True))
                if (code, error) != usual:
                    expect_one_line(error)
                    assert code == (5 if report else 3), (faults, code)
                if "EIO" not in trace():
                    assert (code, error) == usual
                    break

    # A new ledger's first syncs are of a helper file and of the folder.
    for turn in range(1, 5):
        remove_ledger()
        code, _, error = run("", f"fsync:error=EIO:when={turn}")
        expect_one_line(error)
        assert code == 3


def test_removed_during_each_sync():
    for turn in range(1, 7):
        new_ledger()
        open("trace", "w").close()
        process = start("publish a 300 ok", "fsync:delay_enter=300ms")
        while process.poll() is None and trace().count("fsync(") < turn:
            time.sleep(0.01)
        os.remove("my.ledger")
        code, _, error = finish(process)
        assert error == "ledger: my.ledger: moved, removed, replaced or written over during the run\n", error
        assert code == 5 and not os.path.exists("my.ledger")


def test_one_passing_failure():
    def statuses(report):
        return [line[3:] for line in report.splitlines() if line.startswith(("a: ", "b: "))]

    for call in ["pwrite64", "fsync"]:
        for turn in itertools.count(2):
            new_ledger()
            fault = f"{call}:error=EIO:when={turn}"
            scenario = "publish a 50 ok\npublish b 50 fail"
            code, report, error = finish(start(scenario, fault, on_ledger_only=True))
            if "EIO" not in trace():
                assert turn > 4
                break

            assert code == 5
            expect_one_line(error)
            later = [it if it == "published" else "held feed-lost" for it in statuses(report)]
            assert len(later) == 2 and statuses(run("batch 0 fail")[1]) == later, fault


if not shutil.which("strace") or subprocess.run(["strace", "-o", "trace", "true"]).returncode != 0:
    with open(os.environ["SKIP_FILE"], "w") as skip:
        skip.write("strace can't be used here")
    sys.exit()

test_failed_sync()
test_each_call_fails()
test_removed_during_each_sync()
test_one_passing_failure()
