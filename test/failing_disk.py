#!/usr/bin/env python3
# Runs the built program, $PROGRAM, while strace makes its system calls fail.
import os
import shutil
import subprocess
import sys


def start(scenario, *faults):
    with open("s.txt", "w") as file:
        file.write(scenario)
    command = [os.environ["PROGRAM"], "--tries", "1", "--ledger", "book", "s.txt"]
    if faults:
        command = ["strace", "-f", "-o", "trace", *(f"--inject={it}" for it in faults), *command]
    return subprocess.Popen(command, stdout=subprocess.PIPE, stderr=subprocess.PIPE, text=True)


def finish(process):
    report, error = process.communicate()
    return process.returncode, report, error


def run(scenario, *faults):
    return finish(start(scenario, *faults))


def test_failed_sync():
    message = "ledger: book: the system reported an error\n"
    assert run("register a 1")[0] == 1
    assert run("", "fsync:error=EIO") == (3, "", message)
    code, _, error = run("batch 0 ok a:1:a1", "fsync:error=EIO:when=3+")
    assert (code, error) == (5, message)


if not shutil.which("strace") or subprocess.run(["strace", "-o", "trace", "true"]).returncode != 0:
    with open(os.environ["SKIP_FILE"], "w") as skip:
        skip.write("strace can't be used here")
    sys.exit()

test_failed_sync()
