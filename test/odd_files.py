#!/usr/bin/env python3
# Gives the built program, $PROGRAM, ledgers that aren't ordinary files.
import os
import subprocess


def run(ledger, scenario):
    with open("s.txt", "w") as file:
        file.write(scenario)
    command = [os.environ["PROGRAM"], "--ledger", ledger, "s.txt"]
    done = subprocess.run(command, input="", capture_output=True, text=True, timeout=20)
    return done.returncode, done.stdout, done.stderr


def expect_refused(ledger, outcome):
    code, report, error = outcome
    assert (code, report) == (3, ""), (ledger, outcome)
    assert error.startswith(f"ledger: {ledger}: ") and error.count("\n") == 1, (ledger, outcome)


def test_own_pipes():
    expect_refused("/dev/stdout", run("/dev/stdout", "register a 1\nbatch 0 ok a:1:a1\n"))
    expect_refused("/dev/stderr", run("/dev/stderr", "recount a 2\n"))
    assert run("/dev/stdout", "register a 1\nregister b 0\n") == (3, "", "malformed: line 2\n")


test_own_pipes()
