# What the Python scripts share: how they start the built program, $PROGRAM, and judge its errors.
import os
import subprocess
import sys
from typing import NamedTuple

LEDGER = "my.ledger"
LOST = "moved, removed, replaced or written over during the run"


class Outcome(NamedTuple):
    code: int
    report: str
    error: str


def launch(arguments, wrapper=(), **settings):
    """Starts the program, under any `wrapper` command. Its output goes to pipes, as text, unless
    the `settings` for Popen say otherwise."""
    usual = {"stdout": subprocess.PIPE, "stderr": subprocess.PIPE, "text": True}
    return subprocess.Popen([*wrapper, os.environ["PROGRAM"], *arguments], **{**usual, **settings})


def start(scenario, options, **settings):
    """Launches the program on a scenario, which is a text or a list of lines."""
    with open("s.txt", "w") as file:
        file.write(scenario if isinstance(scenario, str) else "\n".join(scenario))
    return launch([*options, "s.txt"], **settings)


def finish(process, timeout=None):
    """Waits for the program to end. After `timeout` seconds, kills it and fails."""
    try:
        report, error = process.communicate(timeout=timeout)
    finally:
        process.kill()
    return Outcome(process.returncode, report or "", error or "")


def remove_ledger():
    if os.path.exists(LEDGER):
        os.remove(LEDGER)


def expect_ledger_failure(outcome, code, ledger=LEDGER):
    """Expects just the `ledger: ` line, and either exit 3 with no report, or exit 5 with one."""
    assert (outcome.code, bool(outcome.report)) == (code, code == 5), outcome
    assert outcome.error.startswith(f"ledger: {ledger}: "), (ledger, outcome)
    assert outcome.error.count("\n") == 1, outcome


def skip(reason):
    """Ends a script that can't run on this machine, and tells `stet test` why."""
    with open(os.environ["SKIP_FILE"], "w") as file:
        file.write(reason)
    sys.exit()
