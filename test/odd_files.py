#!/usr/bin/env python3
# Gives the built program, $PROGRAM, ledgers that aren't ordinary files.
import os
import select
import socket
import subprocess

import harness
from harness import LEDGER, expect_ledger_failure, finish


def run(ledger, scenario):
    return finish(harness.start(scenario, ["--ledger", ledger], stdin=subprocess.PIPE), timeout=20)


def test_own_pipes():
    expect_ledger_failure(run("/dev/stdout", "register a 1\nbatch 0 ok a:1:a1\n"), 3, "/dev/stdout")
    expect_ledger_failure(run("/dev/stderr", "recount a 2\n"), 3, "/dev/stderr")
    assert run("/dev/stdout", "register a 1\nregister b 0\n") == (3, "", "malformed: line 2\n")


def test_every_kind_of_stream():
    """Each standard stream is each kind in turn, and is named directly and through a link."""

    def terminal(_):
        return os.openpty()

    def pipe(name):
        return os.pipe()[::-1] if name == "stdin" else os.pipe()

    def connection(_):
        return [end.detach() for end in socket.socketpair()]

    for name in ["stdin", "stdout", "stderr"]:
        os.symlink(f"/dev/{name}", name)
        for make in [terminal, pipe, connection]:
            for ledger in [f"/dev/{name}", name]:
                ours, theirs = make(name)
                process = harness.launch(["--ledger", ledger, "/dev/null"], **{name: theirs})
                outcome = finish(process, timeout=20)
                error = outcome.error
                while name == "stderr" and not error.endswith("\n"):
                    assert select.select([ours], [], [], 20)[0], (ledger, error)
                    error += os.read(ours, 4096).decode()
                expect_ledger_failure(outcome._replace(error=error), 3, ledger)
                os.close(ours)
                os.close(theirs)


def test_every_kind_of_name():
    os.mkdir("folder")
    os.mkfifo("pipe")
    with socket.socket(socket.AF_UNIX) as listener:
        listener.bind("socket")
    for number, path in enumerate(["folder", "pipe", "socket", "/dev/null", "/dev/zero", "/dev/ptmx"]):
        os.symlink(path, f"link{number}")
        for ledger in [path, f"link{number}"]:
            for scenario in ["register a 1\n", "recount a 1\n"]:
                expect_ledger_failure(run(ledger, scenario), 3, ledger)

    # An absent file is created, and a link to an ordinary one is followed.
    os.symlink(LEDGER, "link")
    assert run(LEDGER, "register a 1\n").code == 1
    assert run("link", "batch 0 ok a:1:a1\n").code == 0


test_own_pipes()
test_every_kind_of_stream()
test_every_kind_of_name()
