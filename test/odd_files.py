#!/usr/bin/env python3
# Gives the built program, $PROGRAM, ledgers that aren't ordinary files.
import os
import select
import socket
import subprocess


def run(ledger, scenario):
    with open("s.txt", "w") as file:
        file.write(scenario)
    command = [os.environ["PROGRAM"], "--ledger", ledger, "s.txt"]
    done = subprocess.run(command, input="", capture_output=True, text=True, timeout=20)
    return done.returncode, done.stdout, done.stderr


def expect_refused(ledger, outcome):
    code, report, error = outcome
    assert (code, report) == (3, ""), (ledger, outcome)
    assert error.startswith(f"ledger: {ledger}: ") and error.count("\n") == 1, (ledger, outcome)


def test_own_pipes():
    expect_refused("/dev/stdout", run("/dev/stdout", "register a 1\nbatch 0 ok a:1:a1\n"))
    expect_refused("/dev/stderr", run("/dev/stderr", "recount a 2\n"))
    assert run("/dev/stdout", "register a 1\nregister b 0\n") == (3, "", "malformed: line 2\n")


def test_every_kind_of_stream():
    """Each standard stream is each kind in turn, and is named directly and through a link."""

    def terminal(_):
        return os.openpty()

    def pipe(name):
        return os.pipe()[::-1] if name == "stdin" else os.pipe()

    def connection(_):
        return [end.detach() for end in socket.socketpair()]

    for name in ["stdin", "stdout", "stderr"]:
        os.symlink(f"/dev/{name}", name)
        for make in [terminal, pipe, connection]:
            for ledger in [f"/dev/{name}", name]:
                ours, theirs = make(name)
                streams = {"stdout": subprocess.PIPE, "stderr": subprocess.PIPE, name: theirs}
                command = [os.environ["PROGRAM"], "--ledger", ledger, "/dev/null"]
                done = subprocess.run(command, text=True, timeout=20, **streams)
                error = done.stderr or ""
                while name == "stderr" and not error.endswith("\n"):
                    assert select.select([ours], [], [], 20)[0], (ledger, error)
                    error += os.read(ours, 4096).decode()
                expect_refused(ledger, (done.returncode, done.stdout or "", error))
                os.close(ours)
                os.close(theirs)


def test_every_kind_of_name():
    os.mkdir("folder")
    os.mkfifo("pipe")
    with socket.socket(socket.AF_UNIX) as listener:
        listener.bind("socket")
    for number, path in enumerate(["folder", "pipe", "socket", "/dev/null", "/dev/zero", "/dev/ptmx"]):
        os.symlink(path, f"link{number}")
        for ledger in [path, f"link{number}"]:
            for scenario in ["register a 1\n", "recount a 1\n"]:
                expect_refused(ledger, run(ledger, scenario))

    # An absent file is created, and a link to an ordinary one is followed.
    os.symlink("my.ledger", "link")
    assert run("my.ledger", "register a 1\n")[0] == 1
    assert run("link", "batch 0 ok a:1:a1\n")[0] == 0


test_own_pipes()
test_every_kind_of_stream()
test_every_kind_of_name()
