#!/usr/bin/env python3
# Runs the built program, $PROGRAM, on real ledgers: the largest, and killed, full and lost ones.
import os
import resource
import shutil
import subprocess
import time

import harness
from harness import LOST, finish

NAMES = [f"r{number:04}" for number in range(2000)]
PAGES = 300
NO_DELIVERIES = "deliveries: accepted 0, repeated 0, refused 0"


def start(ledger, lines, max_file_size=None):
    def limit():
        if max_file_size is not None:
            resource.setrlimit(resource.RLIMIT_FSIZE, (max_file_size, max_file_size))

    options = ["--ledger", ledger, "--tries", "1", "--deadline", "60000"]
    return harness.start(lines, options, preexec_fn=limit)


def run(ledger, lines, max_file_size=None):
    """The outcome's report is a list of lines."""
    outcome = finish(start(ledger, lines, max_file_size))
    return outcome._replace(report=outcome.report.splitlines())


def read(path):
    with open(path, "rb") as file:
        return file.read()


def whole_register(name, pages):
    scans = " ".join(f"{name}:{page}:{name}_{page}" for page in range(1, pages + 1))
    return [f"register {name} {pages}", f"batch 0 ok {scans}"]


def section(name, pages, status):
    looks = [f"  page {page} {name}_{page} pass 1" for page in range(1, pages + 1)]
    joins = [f"  join {page}-{page + 1} pass 1" for page in range(1, pages)]
    return [f"{name}: {status}", *looks, *joins]


def test_largest_ledger():
    lines = [line for name in NAMES for line in whole_register(name, PAGES)]
    lines += [f"publish {name} 0 fail" for name in NAMES]
    assert run("large", lines).code == 1

    # Every delivery is repeated and every publish fails again, which changes nothing.
    before = read("large")
    assert run("large", lines).report[-1] == "deliveries: accepted 0, repeated 600000, refused 0"
    assert read("large") == before

    # Every register is raised, and then lowered again, but not past a scan.
    code, report, _ = run("large", [f"recount {name} {PAGES + 1}" for name in NAMES])
    assert (code, report.count(f"  page {PAGES + 1} missing")) == (1, len(NAMES))
    recounts = [f"recount {name} {PAGES}" for name in NAMES]
    before = read("large")
    too_low = [*recounts[:-1], f"recount {NAMES[-1]} {PAGES - 1}"]
    assert run("large", too_low) == (3, [], f"conflict: {NAMES[-1]}\n")
    assert read("large") == before
    assert run("large", [*recounts, "batch 0 silence", "stop 0"]).code == 4

    # A copy is a whole ledger, and no check is called again.
    os.mkdir("elsewhere")
    shutil.copy("large", "elsewhere/copy")
    report = [line for name in NAMES for line in section(name, PAGES, "published")]
    rejects = [f"look {name}_1 0 reject" for name in NAMES]
    assert run("elsewhere/copy", rejects) == (0, [*report, NO_DELIVERIES], "")


def test_kill():
    """Four silent publishes fill the slots, and the other registers wait behind them."""
    names = NAMES[:20]
    lines = [line for name in names for line in whole_register(name, PAGES)]
    process = start("killed", lines + [f"publish {name} 0 silence" for name in names])
    try:
        while process.poll() is None and not os.path.exists("killed"):
            time.sleep(0.01)
        time.sleep(2)
        os.symlink("killed", "link")
        for path in ["killed", "link"]:
            assert run(path, []) == (3, [], f"ledger: {path}: in use by another run\n")
    finally:
        process.kill()
        finish(process)

    report = []
    for number, name in enumerate(names):
        report += section(name, PAGES, "unknown" if number < 4 else "published")
    assert run("killed", []) == (1, [*report, NO_DELIVERIES], "")


def test_no_room():
    ash = whole_register("ash", 1)
    message = "ledger: small: it's too large\n"
    assert run("small", ash, max_file_size=0) == (3, [], message)
    assert not os.path.exists("small")
    assert run("small", ash).code == 0
    before = read("small")
    assert run("small", ash, max_file_size=0) == (3, [], message)
    assert read("small") == before

    # There's room to declare bay, but only for a part of its batch.
    lines = [*whole_register("bay", PAGES), "batch 0 silence"]
    code, report, error = run("small", lines, max_file_size=1000)
    assert (code, error) == (5, message)
    assert report[:3] == [*section("ash", 1, "published"), "bay: held stopped"]
    code, report, _ = run("small", whole_register("bay", PAGES))
    assert (code, report[-1]) == (0, "deliveries: accepted 300, repeated 0, refused 0")


def test_recount_with_no_ledger():
    os.mkdir("empty")
    assert run("empty/my.ledger", ["recount ash 1"]) == (3, [], "conflict: ash\n")
    assert os.listdir("empty") == []
    message = "ledger: no/my.ledger: no such file or folder\n"
    assert run("no/my.ledger", ["recount ash 1"]) == (3, [], message)


def test_lost_ledger():
    message = f"ledger: lost: {LOST}\n"
    assert run("backup", []).code == 0
    for command in ["rm lost", "cp backup new; mv new lost", "mv lost away", "cp backup lost"]:
        shutil.copy("backup", "lost")
        process = start("lost", ["register a 1", "batch 2000 ok a:1:a1"])
        while process.poll() is None and read("lost").startswith(read("backup")):
            time.sleep(0.01)
        subprocess.run(command, shell=True, check=True)
        code, report, error = finish(process)
        assert (code, report.splitlines()[0], error) == (5, "a: held stopped", message)
        assert read("lost") == read("backup") if "cp" in command else not os.path.exists("lost")


test_largest_ledger()
test_recount_with_no_ledger()
test_kill()
test_no_room()
test_lost_ledger()
