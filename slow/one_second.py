#!/usr/bin/env python3
# Kills the built program, $PROGRAM, at most a second after README.md's limit of deliveries arrives,
# and expects the next run to have them all (R16). It needs a machine that's otherwise idle.
#
#     stet build && PROGRAM=$PWD/tmp/main slow/one_second.py
import os
import random
import sys
import tempfile
import time

sys.path.insert(0, os.path.join(os.path.dirname(os.path.abspath(__file__)), "..", "test"))
import harness
from harness import LEDGER, finish, remove_ledger

LIMIT = 300_000
SILENT_OLD_LOOKS = [f"look old{number:029} 0 silence" for number in range(600_000)]

# A ledger's header (src/ledger.stet) is this line, then where its entries end, then their checksum.
MAGIC = b"intake ledger 1\n"
END_FIELD_SIZE = 8


def start(lines):
    options = ["--tries", "1", "--deadline", "60000", "--ledger", LEDGER]
    return harness.start(lines, options, stderr=None)


def run(lines):
    """Returns the report's last line, which counts the deliveries."""
    return finish(start(lines)).report.splitlines()[-1]


# The names are as long as they can be, and differ only near the end.
def name(register):
    return f"{register:r>32}"


def batch(delay, age, places):
    scans = (f"{name(r)}:{page}:{age}{number:029}" for number, (r, page) in enumerate(places))
    return f"batch {delay} ok {' '.join(scans)}"


def new_ledger(registers, pages, state="passed"):
    """Returns its places, whose scans are all missing, waiting or passed. No register is closed."""
    remove_ledger()
    places = [(r, page) for r in range(registers) for page in range(1, pages + 1)]
    lines = [f"register {name(r)} {pages}" for r in range(registers)]
    if state != "missing":
        lines.append(batch(0, "old", places))
    if state == "waiting":
        lines += [*SILENT_OLD_LOOKS, "stop 100"]
    run([*lines, "batch 0 fail"])
    return places


def expect_kept(title, places):
    # The new register's entry shows when the run has begun. The batch is the next thing recorded.
    size = os.path.getsize(LEDGER)
    lines = ["register new 1", batch(500, "new", places), "batch 0 silence", *SILENT_OLD_LOOKS]
    process = start(lines)
    try:
        while process.poll() is None and os.path.getsize(LEDGER) == size:
            time.sleep(0.001)
        arrival = time.monotonic() + 0.5
        while time.monotonic() < arrival + 1 and recorded_size() < size + LIMIT:
            time.sleep(0.005)
        print(f"{time.monotonic() - arrival:.2f} s: {title}", flush=True)
    finally:
        process.kill()
        finish(process)

    counts = run([batch(0, "new", places), "batch 0 fail"])
    assert counts == f"deliveries: accepted 0, repeated {LIMIT}, refused 0", (title, counts)


def recorded_size():
    """The file grows before a record counts, so this goes by where its header says that it ends."""
    with open(LEDGER, "rb") as file:
        assert file.read(len(MAGIC)) == MAGIC
        return int.from_bytes(file.read(END_FIELD_SIZE), "big")


def test_shuffled_replacements():
    expect_kept("shuffled replacements", random.sample(new_ledger(2000, 300), LIMIT))


def test_any_order():
    def some(places):
        return random.sample(places, LIMIT)

    def last_pages(places):
        return random.choices([it for it in places if it[1] == places[-1][1]], k=LIMIT)

    orders = {
        "sorted": lambda places: sorted(some(places)),
        "backward": lambda places: sorted(some(places), reverse=True),
        "shuffled": some,
        "page by page": lambda places: sorted(some(places), key=lambda it: -it[1]),
        "the last pages over and over": last_pages,
    }
    for registers, pages in [(2000, 300), (60, 9999)]:
        for state in ["missing", "waiting", "passed"]:
            for title, order in orders.items():
                places = order(new_ledger(registers, pages, state))
                expect_kept(f"{registers} registers, {state}, {title}", places)


random.seed(1)
with tempfile.TemporaryDirectory() as folder:
    os.chdir(folder)
    test_shuffled_replacements()
    test_any_order()
