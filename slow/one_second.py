#!/usr/bin/env python3
# Kills the built program, $PROGRAM, at most a second after README.md's limit of deliveries arrives,
# and expects the next run to have them all (R16). It needs a machine that's otherwise idle.
#
#     stet build && PROGRAM=$PWD/tmp/main slow/one_second.py
import os
import random
import subprocess
import tempfile
import time

LIMIT = 300_000
SILENT_OLD_LOOKS = [f"look old{number:029} 0 silence" for number in range(600_000)]
COMMAND = [os.environ["PROGRAM"], "--tries", "1", "--deadline", "60000", "--ledger", "my.ledger", "s.txt"]


def write_scenario(lines):
    with open("s.txt", "w") as file:
        file.write("\n".join(lines))


def run(lines):
    write_scenario(lines)
    return subprocess.run(COMMAND, stdout=subprocess.PIPE, text=True).stdout.splitlines()[-1]


# The names are as long as they can be, and differ only near the end.
def name(register):
    return f"{register:r>32}"


def batch(delay, age, places):
    scans = (f"{name(r)}:{page}:{age}{number:029}" for number, (r, page) in enumerate(places))
    return f"batch {delay} ok {' '.join(scans)}"


def new_ledger(registers, pages, state="passed"):
    """Returns its places, whose scans are all missing, waiting or passed. No register is closed."""
    if os.path.exists("my.ledger"):
        os.remove("my.ledger")
    places = [(r, page) for r in range(registers) for page in range(1, pages + 1)]
    lines = [f"register {name(r)} {pages}" for r in range(registers)]
    if state != "missing":
        lines.append(batch(0, "old", places))
    if state == "waiting":
        lines += [*SILENT_OLD_LOOKS, "stop 100"]
    run([*lines, "batch 0 fail"])
    return places


def expect_kept(title, places):
    # The new register's entry shows when the run has begun. The batch is the next thing recorded.
    write_scenario(["register new 1", batch(500, "new", places), "batch 0 silence", *SILENT_OLD_LOOKS])
    size = os.path.getsize("my.ledger")
    process = subprocess.Popen(COMMAND)
    try:
        while process.poll() is None and os.path.getsize("my.ledger") == size:
            time.sleep(0.001)
        arrival = time.monotonic() + 0.5
        while time.monotonic() < arrival + 1 and recorded_size() < size + LIMIT:
            time.sleep(0.005)
        print(f"{time.monotonic() - arrival:.2f} s: {title}", flush=True)
    finally:
        process.kill()
        process.wait()

    counts = run([batch(0, "new", places), "batch 0 fail"])
    assert counts == f"deliveries: accepted 0, repeated {LIMIT}, refused 0", (title, counts)


def recorded_size():
    with open("my.ledger", "rb") as file:
        return int.from_bytes(file.read(24)[16:], "big")


def test_shuffled_replacements():
    expect_kept("shuffled replacements", random.sample(new_ledger(2000, 300), LIMIT))


def test_any_order():
    def some(places):
        return random.sample(places, LIMIT)

    def last_pages(places):
        return random.choices([it for it in places if it[1] == places[-1][1]], k=LIMIT)

    orders = {
        "sorted": lambda places: sorted(some(places)),
        "backward": lambda places: sorted(some(places), reverse=True),
        "shuffled": some,
        "page by page": lambda places: sorted(some(places), key=lambda it: -it[1]),
        "the last pages over and over": last_pages,
    }
    for registers, pages in [(2000, 300), (60, 9999)]:
        for state in ["missing", "waiting", "passed"]:
            for title, order in orders.items():
                places = order(new_ledger(registers, pages, state))
                expect_kept(f"{registers} registers, {state}, {title}", places)


random.seed(1)
with tempfile.TemporaryDirectory() as folder:
    os.chdir(folder)
    test_shuffled_replacements()
    test_any_order()
