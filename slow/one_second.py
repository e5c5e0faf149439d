#!/usr/bin/env python3
# Kills the built program, $PROGRAM, a second after README.md's limit of deliveries has arrived, and
# expects the next run to have them all (R16). It needs a machine that's otherwise idle.
#
#     stet build && PROGRAM=$PWD/tmp/main slow/one_second.py
import os
import random
import subprocess
import tempfile
import time

LIMIT = 300_000
COMMAND = [os.environ["PROGRAM"], "--tries", "1", "--deadline", "60000", "--ledger", "book", "s.txt"]


def write_scenario(lines):
    with open("s.txt", "w") as file:
        file.write("\n".join(lines))


def run(lines):
    write_scenario(lines)
    return subprocess.run(COMMAND, stdout=subprocess.PIPE, text=True).stdout.splitlines()[-1]


# The names are as long as they can be, and differ only near the end.
def name(register):
    return f"{register:r>32}"


def batch(delay, age, places):
    scans = (f"{name(r)}:{page}:{age}{number:029}" for number, (r, page) in enumerate(places))
    return f"batch {delay} ok {' '.join(scans)}"


def new_ledger(registers, pages):
    """Returns its places. Each has a scan that has passed, and every register is open."""
    if os.path.exists("book"):
        os.remove("book")
    places = [(r, page) for r in range(registers) for page in range(1, pages + 1)]
    lines = [f"register {name(r)} {pages}" for r in range(registers)]
    run([*lines, batch(0, "old", places), "batch 0 fail"])
    return places


def expect_kept(title, places):
    # The new register's entry shows when the run has begun.
    write_scenario(["register new 1", batch(500, "new", places), "batch 0 silence"])
    size = os.path.getsize("book")
    process = subprocess.Popen(COMMAND)
    try:
        while process.poll() is None and os.path.getsize("book") == size:
            time.sleep(0.001)
        arrival = time.monotonic() + 0.5
        while time.monotonic() < arrival + 1 and recorded_size() < size + LIMIT:
            time.sleep(0.005)
        print(f"{time.monotonic() - arrival:.2f} s: {title}", flush=True)
    finally:
        process.kill()
        process.wait()

    counts = run([batch(0, "new", places), "batch 0 fail"])
    assert counts == f"deliveries: accepted 0, repeated {LIMIT}, refused 0", (title, counts)


def recorded_size():
    with open("book", "rb") as file:
        return int.from_bytes(file.read(24)[16:], "big")


def test_shuffled_replacements():
    expect_kept("shuffled replacements", random.sample(new_ledger(2000, 300), LIMIT))


random.seed(1)
with tempfile.TemporaryDirectory() as folder:
    os.chdir(folder)
    test_shuffled_replacements()
