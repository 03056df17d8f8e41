#!/usr/bin/env python3
# Runs the built program, $PROGRAM, at full size: two million records whose lengths drift, with
# real kills in mid-move, and then the largest histogram that the limits allow.
import os
import random
import signal
import subprocess
import time

from program import PROGRAM, scrf

RECORDS = 2_000_000
rng = random.Random(1)


def batch(folder, requests):
    return scrf(folder, "batch", text=b"".join(requests)).splitlines()


def new_value(id, typical_length):
    return (b"%d." % id).ljust(typical_length + rng.randrange(20) + rng.randrange(20), b"x")


def totals(folder):
    rows = [line.decode().split() for line in scrf(folder, "report").splitlines()]
    return {name: int(number) for name, number in zip(rows[0][2:], rows[-1][2:])}


def records_in_old_sizes():
    rows = [line.split() for line in scrf("db", "report").splitlines()]
    return sum(int(row[3]) for row in rows if row[1] == b"other")


def stamp(path):
    found = os.stat(path)
    return (found.st_ino, found.st_size, found.st_mtime_ns)


# Waits for the migration's own writes and not for a time, so it works on a machine of any speed.
def kill_migration(path, writes):
    seen = stamp(path)
    with subprocess.Popen([PROGRAM, "db", "migrate"], stdout=subprocess.DEVNULL) as migration:
        while writes > 0 and migration.poll() is None:
            time.sleep(0.001)
            if (now := stamp(path)) != seen:
                seen, writes = now, writes - 1
        migration.kill()
    assert migration.returncode == -signal.SIGKILL, "the migration ended before the kill"


def expect_values(values):
    replies = batch("db", (b"get %d\n" % id for id in values))
    assert replies == [b"ok " + value for value in values.values()]


def drift_and_kill():
    scrf("db", "create")
    values = {id: new_value(id, 10) for id in range(1, RECORDS + 1)}
    replies = batch("db", (b"put %s\n" % value for value in values.values()))
    assert replies == [b"ok %d" % id for id in values]

    drifted = {id: new_value(id, 60) for id in rng.sample(range(1, RECORDS + 1), RECORDS // 4)}
    batch("db", (b"replace %d %s\n" % pair for pair in drifted.items()))
    values.update(drifted)
    before = totals("db")

    sizes = [int(size) for size in scrf("db", "tune").split()]
    assert len(sizes) == 16

    # Each kill falls in mid-move: the run has committed some moves, and has more to make.
    left = records_in_old_sizes()
    for _ in range(4):
        kill_migration("db/journal", writes=rng.randrange(10, 20))
        left, earlier = records_in_old_sizes(), left
        assert 0 < left < earlier, f"{earlier} records were left to move, and then {left}"
        expect_values({id: values[id] for id in rng.sample(range(1, RECORDS + 1), 50_000)})

    # This one comes once a checkpoint has begun to write the moved values to their cells.
    kill_migration("db/pages", writes=2)
    assert records_in_old_sizes() > 0
    expect_values(values)

    assert scrf("db", "migrate").endswith(b", done\n")
    expect_values(values)

    after = totals("db")
    padding_of = [min(size for size in sizes if size >= n) - n for n in range(sizes[-1] + 1)]
    assert after["padding"] == sum(padding_of[len(value)] for value in values.values())
    assert after["wasted"] < before["wasted"] / 3
    assert os.path.getsize("db/pages") == after["values"] + after["wasted"]
    assert sorted(os.listdir("db")) == ["journal", "pages"]


def largest_histogram():
    scrf("wide", "create", "--page-size", "32768", "--sizes", "256")
    lengths = range(32, 32_769, 32)
    batch("wide", (b"put %s\n" % (b"x" * length) for length in lengths))
    assert scrf("wide", "tune").split() == [b"%d" % size for size in range(128, 32_769, 128)]
    scrf("wide", "migrate")
    scrf("wide", "check")
    assert totals("wide")["padding"] == 256 * (32 + 64 + 96)


drift_and_kill()
largest_histogram()
