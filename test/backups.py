#!/usr/bin/env python3
# Runs the built program, $PROGRAM, on backups at full size: three million records from a batch that
# stays open, with real kills, and then more values than it may hold in memory.
import filecmp
import os
import random
import signal
import subprocess
import threading
import time
import zlib

from program import PROGRAM, scrf

RECORDS = 3_000_000
rng = random.Random(1)


# The checksum is zlib's own.
def write_backup(path, page_size, next_id, lines):
    header = b"scrf backup 1\npage-size %d\nsizes 16\nnext %d\n" % (page_size, next_id)
    with open(path, "wb") as file:
        file.write(header)
        checksum = zlib.crc32(header)
        for line in lines:
            file.write(line)
            checksum = zlib.crc32(line, checksum)
        file.write(b"end %08x\n" % checksum)


def expect_same(path, other):
    assert filecmp.cmp(path, other, shallow=False), f"{path} isn't the same as {other}"


def drafted_bytes(folder):
    try:
        return sum(entry.stat().st_size for entry in os.scandir(folder) if entry.name[0] == ".")
    except FileNotFoundError:
        return 0


# Waits for the command's own writes and not for a time, so it works on a machine of any speed.
def wait_until_drafting(folder, run):
    while drafted_bytes(folder) == 0 and run.poll() is None:
        time.sleep(0.001)


def kill_once_drafting(folder, *arguments):
    with subprocess.Popen([PROGRAM, *arguments], stdout=subprocess.DEVNULL) as run:
        wait_until_drafting(folder, run)
        run.kill()
    assert run.returncode == -signal.SIGKILL, "it ended before the kill"


def send(batch, requests):
    batch.stdin.writelines(requests)
    batch.stdin.flush()


def running_service():
    values = {id: (b"%d." % id).ljust(20 + id * id % 41, b"x") for id in range(1, RECORDS + 1)}
    requests = [b"put %s\n" % value for value in values.values()] + [b"tune\n", b"migrate 500\n"]
    for id in rng.sample(range(1, RECORDS), 1000) + [RECORDS]:
        requests.append(b"delete %d\n" % id)
        del values[id]
    requests += [b"backup night\n", b"put later\n", b"replace %d later\n" % min(values)]
    write_backup("expected", 4096, RECORDS + 1, (b"%d %s\n" % pair for pair in values.items()))

    os.mkdir("safe")
    scrf("db", "create")
    command = [PROGRAM, "db", "batch", "--backups", "safe"]
    with subprocess.Popen(command, stdin=subprocess.PIPE, stdout=subprocess.PIPE) as batch:
        sender = threading.Thread(target=send, args=(batch, requests))
        sender.start()
        replies = [batch.stdout.readline() for _ in requests]
        sender.join()
        assert replies[-3:] == [b"ok %d\n" % len(values), b"ok %d\n" % (RECORDS + 1), b"ok\n"]
        expect_same("safe/night", "expected")
    assert batch.returncode == 0

    kill_once_drafting("new", "new", "restore", "safe/night")
    assert not os.path.exists("new/journal")
    assert scrf("new", "restore", "safe/night") == b"%d\n" % len(values)
    assert sorted(os.listdir("new")) == ["journal", "pages"]
    assert scrf("new", "migrate") == b"moved 0 records from 0 pages, done\n"

    kill_once_drafting("safe", "new", "backup", "safe/again")
    assert not os.path.exists("safe/again")
    assert scrf("new", "backup", "safe/again") == b"%d\n" % len(values)
    assert sorted(os.listdir("safe")) == ["again", "night"]
    expect_same("safe/again", "expected")

    kill_once_drafting("safe", "db", "backup", "safe/night", "--replace")
    expect_same("safe/night", "expected")

    # A restore is held in the middle of the old backup while the new one takes its name.
    with subprocess.Popen([PROGRAM, "old", "restore", "safe/night"], stdout=subprocess.PIPE) as run:
        wait_until_drafting("old", run)
        run.send_signal(signal.SIGSTOP)
        try:
            assert not os.path.exists("old/journal"), "it ended before it was held"
            assert scrf("db", "backup", "safe/night", "--replace") == b"%d\n" % (len(values) + 1)
        finally:
            run.send_signal(signal.SIGCONT)
        assert run.stdout.read() == b"%d\n" % len(values)

    values[min(values)] = values[RECORDS + 1] = b"later"
    write_backup("tonight", 4096, RECORDS + 2, (b"%d %s\n" % pair for pair in values.items()))
    expect_same("safe/night", "tonight")
    assert sorted(os.listdir("safe")) == ["again", "night"]


def peak_megabytes(*arguments):
    run = subprocess.Popen([PROGRAM, *arguments], stdout=subprocess.DEVNULL)
    _, status, usage = os.wait4(run.pid, 0)
    assert status == 0
    return usage.ru_maxrss / 1024


# There are 200 MB of values. Every hundredth has the longest line that a page allows.
def largest_values():
    value_of = lambda id: b"%FF" * 32_768 if id % 100 == 0 else b"x" * (32_768 - id % 500)
    write_backup("wide", 32_768, 6401, (b"%d %s\n" % (id, value_of(id)) for id in range(1, 6401)))
    assert peak_megabytes("wide-db", "restore", "wide") < 100
    assert peak_megabytes("wide-db", "backup", "wide-again") < 100
    expect_same("wide", "wide-again")
    assert peak_megabytes("wide-db", "backup", "wide-again", "--replace") < 100
    expect_same("wide", "wide-again")


def largest_skip():
    write_backup("small", 16, 2, [b"1 a\n"])
    assert scrf("skipped", "restore", "small", "--skip", "10000000") == b"1\n"
    assert scrf("skipped", "batch", text=b"get 1\nput b\n") == b"ok a\nok 10000002\n"


# This comes first, since a child's peak memory starts from this script's own.
largest_values()
largest_skip()
running_service()
