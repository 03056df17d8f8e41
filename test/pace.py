#!/usr/bin/env python3
# Checks that a small request to the built program, $PROGRAM, costs no more in a large file than in
# a small one. It counts processor time, so a slow disk or a busy machine doesn't matter.
import resource
import shutil

from program import scrf

ROUNDS = 2000
VALUE = "8 bytes."


def seconds_used():
    usage = resource.getrusage(resource.RUSAGE_CHILDREN)
    return usage.ru_utime + usage.ru_stime


def fill(folder, records):
    scrf(folder, "create", "--page-size", "16")
    scrf(folder, "batch", text=f"put {VALUE}\n".encode() * records)
    scrf(folder, "checkpoint")


def seconds_for(folder, text):
    shutil.rmtree("copy", ignore_errors=True)
    shutil.copytree(folder, "copy")
    before = seconds_used()
    scrf("copy", "batch", text=text.encode())
    return seconds_used() - before


def expect_steady(requests):
    text = "".join(requests.format(id=id) + "\n" for id in range(1, ROUNDS + 1))
    small, large = seconds_for("small", text), seconds_for("large", text)
    limit = 10 * (small + opening)
    assert large < limit, f"{requests!r} took {large:.2f} s in the large file, and {small:.2f} s"


fill("small", 2 * ROUNDS)
fill("large", 100 * ROUNDS)

# A batch may look at every record once, as it opens the file and at its first migration.
opening = seconds_for("large", "migrate 0\n")

for request in ["get {id}", f"put {VALUE}", "replace {id} other", "delete {id}"]:
    for step in ["", "\nmigrate 0", "\nmigrate 1", "\nmigrate 9"]:
        expect_steady(request + step)
