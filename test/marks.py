#!/usr/bin/env python3
"""Traces ten items among 50,000 customers' files, with a mark for every 50th customer.

CUSTOMERS sets another number of them.
"""
import json
import os
import resource
import subprocess

CUSTOMERS = int(os.environ.get("CUSTOMERS", 50_000))
MARKED = range(0, CUSTOMERS, 50)
NAMES = {"rechnungen": "Rechnung-{}.pdf", "briefe": "Bestätigung-{}.pdf"}


def build():
    for customer in range(CUSTOMERS):
        for folder, name in NAMES.items():
            os.makedirs(f"backup/d1/kunden/{customer}/{folder}")
            for number in range(5):
                os.mknod(f"backup/d1/kunden/{customer}/{folder}/{name.format(number)}")


def trace(patterns, known_paths):
    """Returns the seconds of processor time, the totals, and the lines of standard error."""
    marks = [{"pattern": pattern, "reason": "AO", "period": {"years": 8}} for pattern in patterns]
    with open("list/list.json", "w") as file:
        json.dump({"marks": marks}, file)
    command = [os.environ["PROGRAM"], "--list", "list", "trace", "K", *known_paths, "--series", "backup"]
    start = resource.getrusage(resource.RUSAGE_CHILDREN).ru_utime
    done = subprocess.run(command, check=True, capture_output=True, text=True, timeout=90)
    seconds = resource.getrusage(resource.RUSAGE_CHILDREN).ru_utime - start
    print(f"{len(patterns)} marks {patterns[-1:]}, {len(known_paths)} known paths: {seconds:.1f} s")
    return seconds, done.stdout.splitlines()[-1], done.stderr.splitlines()


build()
os.mkdir("list")
unmarked, totals, warnings = trace([], ["kunden/17"])
seconds, *printed = trace([f"kunden/{n}/rechnungen" for n in MARKED], ["kunden/17"])
assert printed == [totals, warnings] == ["K: 10 proposed for erasure", []]
assert seconds < 5 * unmarked + 3
