#!/usr/bin/env python3
"""Searches 50,000 customers' files, with a mark for every 50th customer. Whatever the marks look like,
and however many items the request has, that mustn't take much longer than with none.

CUSTOMERS sets another number of them.
"""
import json
import os
import resource
import subprocess

CUSTOMERS = int(os.environ.get("CUSTOMERS", 50_000))
MARKED = range(0, CUSTOMERS, 50)
NAMES = {"rechnungen": "Rechnung-{}.pdf", "briefe": "Bestätigung-{}.pdf"}


def build():
    for customer in range(CUSTOMERS):
        for folder, name in NAMES.items():
            os.makedirs(f"backup/d1/kunden/{customer}/{folder}")
            for number in range(5):
                os.mknod(f"backup/d1/kunden/{customer}/{folder}/{name.format(number)}")


def trace(patterns, known_paths):
    """Returns the seconds of processor time, the totals, and the lines of standard error."""
    marks = [{"pattern": pattern, "reason": "AO", "period": {"years": 8}} for pattern in patterns]
    with open("list/list.json", "w") as file:
        json.dump({"marks": marks}, file)
    command = [os.environ["PROGRAM"], "--list", "list", "trace", "K", *known_paths, "--series", "backup"]
    start = resource.getrusage(resource.RUSAGE_CHILDREN).ru_utime
    done = subprocess.run(command, check=True, capture_output=True, text=True, timeout=90)
    seconds = resource.getrusage(resource.RUSAGE_CHILDREN).ru_utime - start
    print(f"{len(patterns)} marks {patterns[-1:]}, {len(known_paths)} known paths: {seconds:.1f} s")
    return seconds, done.stdout.splitlines()[-1], done.stderr.splitlines()


def check(shapes, covers_files, known_paths, unmarked, totals):
    patterns = [shapes[at % len(shapes)].format(customer) for at, customer in enumerate(MARKED)]
    warnings = [] if covers_files else [f"mark covers no file: {each}" for each in patterns]
    seconds, *printed = trace(patterns, known_paths)
    assert printed == [totals, warnings], printed[0]
    assert seconds < 5 * unmarked + 3


build()
os.mkdir("list", 0o700)
one, ten_items = ["kunden/17"], "K: 10 proposed for erasure"
unmarked = trace([], one)[0]
check(["kunden/{}/rechnungen"], True, one, unmarked, ten_items)
check(["*/{}/rechnungen"], True, one, unmarked, ten_items)
check(["*/*/{}/*/BESTÄTIGUNG-?.pdf", "*den/{}/br*", "kunden/{}/*.pdf"], True, one, unmarked, ten_items)
check(["kunden/{}/belege", "*/rechnungen/*{}.xml", "*/{}/stra?e"], False, one, unmarked, ten_items)

many = [f"kunden/{customer}" for customer in range(CUSTOMERS // 10)]
retained = 5 * len(MARKED) // 10
totals = f"K: {10 * len(many) - retained} proposed for erasure; {retained} retained"
check(["*/{}/rechnungen"], True, many, trace([], many)[0], totals)
