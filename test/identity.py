#!/usr/bin/env python3
"""Changes a file's time or size between searches. It's still the same file, by its birth time.

The simulated disk keeps no birth times, so this needs a real one.
"""
import os
import shutil
import subprocess
import sys

COMMAND = [os.environ["PROGRAM"], "--list", "list"]
SERIES = "--series backup"
BOTH = "--series backup --tree live"


def run(arguments):
    """Returns the exit code and the totals."""
    done = subprocess.run(COMMAND + arguments.split(), capture_output=True, text=True)
    assert done.returncode != 2, done.stderr
    return done.returncode, done.stdout.splitlines()[-1]


def expect(arguments, code, totals):
    result = run(arguments)
    assert result == (code, f"K: {totals}"), (arguments, result)


def start():
    for folder in ["backup", "live", "list"]:
        shutil.rmtree(folder, ignore_errors=True)
    os.mkdir("live")


def append(path, text="more"):
    os.makedirs(os.path.dirname(path), exist_ok=True)
    with open(path, "a") as file:
        file.write(text)


def link(source, path):
    os.makedirs(os.path.dirname(path), exist_ok=True)
    os.link(source, path)


def touch(path):
    os.utime(path, ns=(0, os.stat(path).st_mtime_ns + 10**9))


def erase_with_name_outside(outside):
    start()
    append("backup/d1/kunden/17/a", "mine")
    link("backup/d1/kunden/17/a", outside)
    run(f"trace K kunden/17 {SERIES}")
    run("approve K --up-to 1")
    expect(f"erase K {SERIES}", 3, "1 still named outside the searched folders")


def check_examples():
    erase_with_name_outside("live/kunden/17/a")
    touch("live/kunden/17/a")
    expect(f"erase K {BOTH}", 0, "1 fully removed")
    expect(f"repeat {SERIES}", 0, "1 fully removed")

    erase_with_name_outside("live/kunden/17/a")
    append("live/kunden/17/a")
    run(f"trace K {BOTH}")
    run("approve K --up-to 2")
    expect(f"erase K {BOTH}", 0, "2 fully removed")

    start()
    for day in ["d1", "d2"]:
        append(f"backup/{day}/kunden/17/a", "mine")
    run(f"trace K kunden/17 {SERIES}")
    touch("backup/d2/kunden/17/a")
    run("approve K --up-to 1")
    expect(f"erase K {SERIES}", 0, "1 fully removed")


if subprocess.check_output(["stat", "-c", "%W", "."]).strip() == b"0":
    with open(os.environ["SKIP_FILE"], "w") as file:
        file.write("this disk doesn't say when a file was made")
    sys.exit(0)

check_examples()
