#!/usr/bin/env python3
"""Changes and replaces files between searches. A new time or size doesn't make another file, and an
old inode doesn't make the same one.

The simulated disk keeps no birth times, so this needs a real one.
"""
import itertools
import os
import re
import shutil
import subprocess
import sys
import time

COMMAND = [os.environ["PROGRAM"], "--list", "list"]
SERIES = "--series backup"
BOTH = "--series backup --tree live"


def run(arguments):
    """Returns the exit code and the totals."""
    done = subprocess.run(COMMAND + arguments.split(), capture_output=True, text=True)
    assert done.returncode != 2, done.stderr
    return done.returncode, done.stdout.splitlines()[-1]


def expect(arguments, code, totals):
    result = run(arguments)
    assert result == (code, f"K: {totals}"), (arguments, result)


def start():
    for folder in ["backup", "live", "list"]:
        shutil.rmtree(folder, ignore_errors=True)
    os.mkdir("live")


def append(path, text="more"):
    os.makedirs(os.path.dirname(path), exist_ok=True)
    with open(path, "a") as file:
        file.write(text)


def link(source, path):
    os.makedirs(os.path.dirname(path), exist_ok=True)
    os.link(source, path)


def touch(path):
    os.utime(path, ns=(0, os.stat(path).st_mtime_ns + 10**9))


def erase_with_name_outside(outside):
    start()
    append("backup/d1/kunden/17/a", "mine")
    link("backup/d1/kunden/17/a", outside)
    run(f"trace K kunden/17 {SERIES}")
    run("approve K --up-to 1")
    expect(f"erase K {SERIES}", 3, "1 still named outside the searched folders")


def check_examples():
    erase_with_name_outside("live/kunden/17/a")
    touch("live/kunden/17/a")
    expect(f"erase K {BOTH}", 0, "1 fully removed")
    expect(f"repeat {SERIES}", 0, "1 fully removed")

    erase_with_name_outside("live/kunden/17/a")
    append("live/kunden/17/a")
    run(f"trace K {BOTH}")
    run("approve K --up-to 2")
    expect(f"erase K {BOTH}", 0, "2 fully removed")

    erase_with_name_outside("live/export/a")
    append("live/export/a")
    expect(f"erase K {BOTH}", 1, "1 flagged for review; 1 still there under another name")

    start()
    append("backup/d1/kunden/17/a", "mine")
    run(f"trace K kunden/17 {SERIES}")
    append("backup/d1/kunden/17/a")
    run(f"trace K {SERIES}")
    run("approve K --up-to 2")
    expect(f"erase K {SERIES}", 0, "2 fully removed")

    # An older list has no birth times.
    erase_with_name_outside("live/kunden/17/a")
    with open("list/list.json") as file:
        older = re.sub(r',"created":\d+', "", file.read())
    with open("list/list.json", "w") as file:
        file.write(older)
    touch("live/kunden/17/a")
    expect(f"erase K {BOTH}", 3, "1 still named outside the searched folders")

    start()
    for day in ["d1", "d2"]:
        append(f"backup/{day}/kunden/17/a", "mine")
    run(f"trace K kunden/17 {SERIES}")
    touch("backup/d2/kunden/17/a")
    run("approve K --up-to 1")
    expect(f"erase K {SERIES}", 0, "1 fully removed")


def rewrite(path):
    with open(path, "r+") as file:
        file.write("M")
    touch(path)


def replace(path):
    """Deletes the file by hand, and makes one just like it. If it can, that has the same inode."""
    before = os.stat(path)
    with open(path) as file:
        text = file.read()
    os.remove(path)
    time.sleep(0.02)  # Birth times go by the kernel's tick.
    tries = []
    while len(tries) < 200 and (not tries or os.stat(tries[-1]).st_ino != before.st_ino):
        tries.append(f"{path}.{len(tries)}")
        append(tries[-1], text)
    os.rename(tries.pop(), path)
    for spare in tries:
        os.remove(spare)
    os.utime(path, ns=(0, before.st_mtime_ns))


def search(_):
    run(f"trace K {BOTH}")


def erase_all():
    """Erases whatever the searches list, and returns the first item's status."""
    for _ in range(2):
        totals = run(f"trace K {BOTH}")[1]
        count = sum(int(part.split()[0]) for part in totals.removeprefix("K: ").split("; "))
        run(f"decide K erase 1-{count}")
        run(f"erase K {BOTH}")
    report = subprocess.check_output(COMMAND + ["report", "K"], text=True)
    return report.split("\n\n")[1].splitlines()[0].split(": ")[1]


def check_changes(outside, changes):
    """The item is fully removed just if the program took its own file's last name."""
    erase_with_name_outside(outside)
    for change in changes:
        change(outside)
    status = erase_all()
    case = (outside, [change.__name__ for change in changes], status)
    if replace not in changes:
        assert status == "fully removed" and not os.path.exists(outside), case
    elif search not in changes[:changes.index(replace)]:
        assert status == "still named outside the searched folders", case
    elif outside == "live/kunden/17/a":
        assert status == "fully removed", case  # That's a restore, which takes the file's place.
    else:
        assert status == "no longer found", case


if subprocess.check_output(["stat", "-c", "%W", "."]).strip() == b"0":
    with open(os.environ["SKIP_FILE"], "w") as file:
        file.write("this disk doesn't say when a file was made")
    sys.exit(0)

check_examples()
for outside in ["live/kunden/17/a", "live/export/a"]:
    for count in range(3):
        for changes in itertools.product([replace, touch, append, rewrite, search], repeat=count):
            check_changes(outside, changes)
