#!/usr/bin/env python3
"""Kills an erasure while a folder is unlocked, changes the series, and erases again.

Whatever became of the snapshot, each folder has to end up with its own mode and time.
"""
import os
import shutil
import subprocess
import sys

COMMAND = [os.environ["PROGRAM"], "--list", "list"]
FILES = 1000  # So many keep the folder unlocked for long enough.


def run(arguments):
    done = subprocess.run(COMMAND + arguments.split(), capture_output=True, text=True)
    assert done.returncode == 0, done.stderr


def make_snapshot(name, mode, files=0):
    """Returns the mode and time of its one folder."""
    os.makedirs(f"backup/{name}/k")
    for number in range(files):
        with open(f"backup/{name}/k/{number}", "w") as file:
            file.write(str(number))
    os.chmod(f"backup/{name}/k", mode)
    return picture()[name]


def picture():
    stats = {name: os.stat(f"backup/{name}/k") for name in os.listdir("backup")}
    return {name: (oct(stat.st_mode), stat.st_mtime_ns) for name, stat in stats.items()}


def kill_while_unlocked(arguments):
    erasure = subprocess.Popen(COMMAND + arguments.split(), stdout=subprocess.DEVNULL)
    while erasure.poll() is None and not os.stat("backup/day1/k").st_mode & 0o200:
        pass
    erasure.kill()
    erasure.wait()


def expire(name):
    os.chmod(f"backup/{name}/k", 0o755)
    shutil.rmtree(f"backup/{name}")


def check(is_replaced, new_name):
    expected = {"day1": make_snapshot("day1", 0o555, FILES), "day2": make_snapshot("day2", 0o550)}
    run("trace K k --series backup")
    run(f"approve K --up-to {FILES}")
    kill_while_unlocked("erase K --series backup")

    own = expected.pop("day1")
    if is_replaced:
        expire("day1")
        expected[new_name] = make_snapshot(new_name, 0o500)  # It's likely to get the old inodes.
    else:
        os.rename("backup/day1", f"backup/{new_name}")
        expected[new_name] = own

    run("erase K --series backup")
    assert picture() == expected, (picture(), expected)
    assert not os.path.exists("list/unlocked.json")


os.mkdir("backup")
if subprocess.check_output(["stat", "-c", "%W", "backup"]).strip() == b"0":
    with open(os.environ["SKIP_FILE"], "w") as file:
        file.write("this disk doesn't say when a folder was made")
    sys.exit(0)

for is_replaced in [False, True]:
    for new_name in ["day1", "day3"]:
        print(f"{is_replaced=} {new_name=}")
        try:
            check(is_replaced, new_name)
        finally:
            for name in os.listdir("backup"):
                expire(name)
            shutil.rmtree("list")
