#!/usr/bin/env python3
"""Erases from a year of daily snapshots, and kills the first run while a folder is unlocked. Then
takes the customer's empty folders away.

FILES sets how many other customers' files each snapshot has.
"""
import os
import subprocess
import time

DAYS = 365
FILES = int(os.environ.get("FILES", 300))
COMMAND = [os.environ["PROGRAM"], "--list", "list"]


def build():
    """Each day links to the day before. Every 30th day the contract gets a new name, and 15 days
    later a new version, so that only its last name is in the customer's folder."""
    others = [f"kunden/{100 + n // 20}/{n}.pdf" for n in range(FILES)]
    yesterday = {}
    for day in range(DAYS):
        contract = "kunden/17/vertrag" if day >= 360 else f"ablage/vertrag-{day // 30}"
        files = {path: f"{path} {(day + n) // 100}" for n, path in enumerate(others)}
        files[contract] = f"version {(day + 15) // 30}"
        files.update({f"kunden/17/{n % 4}/{n}": f"letter {n}" for n in range(20)})
        today = {}
        for folder in {os.path.dirname(path) for path in files}:
            os.makedirs(f"backup/day.{day}/{folder}", exist_ok=True)
        for path, contents in files.items():
            today[contents] = f"backup/day.{day}/{path}"
            if contents in yesterday:
                os.link(yesterday[contents], today[contents])
            else:
                with open(today[contents], "w") as file:
                    file.write(contents)
        yesterday = today


def picture():
    found = {}
    for folder, _, names in os.walk("backup"):
        for path in [folder] + [f"{folder}/{name}" for name in names]:
            stat = os.lstat(path)
            found[path] = (stat.st_ino, stat.st_mode, stat.st_mtime_ns)
    return found


def set_folder_modes(mode):
    for folder, _, _ in os.walk("backup"):
        os.chmod(folder, mode)


def run(*arguments):
    start = time.monotonic()
    report = subprocess.run(COMMAND + list(arguments), check=True, stdout=subprocess.PIPE, text=True)
    print(f"{arguments[0]}: {time.monotonic() - start:.1f} s")
    return report.stdout.splitlines()[-1]


def kill_an_erasure():
    erasure = subprocess.Popen(COMMAND + ["erase", "K", "--series", "backup"])
    while erasure.poll() is None and not os.path.exists("list/unlocked.json"):
        pass
    erasure.kill()
    erasure.wait()


build()
set_folder_modes(0o555)
try:
    before = picture()
    expected = {
        path: seen
        for path, seen in before.items()
        if os.path.isdir(path) or not ("/kunden/17/" in path or "/ablage/" in path)
    }
    assert run("trace", "K", "kunden/17", "--series", "backup") == "K: 45 proposed for erasure"
    run("approve", "K", "--up-to", "45")
    items = {(path.split("/", 2)[2], seen[0]) for path, seen in before.items() if path not in expected}
    kill_an_erasure()

    # If the kill came late, the files that were gone by then aren't on record as removed.
    left = {seen[0] for seen in picture().values()}
    lost = sum(inode not in left for _, inode in items) if "approved" in run("report") else 0
    counts = {"no longer found": lost, "fully removed": 45 - lost}
    summary = "; ".join(f"{count} {status}" for status, count in counts.items() if count)
    assert run("erase", "K", "--series", "backup") == f"K: {summary}"
    assert picture() == expected

    removed = run("repeat", "--series", "backup", "--remove-empty-folders")
    assert removed == f"{5 * DAYS} empty folders removed"
    assert picture() == {path: seen for path, seen in expected.items() if "/kunden/17/" not in path + "/"}
finally:
    set_folder_modes(0o755)
