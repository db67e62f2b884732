#!/usr/bin/env python3
"""Runs the built program as the owner of the backups, whom modes and ownership hold back.

Started as root, it stays root but gives the program no capabilities, so Linux checks it as it does
any owner. Started as anyone else, it leaves out the folders that only root can give away.
"""
import os
import shutil
import subprocess
import sys

IS_ROOT = os.geteuid() == 0
AS_OWNER = ["setpriv", "--bounding-set=-all", "--inh-caps=-all"] if IS_ROOT else []
STRANGER = 54321


def skip(reason):
    with open(os.environ["SKIP_FILE"], "w") as file:
        file.write(reason)
    sys.exit(0)


def make(paths):
    """Makes a read-only file at each path in day1, and links it into day2."""
    for path in paths:
        for day in ["day1", "day2"]:
            os.makedirs(os.path.dirname(f"backup/{day}/{path}"), exist_ok=True)
        with open(f"backup/day1/{path}", "wb") as file:
            file.write(os.fsencode(path))
        os.chmod(f"backup/day1/{path}", 0o444)
        os.link(f"backup/day1/{path}", f"backup/day2/{path}")
    set_folder_modes("backup", 0o555)


def set_folder_modes(top, mode):
    os.chmod(top, mode)
    for entry in os.scandir(top):
        if entry.is_dir():
            set_folder_modes(entry.path, mode)


def picture(without=()):
    found = {}
    for folder, _, names in os.walk("backup"):
        for path in [folder] + [f"{folder}/{name}" for name in names]:
            stat = os.lstat(path)
            found[path] = (stat.st_ino, stat.st_mode, stat.st_uid, stat.st_gid, stat.st_mtime_ns)
    return {path: seen for path, seen in found.items() if not path.endswith(without)}


def run(arguments, code, summary, prefix=AS_OWNER):
    command = prefix + [os.environ["PROGRAM"], "--list", "list"] + arguments.split()
    done = subprocess.run(command, capture_output=True, text=True)
    assert (done.returncode, done.stdout.splitlines()[-1:]) == (code, [summary]), done
    return done.stderr


def approve(count):
    run("trace K k --series backup", 0, f"K: {count} proposed for erasure")
    run(f"approve K --up-to {count}", 0, f"K: {count} approved, not yet removed")


def erase(code, summary, prefix=AS_OWNER):
    return run("erase K --series backup", code, summary, prefix)


def read_only_folders_get_their_modes_back():
    modes = [0o555, 0o500, 0o2550, 0o1555, 0o755]
    make([f"k/{mode:o}/a" for mode in modes] + ["other/b"])
    for mode in modes:
        os.chmod(f"backup/day2/k/{mode:o}", mode)
    expected = picture(without="/a")
    approve(5)
    erase(0, "K: 5 fully removed")
    assert picture() == expected


def what_cannot_be_read_keeps_the_search_incomplete():
    make(["k/a", "k/closed/b", "k/c"])
    expected = picture(without=("/a", "/b", "/c"))
    approve(3)
    os.chmod("backup/day2/k/closed", 0)
    os.chmod("backup/day1/k/c", 0)
    errors = erase(
        1,
        "K: 1 still named outside the searched folders; 2 not confirmed gone; "
        "the search was incomplete",
    )
    assert "day2/k/closed: access is denied" in errors and "k/c: access is denied" in errors
    os.chmod("backup/day2/k/closed", 0o555)
    os.chmod("backup/day1/k/c", 0o444)
    erase(0, "K: 3 fully removed")
    assert picture() == expected


def a_file_with_the_attribute_is_retained():
    make(["k/a", "k/bill", "k/bills/2025/b"])
    approve(3)
    try:
        for path in ["backup/day1/k/bill", "backup/day2/k/bills"]:
            os.chmod(path, 0o755)
            os.setxattr(path, "user.retention", b"HGB")
    except OSError:
        print("this disk has no extended attributes")
        return
    expected = picture(without="/a")
    erase(0, "K: 2 retained; 1 fully removed")
    assert picture() == expected


def a_strangers_folder_is_left_though_it_is_writable():
    make(["k/a", "k/theirs/b"])
    os.chown("backup/day2/k/theirs", STRANGER, STRANGER)
    os.chmod("backup/day2/k/theirs", 0o777)
    expected = picture(without=("/a", "day1/k/theirs/b"))
    approve(2)
    errors = erase(1, "K: 1 approved, not yet removed; 1 fully removed")
    assert "day2/k/theirs: access is denied" in errors
    assert picture() == expected


def a_folder_of_another_group_keeps_its_set_group_id_bit():
    make(["k/a"])
    os.chown("backup/day2/k", 0, STRANGER)
    os.chmod("backup/day2/k", 0o2555)
    expected, in_the_end = picture(without="day1/k/a"), picture(without="/a")
    approve(1)
    assert "access is denied" in erase(1, "K: 1 approved, not yet removed")
    assert picture() == expected
    erase(0, "K: 1 fully removed", prefix=[])
    assert picture() == in_the_end


def empty_folders_go_and_their_parents_get_their_modes_back():
    make(["k/kept/a", "k/kept/M\udcfcller/b", "k/old/deep/c"])
    os.chmod("backup/day2/k/kept", 0o2500)
    expected = picture(without=("ller", "/b", "/old", "/deep", "/c"))
    run("trace K k --series backup", 0, "K: 3 proposed for erasure")
    run("decide K keep 2", 0, "K: 2 proposed for erasure; 1 kept by the reviewer")
    run("decide K erase 1 3", 0, "K: 2 approved, not yet removed; 1 kept by the reviewer")
    assert run("erase K --series backup --remove-empty-folders", 0, "6 empty folders removed") == ""
    assert picture() == expected


def a_strangers_folder_only_matters_if_it_holds_an_empty_one():
    make(["k/a/a", "k/theirs/bills/b"])
    os.chown("backup/day2/k/theirs", STRANGER, STRANGER)
    os.chmod("backup/day2/k/theirs", 0o777)
    expected = picture(without=("/a", "day1/k", "day1/k/theirs", "day1/k/theirs/bills", "/b"))
    approve(2)
    run("decide K keep 2", 0, "K: 1 approved, not yet removed; 1 kept by the reviewer")
    assert run("erase K --series backup --remove-empty-folders", 0, "2 empty folders removed") == ""
    run("decide K erase 2", 0, "K: 1 approved, not yet removed; 1 fully removed")
    errors = run("repeat --series backup --remove-empty-folders", 1, "3 empty folders removed")
    bills = os.path.realpath("backup/day2/k/theirs/bills")
    assert errors == f"folder not removed: {bills}: access is denied\n"
    assert picture() == expected


os.mkdir("locked", 0o555)
if IS_ROOT and not (shutil.which("setpriv") and subprocess.call(AS_OWNER + ["true"]) == 0):
    skip("root can't give up its capabilities here")
if subprocess.call(AS_OWNER + ["touch", "locked/probe"], stderr=subprocess.DEVNULL) == 0:
    skip("modes aren't enforced here")

cases = [
    read_only_folders_get_their_modes_back,
    what_cannot_be_read_keeps_the_search_incomplete,
    a_file_with_the_attribute_is_retained,
    empty_folders_go_and_their_parents_get_their_modes_back,
]
if IS_ROOT:
    cases.append(a_strangers_folder_is_left_though_it_is_writable)
    cases.append(a_folder_of_another_group_keeps_its_set_group_id_bit)
    cases.append(a_strangers_folder_only_matters_if_it_holds_an_empty_one)

for case in cases:
    print(case.__name__)
    try:
        case()
    finally:
        set_folder_modes("backup", 0o755)
        shutil.rmtree("backup")
        shutil.rmtree("list", ignore_errors=True)
