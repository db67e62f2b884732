#!/usr/bin/env python3
"""Runs the example in README.md. Each `sh` block has to succeed, and its output has to end with the
`text` block after it, if there is one."""
import os
import pathlib
import re
import subprocess

README = pathlib.Path(__file__).resolve().parent.parent / "README.md"
SHOWN_FOLDER = "/srv/demo"


def without_time(text):
    return re.sub(r"Last search: .*", "Last search:", text)


os.mkdir("bin")
os.symlink(os.environ["PROGRAM"], "bin/erase-snapshots")
os.environ["PATH"] = f"{os.path.abspath('bin')}:{os.environ['PATH']}"
blocks = re.findall(r"^```(sh|text)\n(.*?)^```", README.read_text("utf-8"), re.DOTALL | re.MULTILINE)
assert any(kind == "sh" and " repeat " in block for kind, block in blocks)
try:
    for kind, block in blocks:
        if kind == "sh":
            output = subprocess.check_output(["sh", "-ec", block], encoding="utf-8")
        else:
            expected = block.replace(SHOWN_FOLDER, os.getcwd())
            assert without_time(output).endswith(without_time(expected)), output
finally:
    subprocess.run(["chmod", "-R", "u+w", "."])
