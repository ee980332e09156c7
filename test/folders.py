#!/usr/bin/env python3
# Runs the built program into folders on a real disk.
import os
import subprocess
from pathlib import Path

PLAN = Path(__file__).resolve().parent.parent / "examples" / "brick.plan"


def run(folder):
    command = [os.environ["PROGRAM"], PLAN, folder]
    return subprocess.run(command, capture_output=True, text=True, timeout=30)


plain = run("plain")
assert plain.returncode == 0, plain

# The second run finds the folder that the first one made.
for folder in ["new/deep/.", "new/deep/.", f"{os.getcwd()}/whole/./."]:
    dotted = run(folder)
    assert (dotted.returncode, dotted.stdout) == (0, plain.stdout), dotted
    assert sorted(os.listdir(folder)) == sorted(os.listdir("plain"))

# The program only makes plain files, so anything else that has a picture's name is someone's own.
for kind, make in {
    "folder": os.mkdir,
    "pipe": os.mkfifo,
    "link": lambda path: path.symlink_to("../plain/board.svg"),
    "broken-link": lambda path: path.symlink_to("nothing"),
}.items():
    os.mkdir(kind)
    mine = Path(kind, "stage-7.svg")
    make(mine)
    refused = run(kind)
    assert (refused.returncode, refused.stdout) == (2, "") and mine.name in refused.stderr, refused
    assert os.listdir(kind) == [mine.name]
