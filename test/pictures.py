#!/usr/bin/env python3
# Runs the built program on the examples and on very large plans, and reads the pictures as XML.
import os
import subprocess
from pathlib import Path
from xml.etree import ElementTree

EXAMPLES = Path(__file__).resolve().parent.parent / "examples"


def area(outline):
    corners = [tuple(map(float, corner.split(","))) for corner in outline.strip("M").split()]
    edges = zip(corners, corners[1:] + corners[:1])
    return abs(sum(x * next_y - y * next_x for (x, y), (next_x, next_y) in edges)) / 2


def check(plan, stages, size):
    folder = Path(plan.stem)
    command = [os.environ["PROGRAM"], plan, folder]
    printed = subprocess.run(command, check=True, stdout=subprocess.PIPE, text=True).stdout
    assert f"\nBoard: {size}\n" in printed, printed[-200:]

    names = ["board.svg"] + [f"stage-{number}.svg" for number in range(stages)]
    assert sorted(os.listdir(folder)) == names
    pictures = [ElementTree.parse(folder / name) for name in names]

    # The board's first path is its shadow, and the woods have to fill the same area.
    shadow, *woods = pictures[0].iterfind(".//{*}path")
    drawn = sum(area(outline) for wood in woods for outline in wood.get("d").split("Z")[:-1])
    assert abs(drawn / area(shadow.get("d").strip("Z")) - 1) < 0.001, plan


check(EXAMPLES / "brick.plan", 2, "16 1/4 x 11 1/4 x 1 3/8 in")
check(EXAMPLES / "checkerboard.plan", 2, "320 x 400 mm")
check(EXAMPLES / "chevron.plan", 2, "11 x 17 1/2 in")
check(EXAMPLES / "diamonds.plan", 3, "14 x 13 7/16 in")
check(EXAMPLES / "end-grain.plan", 2, "12 x 17 7/8 x 1 1/8 in")

# 300 strips and four angled rounds, which leave well over 100,000 pieces.
large = Path("large.plan")
large.write_text(
    "units mm\nkerf 1\nlength 6000\n"
    + "strip maple 5\nstrip walnut 7\nstrip cherry 3\n" * 100
    + "cut 10 at 30\ncut 10 at -10\ncut 12 along at 5\ncut 15 at 15\n"
)
check(large, 5, "503.33 x 3600 mm")

# 100,000 standing rows that are exactly a kilometer wide together, from strips of a picked length.
standing = Path("standing.plan")
standing.write_text(
    "units mm\nkerf 1\nlength auto\nthickness 10\nstrip maple 300000\n"
    "cut 8 into 100000 on end\nflatten to 7\ntrim 300 x 200\n"
)
check(standing, 2, "300 x 200 x 7 mm")

# 100,000 slices that are each slid by a line of their own.
slid = Path("slid.plan")
slid.write_text(
    "units mm\nkerf 1\nlength auto\nstrip maple 300000\ncut 2 into 100000\n"
    + "".join(f"slide {number} left {number}\n" for number in range(1, 100_001))
)
check(slid, 2, "200001 x 200000 mm")

# A repeat at the end of a very long order is found at once, though the wood has run out long before.
long = Path("long.plan")
order = " ".join(str(at * 7 % 300_000 + 1) for at in range(300_000))
long.write_text(f"units mm\nkerf 1\nlength 10\nstrip oak 5\ncut 1\norder {order} 7\n")
run = subprocess.run([os.environ["PROGRAM"], long, "long"], capture_output=True, text=True, timeout=30)
assert (run.returncode, run.stdout) == (2, "") and not Path("long").exists()
assert run.stderr == "slice-flip-glue: line 6: slice 7 is used twice\n"
