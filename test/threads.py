#!/usr/bin/env python3
"""On real threads, the command removes the right seams, and its files never depend on their count."""
from pathlib import Path

import command
import pictures


def remove_cheapest_seam(rows):
    height, width = len(rows), len(rows[0])
    costs = []
    for y, row in enumerate(rows):
        costs.append([])
        for x, (red, green, blue) in enumerate(row):
            near = row[max(x - 1, 0):x + 2] + [other[x] for other in rows[max(y - 1, 0):y + 2]]
            detail = sum(abs(red - r) + abs(green - g) + abs(blue - b) for r, g, b in near)
            costs[y].append(detail + (min(costs[y - 1][max(x - 1, 0):x + 2]) if y else 0))
    choices = range(width)
    for y in reversed(range(height)):
        x = min(choices, key=lambda x: (costs[y][x], -x if width % 2 else x))
        del rows[y][x]
        choices = range(max(x - 1, 0), min(x + 2, width))


def pixels(rows):
    return [list(zip(row[0::3], row[1::3], row[2::3])) for row in rows]


source = pictures.grainy(1100, 140)
pictures.write("wide.png", source)
command.expect_success("wide.png 1092x140 --out out", cores=4)
expected = pixels(source)
for _ in range(8):
    remove_cheapest_seam(expected)
assert pixels(pictures.read("out/1092x140.png")) == expected

source = pictures.grainy(1600, 900)
pictures.write("in.png", source)
pictures.write("mask.png", pictures.mask(1600, 900, range(480, 700), range(300, 500)))
sizes = ["220x200", "900x900", "1600x500", "2500x1000"]
files = []
for threads in (1, 2, 3, 8):
    command.expect_success(f"in.png {' '.join(sizes)} --protect mask.png --out {threads} --threads {threads}", cores=8)
    files.append([Path(f"{threads}/{size}.png").read_bytes() for size in sizes])
    assert files[-1] == files[0], f"{threads} threads made other pictures than one did"

# At exactly the subject's size, only the subject is left.
assert pictures.read("8/220x200.png") == [row[3 * 480:3 * 700] for row in source[300:500]]
