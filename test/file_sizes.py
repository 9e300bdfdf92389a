#!/usr/bin/env python3
"""A painting with gray grain is at most 15% over zlib's level 6, and one without hasn't grown."""
import os
from math import sin

import pictures
from grain import bell, even, expect_near_level_6, rewritten, specks, with_gray_grain


def painted(width, height, color):
    return [bytes(part for x in range(width) for part in color(x, y)) for y in range(height)]


def landscape(x, y):
    hill = sum(y > 250 + 110 * n + 40 * sin(x / (190 - 30 * n) + n) for n in range(4))
    if hill == 0:
        return 70 + y // 4, 120 + y // 6 + x // 200, 210 - y // 7
    return 130 - 20 * hill + y // 30, 150 - 15 * hill + int(9 * sin(x / 50) * sin(y / 23)), 140 - 20 * hill


def waves(x, y):
    """Short repeats here are mostly chance, and taking them would make the file 5% larger."""
    return (int(128 + 50 * sin(x / n + sin(y / 41)) + 30 * sin(y / n + sin(x / 13))) for n in (29, 43, 61))


ramp = painted(1920, 1080, lambda x, y: (40 + x // 12, 40 + y // 8, 120))
for most in (1, 3, 8):
    rows = with_gray_grain(ramp, even(most))
    path = rewritten(rows)
    expect_near_level_6(f"the ramp with grain of up to {most}", path)
    assert pictures.read(path) == rows

GRAINS = {
    "a speck in 5,000": specks(5000),
    "a speck in 40": specks(40),
    "a speck in 5": specks(5),
    "grain of about 2": bell(2),
    "grain of about 12": bell(12),
    "grain of up to 40": even(40),
}

# Each number is the file's size without grain, when the writer took only repeats of 16 bytes or more.
for name, color, bytes_before in [
    ("one color", lambda x, y: (90, 120, 150), 5329),
    ("a landscape", landscape, 73_445),
    ("waves", waves, 611_869),
]:
    painting = painted(1280, 720, color)
    size = os.path.getsize(rewritten(painting))
    assert size <= 1.02 * bytes_before, f"{name} grew from {bytes_before} bytes to {size}"
    for grain, weights in GRAINS.items():
        expect_near_level_6(f"{name} with {grain}", rewritten(with_gray_grain(painting, weights)))

# These files are so small that their headers count.
night = with_gray_grain([bytes(3 * 1280)] * 720, {0: 50_000, 1: 1})
expect_near_level_6("black with a speck in 50,000", rewritten(night))
