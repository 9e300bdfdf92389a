#!/usr/bin/env python3
"""A painting with gray grain is at most 15% over zlib's level 6, and one without hasn't grown."""
import os
import random
import zlib
from math import exp, sin

import pictures


def painted(width, height, color):
    return [bytes(part for x in range(width) for part in color(x, y)) for y in range(height)]


def landscape(x, y):
    hill = sum(y > 250 + 110 * n + 40 * sin(x / (190 - 30 * n) + n) for n in range(4))
    if hill == 0:
        return 70 + y // 4, 120 + y // 6 + x // 200, 210 - y // 7
    return 130 - 20 * hill + y // 30, 150 - 15 * hill + int(9 * sin(x / 50) * sin(y / 23)), 140 - 20 * hill


def waves(x, y):
    """Short repeats here are mostly chance, and taking them would make the file 5% larger."""
    return (int(128 + 50 * sin(x / n + sin(y / 41)) + 30 * sin(y / n + sin(x / 13))) for n in (29, 43, 61))


# A kind of grain has a weight for each amount that it may add to a pixel.
def even(most):
    return {amount: 1 for amount in range(-most, most + 1)}


def bell(spread):
    return {amount: exp(-(amount / spread) ** 2 / 2) for amount in range(-40, 41)}


def specks(one_in):
    return {-1: 1, 0: 2 * (one_in - 1), 1: 1}


def with_gray_grain(rows, weights):
    """The painting has to leave room for the grain, since a whole row is added at once."""
    rng, size, least = random.Random(1), len(rows[0]), min(weights)
    raised = [bytes([amount - least]) * 3 for amount in weights]
    offset = least * int.from_bytes(b"\1" * size, "big")
    grains = (b"".join(rng.choices(raised, weights.values(), k=size // 3)) for _ in rows)
    return [
        (int.from_bytes(row, "big") + int.from_bytes(grain, "big") + offset).to_bytes(size, "big")
        for row, grain in zip(rows, grains)
    ]


def rewritten(rows):
    """Has the command write a picture at its own size, and returns the path."""
    size = f"{len(rows[0]) // 3}x{len(rows)}"
    pictures.write("in.png", rows)
    pictures.run(f"in.png {size} --out out")
    return f"out/{size}.png"


def expect_near_level_6(name, path):
    over = os.path.getsize(path) / len(zlib.compress(pictures.read_lines(path)[2], 6)) - 1
    print(f"{name}: {over:+.0%}")
    assert over <= 0.15, f"{name} is {over:.0%} over level 6"


ramp = painted(1920, 1080, lambda x, y: (40 + x // 12, 40 + y // 8, 120))
for most in (1, 3, 8):
    rows = with_gray_grain(ramp, even(most))
    path = rewritten(rows)
    expect_near_level_6(f"the ramp with grain of up to {most}", path)
    assert pictures.read(path) == rows

GRAINS = {
    "a speck in 5,000": specks(5000),
    "a speck in 40": specks(40),
    "a speck in 5": specks(5),
    "grain of about 2": bell(2),
    "grain of about 12": bell(12),
    "grain of up to 40": even(40),
}

# Each number is the file's size without grain, when the writer took only repeats of 16 bytes or more.
for name, color, bytes_before in [
    ("one color", lambda x, y: (90, 120, 150), 5329),
    ("a landscape", landscape, 73_445),
    ("waves", waves, 611_869),
]:
    painting = painted(1280, 720, color)
    size = os.path.getsize(rewritten(painting))
    assert size <= 1.02 * bytes_before, f"{name} grew from {bytes_before} bytes to {size}"
    for grain, weights in GRAINS.items():
        expect_near_level_6(f"{name} with {grain}", rewritten(with_gray_grain(painting, weights)))
