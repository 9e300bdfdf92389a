#!/usr/bin/env python3
"""The files are small: a painting with gray grain is at most 15% over zlib's level 6."""
import os
import random
import zlib

import pictures


def painted(width, height, color):
    return [bytes(part for x in range(width) for part in color(x, y)) for y in range(height)]


def even(most):
    """Returns the weight of each amount of grain."""
    return {amount: 1 for amount in range(-most, most + 1)}


def with_gray_grain(rows, weights):
    """The painting has to leave room for the grain, since a whole row is added at once."""
    rng, size, least = random.Random(1), len(rows[0]), min(weights)
    raised = [bytes([amount - least]) * 3 for amount in weights]
    offset = least * int.from_bytes(b"\1" * size, "big")
    grains = (b"".join(rng.choices(raised, weights.values(), k=size // 3)) for _ in rows)
    return [
        (int.from_bytes(row, "big") + int.from_bytes(grain, "big") + offset).to_bytes(size, "big")
        for row, grain in zip(rows, grains)
    ]


def rewritten(rows):
    """Has the command write a picture at its own size, and returns the path."""
    size = f"{len(rows[0]) // 3}x{len(rows)}"
    pictures.write("in.png", rows)
    pictures.run(f"in.png {size} --out out")
    return f"out/{size}.png"


def expect_near_level_6(name, path):
    over = os.path.getsize(path) / len(zlib.compress(pictures.read_lines(path)[2], 6)) - 1
    print(f"{name}: {over:+.0%}")
    assert over <= 0.15, f"{name} is {over:.0%} over level 6"


ramp = painted(1920, 1080, lambda x, y: (40 + x // 12, 40 + y // 8, 120))
for most in (1, 3, 8):
    rows = with_gray_grain(ramp, even(most))
    path = rewritten(rows)
    expect_near_level_6(f"the ramp with grain of up to {most}", path)
    assert pictures.read(path) == rows
