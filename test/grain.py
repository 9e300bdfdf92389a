"""What the scripts about file sizes share: kinds of grain, and a comparison with zlib."""
import itertools
import os
import random
import zlib
from math import exp

import command
import pictures


# A kind of grain has a weight for each amount that it may add to a pixel.
def even(most):
    return {amount: 1 for amount in range(-most, most + 1)}


def bell(spread):
    return {amount: exp(-(amount / spread) ** 2 / 2) for amount in range(-40, 41)}


def specks(one_in):
    return {-1: 1, 0: 2 * (one_in - 1), 1: 1}


def with_gray_grain(rows, weights, tile=None):
    """The painting has to leave room for the grain, since a whole row is added at once."""
    rng, size, least = random.Random(1), len(rows[0]), min(weights)
    raised = [bytes([amount - least]) * 3 for amount in weights]
    offset = least * int.from_bytes(b"\1" * size, "big")
    width, height = (tile, tile) if tile else (size // 3, len(rows))
    texture = (b"".join(rng.choices(raised, weights.values(), k=width)) for _ in range(height))
    grains = itertools.cycle((row * (size // len(row) + 1))[:size] for row in texture)
    return [
        (int.from_bytes(row, "big") + int.from_bytes(grain, "big") + offset).to_bytes(size, "big")
        for row, grain in zip(rows, grains)
    ]


def rewritten(rows):
    """Has the command write a picture at its own size, and returns the path."""
    size = f"{len(rows[0]) // 3}x{len(rows)}"
    pictures.write("in.png", rows)
    command.expect_success(f"in.png {size} --out out")
    return f"out/{size}.png"


def expect_near_level_6(name, path):
    over = os.path.getsize(path) / len(zlib.compress(pictures.read_lines(path)[2], 6)) - 1
    print(f"{name}: {over:+.0%}")
    assert over <= 0.15, f"{name} is {over:.0%} over level 6"
