#!/usr/bin/env python3
"""A slanting gradient with faint grain is at most 15% over zlib's level 6."""
import random

from grain import bell, even, expect_near_level_6, rewritten, specks, with_gray_grain


def slanting(width, height, color, across=1, down=1):
    """Each pixel has the color of across * x + down * y, counted from the least of those."""
    colors = [bytes(color(s)) for s in range(across * width + abs(down) * height)]
    starts = (down * y if down > 0 else -down * (height - y) for y in range(height))
    return [b"".join(colors[start::across][:width]) for start in starts]


sky = slanting(1920, 1080, lambda s: (40 + s // 20,) * 3)
expect_near_level_6("a gray diagonal with a speck in 5,000", rewritten(with_gray_grain(sky, specks(5000))))
dusk = slanting(1920, 1080, lambda s: (20 + s // 15, 30 + s // 19, 200 - s // 23))
expect_near_level_6("a diagonal with tiled grain", rewritten(with_gray_grain(dusk, even(5), tile=64)))

# Each kind of grain goes on three gradients, of any screen, slope, steepness and color.
rng = random.Random(1)
GRAINS = [
    *((f"a speck in {one_in}", specks(one_in), None) for one_in in (50_000, 5000, 1000, 500, 200, 40)),
    ("grain of about 0.4", bell(0.4), None),
    *((f"a tile of {tile}", even(most), tile) for most, tile in ((1, 32), (5, 64), (2, 128))),
]
for grain, weights, tile in 3 * GRAINS:
    width, height = rng.choice([(1280, 720), (1366, 768), (1920, 1080), (1080, 1920)])
    across, down = rng.randint(1, 3), rng.choice([-2, -1, 1, 2, 4])
    steepest = (across * width + abs(down) * height) // 160 + 1
    red, green, blue = (rng.randint(steepest, 3 * steepest) for _ in range(3))
    kind, color = rng.choice([
        (f"gray by {red}", lambda s: (45 + s // red,) * 3),
        (f"color by {red}, {green}, {blue}", lambda s: (45 + s // red, 50 + s // green, 210 - s // blue)),
    ])
    rows = with_gray_grain(slanting(width, height, color, across, down), weights, tile)
    expect_near_level_6(f"{width}x{height}, {across}x{down:+}y, {kind}, with {grain}", rewritten(rows))
