#!/usr/bin/env python3
"""A slanting gradient with faint grain is at most 15% over zlib's level 6."""
from grain import even, expect_near_level_6, rewritten, specks, with_gray_grain


def slanting(width, height, color, across=1, down=1):
    """Each pixel has the color of across * x + down * y, counted from the least of those."""
    colors = [bytes(color(s)) for s in range(across * width + abs(down) * height)]
    starts = (down * y if down > 0 else -down * (height - y) for y in range(height))
    return [b"".join(colors[start::across][:width]) for start in starts]


sky = slanting(1920, 1080, lambda s: (40 + s // 20,) * 3)
expect_near_level_6("a gray diagonal with a speck in 5,000", rewritten(with_gray_grain(sky, specks(5000))))
dusk = slanting(1920, 1080, lambda s: (20 + s // 15, 30 + s // 19, 200 - s // 23))
expect_near_level_6("a diagonal with tiled grain", rewritten(with_gray_grain(dusk, even(5), tile=64)))
