#!/usr/bin/env python3
"""Makes a dozen screens from a 4K wallpaper, and tries the limits on a size."""
import os

import command
import pictures

SCREENS = """1920x1080 2560x1440 2560x1600 3440x1440 5120x1440 1920x1200
2048x1536 2736x1824 3000x2000 1080x1920 1440x3200 1170x2532"""


def expect_sizes(picture, sizes, options=""):
    command.expect_success(f"{picture} {sizes} --out out {options}")
    for size in sizes.split():
        width, height, _ = pictures.read_lines(f"out/{size}.png")
        assert f"{width}x{height}" == size


def expect_too_large(picture, sizes, named):
    result = command.run(f"{picture} {sizes} --out refused", timeout=10)
    message = f"wallpapers: {named} is too large: making it needs more than 268435456 pixels\n"
    assert result == (2, "", message), result
    assert not os.path.exists("refused")


pictures.write("column.png", pictures.grainy(1, 20_000))
pictures.write("row.png", pictures.grainy(20_000, 1))
expect_too_large("column.png", "20000x1", "20000x1")
expect_too_large("row.png", "1x20000", "1x20000")

pictures.write("4k.png", pictures.grainy(3840, 2160))
expect_too_large("4k.png", "1920x1080 192000x108000", "192000x108000")
expect_too_large("4k.png", "1920x1080 192000x1080", "192000x1080")
expect_too_large("4k.png", "192000x1080 16385x16384", "16385x16384")
pictures.write("mask.png", pictures.mask(3840, 2160, range(1500, 2300), range(600, 1400)))
expect_sizes("4k.png", SCREENS, "--protect mask.png")

# A checkerboard has the dearest seams that an opaque picture can.
black, white = b"\0\0\0", b"\xff\xff\xff"
pictures.write("tall.png", [black + white + black, white + black + white] * 250_000)
expect_sizes("tall.png", "1x500000 5x500000 3x499990")

# In a row this long, a pixel's slot gets further from its place than 16 bits can say.
row = b"".join((x * 2654435761 % 2 ** 24).to_bytes(3, "big") for x in range(80_000))
pictures.write("long.png", [row])
pictures.write("mask.png", pictures.mask(80_000, 1, range(7, 80_000, 8), range(1)))
command.expect_success("long.png 10000x1 --protect mask.png --out out")
assert pictures.read("out/10000x1.png") == [b"".join(row[3 * x:3 * x + 3] for x in range(7, 80_000, 8))]
