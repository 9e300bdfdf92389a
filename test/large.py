#!/usr/bin/env python3
"""Makes a dozen screens from a 4K wallpaper, and tries the longest sides that are allowed."""
import pictures

SCREENS = """1920x1080 2560x1440 2560x1600 3440x1440 5120x1440 1920x1200
2048x1536 2736x1824 3000x2000 1080x1920 1440x3200 1170x2532"""


def expect_sizes(picture, sizes, options=""):
    pictures.run(f"{picture} {sizes} --out out {options}")
    for size in sizes.split():
        width, height, _ = pictures.read_lines(f"out/{size}.png")
        assert f"{width}x{height}" == size


pictures.write("4k.png", pictures.grainy(3840, 2160))
pictures.write("mask.png", pictures.mask(3840, 2160, range(1500, 2300), range(600, 1400)))
expect_sizes("4k.png", SCREENS, "--protect mask.png")

# A checkerboard has the dearest seams that an opaque picture can.
black, white = b"\0\0\0", b"\xff\xff\xff"
pictures.write("tall.png", [black + white + black, white + black + white] * 250_000)
expect_sizes("tall.png", "1x500000 5x500000 3x499990")
