#!/usr/bin/env python3
"""With --scale, screen-sized pictures get the right tries, and the same files on any threads."""
import os
from pathlib import Path

import command
import pictures

# With this many, -j decides how many threads there are, on any machine.
CORES = 8


def expect_lines(arguments, *lines):
    result = command.run(f"-s {arguments} --out out", cores=CORES)
    assert result == (0, command.lines(*lines), ""), result
    for line in lines:
        size = line.split()[0]
        width, height, _ = pictures.read_lines(f"out/{size}.png")
        assert f"{width}x{height}" == size


pictures.write("small.png", [bytes(3 * 32)] * 16)
pictures.write("mask.png", pictures.mask(32, 16, range(10, 16), range(6, 10)))
expect_lines("small.png 4x8 -p mask.png", "4x8 from 16x8")
pictures.write("mask.png", pictures.mask(32, 16, range(11, 17), range(6, 10)))
expect_lines("small.png 4x8 -p mask.png", "4x8 from 15x7")

# A line that can't be printed costs no size.
reader, writer = os.pipe()
os.close(reader)
assert command.run("-s small.png 16x8 8x4 --out closed", cores=CORES, stdout=writer) == (0, None, "")
assert sorted(os.listdir("closed")) == ["16x8.png", "8x4.png"]
with open("/dev/full", "w") as full:
    code, _, errors = command.run("-s small.png 16x8 8x4 --out full", cores=CORES, stdout=full)
assert code == 0 and [line.split(": ")[1] for line in errors.splitlines()] == [
    "can't print \"16x8 from 16x8\"", "can't print \"8x4 from 8x4\""], errors
assert sorted(os.listdir("full")) == ["16x8.png", "8x4.png"]

pictures.write("4k.png", pictures.grainy(3840, 2160))
expect_lines(
    "4k.png 1920x1080 1366x768 1080x1920 5120x1440 1920x1080",
    "1920x1080 from 1920x1080", "1366x768 from 1366x768", "1080x1920 from 3413x1920",
    "5120x1440 from 3840x2160")
command.expect_success("4k.png 5120x1440 --out unscaled")
assert Path("out/5120x1440.png").read_bytes() == Path("unscaled/5120x1440.png").read_bytes()

pictures.write("mask.png", pictures.mask(3840, 2160, range(1000, 2800), range(500, 1700)))
expect_lines("4k.png 1080x1920 -p mask.png", "1080x1920 from 1663x936")
for threads, others in ((1, "1920x1080"), (2, "1080x1919 1081x1920"), (3, "1663x936"), (8, "")):
    command.expect_success(f"-s 4k.png {others} 1080x1920 -p mask.png -o {threads} -j {threads}", cores=CORES)
    assert Path(f"{threads}/1080x1920.png").read_bytes() == Path("out/1080x1920.png").read_bytes()

pictures.write("mask.png", pictures.mask(3840, 2160, range(1000, 2100), range(2160)))
expect_lines("4k.png 1080x1920 -p mask.png", "1080x1920 from 3413x1920")

pictures.write("mask.png", pictures.mask(3840, 2160, range(1000, 2800), range(2160)))
assert command.run("-s 4k.png 1080x1920 1920x1080 -p mask.png --out prevented", cores=CORES) == (
    1, "1920x1080 from 1920x1080\n",
    "wallpapers: protection prevents 1080x1920: at 1601x1920, "
    "every top-to-bottom seam crosses a protected pixel\n")
assert os.listdir("prevented") == ["1920x1080.png"]

pictures.write("8k.png", pictures.grainy(7680, 4320))
pictures.write("mask.png", pictures.mask(7680, 4320, range(4800, 5200), range(1500, 3500)))
expect_lines("8k.png 1366x768 5120x1440 -p mask.png", "1366x768 from 1366x768", "5120x1440 from 3840x2160")

# The longest sides give the largest weights.
pictures.write("long.png", [b"\xff\x80\x01" * 500_000] * 2)
pictures.write("tall.png", [b"\xff\x80\x01" * 2] * 500_000)
expect_lines("long.png 250000x1", "250000x1 from 250000x1")
assert pictures.read("out/250000x1.png") == [b"\xff\x80\x01" * 250_000]
expect_lines("tall.png 1x250000", "1x250000 from 1x250000")
assert pictures.read("out/1x250000.png") == [b"\xff\x80\x01"] * 250_000
