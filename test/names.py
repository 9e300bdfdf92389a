#!/usr/bin/env python3
"""Named sizes get their own files and lines."""
import os
from pathlib import Path

import command
import pictures
from command import lines


def files_in(folder):
    return {path.name: path.read_bytes() for path in Path(folder).iterdir()}


pictures.write("4k.png", pictures.grainy(3840, 2160))
command.expect_success("4k.png 1080x1920 1366x768 1920x1080 -s -o plain")
phone, laptop, tv = (files_in("plain")[f"{size}.png"] for size in ("1080x1920", "1366x768", "1920x1080"))

assert command.run("4k.png phone=1080x1920 1366x768 dusk-1920x1080=1920x1080 -s -o mixed") == (0, lines(
    "phone=1080x1920 from 3413x1920",
    "1366x768 from 1366x768",
    "dusk-1920x1080=1920x1080 from 1920x1080"), "")
assert files_in("mixed") == {"phone.png": phone, "1366x768.png": laptop, "dusk-1920x1080.png": tv}

assert command.run("4k.png lock=1080x1920 1080x1920 home=1080x1920 lock=1080x1920 -s -o shared") == (0, lines(
    "lock=1080x1920 from 3413x1920",
    "1080x1920 from 3413x1920",
    "home=1080x1920 from 3413x1920"), "")
assert files_in("shared") == {"lock.png": phone, "1080x1920.png": phone, "home.png": phone}

pictures.write("mask.png", pictures.mask(3840, 2160, range(1000, 2800), range(2160)))
why = "at 1601x1920, every top-to-bottom seam crosses a protected pixel"
assert command.run("4k.png lock=1080x1920 tv=1920x1080 home=1080x1920 -s -p mask.png -o prevented") == (
    1, lines("tv=1920x1080 from 1920x1080"), lines(
        f"wallpapers: protection prevents lock=1080x1920: {why}",
        f"wallpapers: protection prevents home=1080x1920: {why}"))
assert files_in("prevented") == {"tv.png": tv}

# The longest name still leaves room for the name of a temporary file.
pictures.write("small.png", pictures.grainy(8, 8))
assert command.run(f"small.png {'n' * 64}=4x4 -o long") == (0, "", "")
assert os.listdir("long") == ["n" * 64 + ".png"]
