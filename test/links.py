#!/usr/bin/env python3
"""An input may be reached through a link, and isn't overwritten when an output leads to it."""
import os
import subprocess
from pathlib import Path

import pictures

os.mkdir("art")
pictures.write("art/8x8.png", pictures.grainy(20, 20))
pictures.write("art/9x9.png", pictures.mask(20, 20, range(4), range(4)))
inputs = {path: path.read_bytes() for path in Path("art").iterdir()}
os.symlink("art", "linked")
os.link("art/8x8.png", "art/5x5.png")
os.symlink("9x9.png", "art/6x6.png")

for size, folder, exit_code in [
    ("8x8", "linked", 2),
    ("9x9", "linked", 2),
    ("8x8", "art/../art/", 2),
    ("5x5", "art", 2),
    ("6x6", "art", 2),
    ("8x8", "missing/../art", 3),  # This would lead to the input if that folder were made.
]:
    arguments = ["art/8x8.png", size, "--protect", "art/9x9.png", "--out", folder]
    result = subprocess.run([os.environ["PROGRAM"], *arguments], capture_output=True)
    assert result.returncode == exit_code, (size, folder, result)
    assert all(path.read_bytes() == contents for path, contents in inputs.items())


def run(arguments, folder="theme"):
    command = [os.environ["PROGRAM"], *arguments.split()]
    result = subprocess.run(command, cwd=folder, capture_output=True, text=True)
    return result.returncode, result.stdout, result.stderr


def made(arguments):
    result = run(f"{arguments} 30x30 --out .")
    assert result == (0, "", ""), (arguments, result)
    contents = Path("theme/30x30.png").read_bytes()
    os.remove("theme/30x30.png")
    return contents


os.mkdir("paintings")
os.mkdir("theme")
pictures.write("paintings/dusk.png", pictures.grainy(40, 40))
painting = Path("paintings/dusk.png").read_bytes()
os.symlink("../paintings/dusk.png", "theme/art.png")
os.symlink("../paintings", "theme/src")
assert made("art.png") == made("src/dusk.png") == made("../paintings/dusk.png")
assert run("art.png art=30x30 --out .") == (2, "", "wallpapers: writing art=30x30 would overwrite art.png\n")
assert os.readlink("theme/art.png") == "../paintings/dusk.png"
assert Path("paintings/dusk.png").read_bytes() == painting
