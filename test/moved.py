#!/usr/bin/env python3
"""Neither input is overwritten when it's moved to an output's place during a run."""
import itertools
import os
import shutil
import time
from pathlib import Path

import command
import pictures


def wait_for(path, process):
    while not os.path.exists(path):
        assert process.poll() is None, command.finish(process)
        time.sleep(0.001)


pictures.write("art.png", pictures.grainy(1920, 1200))
original = Path("art.png").read_bytes()
process = command.start("art.png 5000x5000 art=1080x1920 tv=1920x1080 --out sizes")
wait_for("sizes", process)
os.rename("art.png", "sizes/art.png")
assert command.finish(process) == (3, "", "wallpapers: writing art=1080x1920 would overwrite art.png\n")
assert sorted(os.listdir("sizes")) == ["5000x5000.png", "art.png"]
assert Path("sizes/art.png").read_bytes() == original


def run_with_change(sizes, change):
    """Makes the change between the first two saves, while a full pipe holds up --scale's line."""
    reader, writer = os.pipe()
    os.set_blocking(writer, False)
    try:
        while True:
            os.write(writer, b".")
    except BlockingIOError:
        os.set_blocking(writer, True)
    process = command.start(
        f"mine/art.png first=9x9 {sizes} --scale --protect mine/mask.png --out out", stdout=writer)
    os.close(writer)
    wait_for("out/first.png", process)
    change()
    with open(reader, "rb") as lines:
        lines.read()
    return command.finish(process)


def in_new_folder():
    command.enter_new_folder()
    os.mkdir("mine")
    pictures.write("mine/art.png", pictures.grainy(20, 20))
    pictures.write("mine/mask.png", pictures.mask(20, 20, range(4), range(4)))


# Each of these makes out/NAME.png the very file that was mine/NAME.png.
def move(name):
    os.rename(f"mine/{name}.png", f"out/{name}.png")


def move_and_leave_a_copy(name):
    move(name)
    shutil.copy(f"out/{name}.png", f"mine/{name}.png")


def move_and_touch(name):
    move(name)
    os.utime(f"out/{name}.png", (0, 0))


def hard_link(name):
    os.link(f"mine/{name}.png", f"out/{name}.png")


def link_the_folder(_):
    os.rename("out", "aside")
    os.symlink("mine", "out")


def move_the_folder(_):
    os.rename("out", "aside")
    os.rename("mine", "out")


for change, name, between in itertools.product(
    [move, move_and_leave_a_copy, move_and_touch, hard_link, link_the_folder, move_the_folder],
    ["art", "mask"],
    ["", "second=8x8"],
):
    in_new_folder()
    original = Path(f"mine/{name}.png").read_bytes()
    result = run_with_change(f"{between} {name}=7x7 last=6x6", lambda: change(name))
    assert Path(f"out/{name}.png").read_bytes() == original, (change, name, result)
    assert result == (3, None, f"wallpapers: writing {name}=7x7 would overwrite mine/{name}.png\n"), result
    assert os.path.exists("out/second.png") == bool(between) and not os.path.exists("out/last.png")


# Each of these leaves another file there, or none. A new file may get a removed one's inode.
def copy(name):
    shutil.copy(f"mine/{name}.png", f"out/{name}.png")


def remove_and_write(name):
    os.remove(f"mine/{name}.png")
    Path(f"out/{name}.png").write_text("older")


def move_beside(name):
    os.rename(f"mine/{name}.png", "out/kept.png")


for change, name in itertools.product([copy, remove_and_write, move_beside], ["art", "mask"]):
    in_new_folder()
    assert run_with_change(f"{name}=7x7", lambda: change(name)) == (0, None, ""), (change, name)
    assert pictures.read_lines(f"out/{name}.png")[:2] == (7, 7)
