#!/usr/bin/env python3
"""An input may be reached through a link, and isn't overwritten when an output leads to it."""
import itertools
import os
from pathlib import Path

import command
import pictures


def set_up_theme():
    """The inputs are in paintings/, and theme/ has a link to the picture and one to their folder."""
    os.mkdir("paintings")
    os.mkdir("theme")
    pictures.write("paintings/dusk.png", pictures.grainy(40, 40))
    pictures.write("paintings/mask.png", pictures.mask(40, 40, range(25), range(25)))
    os.symlink("../paintings/dusk.png", "theme/art.png")
    os.symlink("../paintings", "theme/src")


def made(arguments, out="."):
    """Runs the command in theme/, and takes away the file that it makes there."""
    result = command.run(f"{arguments} 30x30 --out {out}", folder="theme")
    assert result == (0, "", ""), (arguments, result)
    contents = Path("theme/30x30.png").read_bytes()
    os.remove("theme/30x30.png")
    return contents


def no_other_path_to_an_input_overwrites_it():
    os.mkdir("art")
    pictures.write("art/8x8.png", pictures.grainy(20, 20))
    pictures.write("art/9x9.png", pictures.mask(20, 20, range(4), range(4)))
    inputs = {path: path.read_bytes() for path in Path("art").iterdir()}
    os.symlink("art", "linked")
    os.link("art/8x8.png", "art/5x5.png")
    os.symlink("9x9.png", "art/6x6.png")

    for size, folder, exit_code in [
        ("8x8", "linked", 2),
        ("9x9", "linked", 2),
        ("8x8", "art/../art/", 2),
        ("5x5", "art", 2),
        ("6x6", "art", 2),
        ("8x8", "missing/../art", 3),  # This would lead to the input if that folder were made.
    ]:
        result = command.run(f"art/8x8.png {size} --protect art/9x9.png --out {folder}")
        assert result.exit_code == exit_code, (size, folder, result)
        assert all(path.read_bytes() == contents for path, contents in inputs.items())


def a_picture_linked_into_the_output_folder_is_read_and_kept():
    set_up_theme()
    painting = Path("paintings/dusk.png").read_bytes()
    assert made("art.png") == made("src/dusk.png") == made("../paintings/dusk.png")
    assert command.run("art.png art=30x30 --out .", folder="theme") == (
        2, "", "wallpapers: writing art=30x30 would overwrite art.png\n")
    assert os.readlink("theme/art.png") == "../paintings/dusk.png"
    assert Path("paintings/dusk.png").read_bytes() == painting


def every_route_to_the_inputs_and_the_output_folder_gives_the_same_file():
    set_up_theme()
    os.mkdir("theme/inner")
    os.symlink("theme", "current")
    routes = ["../paintings/{}.png", "src/{}.png", "../current/src/{}.png"]
    for link, target in [
        ("relative-{}.png", "../paintings/{}.png"),
        ("absolute-{}.png", os.path.abspath("paintings/{}.png")),
        ("chained-{}.png", "relative-{}.png"),
        ("inner/{}.png", "../src/{}.png"),
    ]:
        routes.append(link)
        for name in ("dusk", "mask"):
            os.symlink(target.format(name), "theme/" + link.format(name))

    expected = made("../paintings/dusk.png -p ../paintings/mask.png")
    for picture, mask, out in itertools.product(routes, routes, [".", "../current"]):
        assert made(f"{picture.format('dusk')} -p {mask.format('mask')}", out) == expected


def a_link_at_an_outputs_name_stops_the_run_with_one_line():
    set_up_theme()
    painting = Path("paintings/dusk.png").read_bytes()
    os.mkdir("theme/inner")
    os.symlink("../paintings/mask.png", "theme/relative-mask.png")
    os.symlink("relative-mask.png", "theme/chained-mask.png")
    Path("theme/older.png").write_text("older")
    Path("older.png").write_text("older")

    is_link = "can't write lock=35x35: lock.png is a link"
    for target, exit_code, reason in [
        ("../paintings/dusk.png", 2, "writing lock=35x35 would overwrite art.png"),
        ("chained-mask.png", 2, "writing lock=35x35 would overwrite src/mask.png"),
        ("../older.png", 2, is_link),
        ("../missing.png", 2, is_link),
        (os.path.abspath("older.png"), 2, is_link),
        ("src", 2, is_link),
        ("lock.png", 2, is_link),
        ("older.png", 3, is_link),
        ("missing.png", 3, is_link),
        (os.path.abspath("theme/older.png"), 3, is_link),
        ("inner", 3, is_link),
    ]:
        os.symlink(target, "theme/lock.png")
        result = command.run("art.png a=30x30 lock=35x35 b=30x30 -p src/mask.png --out .", folder="theme")
        assert result == (exit_code, "", f"wallpapers: {reason}\n"), (target, result)
        assert os.path.exists("theme/a.png") == (exit_code == 3) and not os.path.exists("theme/b.png")
        assert os.readlink("theme/lock.png") == target
        os.remove("theme/lock.png")
        Path("theme/a.png").unlink(missing_ok=True)

    assert Path("older.png").read_text() == Path("theme/older.png").read_text() == "older"
    assert not os.path.exists("missing.png") and not os.path.exists("theme/missing.png")
    assert Path("paintings/dusk.png").read_bytes() == painting


def no_link_leads_a_picture_out_of_the_folder_or_into_one_inside_it():
    pictures.write("small.png", pictures.grainy(8, 8))
    os.makedirs("linked/inner")
    Path("outside.png").write_text("older")
    for name, target, exit_code in [
        ("a", "../outside.png", 2), ("b", "../missing.png", 2), ("c", "inner/c.png", 3),
    ]:
        os.symlink(target, f"linked/{name}.png")
        result = command.run(f"small.png {name}=4x4 -o linked")
        assert result.exit_code == exit_code and os.readlink(f"linked/{name}.png") == target, (name, result)

    assert Path("outside.png").read_text() == "older"
    assert not os.path.exists("missing.png") and os.listdir("linked/inner") == []


for story in [
    no_other_path_to_an_input_overwrites_it,
    a_picture_linked_into_the_output_folder_is_read_and_kept,
    every_route_to_the_inputs_and_the_output_folder_gives_the_same_file,
    a_link_at_an_outputs_name_stops_the_run_with_one_line,
    no_link_leads_a_picture_out_of_the_folder_or_into_one_inside_it,
]:
    command.enter_new_folder()
    story()
