#!/usr/bin/env python3
"""Neither input is overwritten when it's moved to an output's place during a run."""
import os
import subprocess
import time
from pathlib import Path

import pictures


def start(arguments, stdout=subprocess.PIPE):
    command = [os.environ["PROGRAM"], *arguments.split()]
    return subprocess.Popen(command, stdout=stdout, stderr=subprocess.PIPE, text=True)


def wait_for(path, run):
    while not os.path.exists(path):
        assert run.poll() is None, run.communicate()
        time.sleep(0.001)


pictures.write("art.png", pictures.grainy(1920, 1200))
original = Path("art.png").read_bytes()
run = start("art.png 5000x5000 art=1080x1920 tv=1920x1080 --out sizes")
wait_for("sizes", run)
os.rename("art.png", "sizes/art.png")
assert run.communicate() == ("", "wallpapers: writing art=1080x1920 would overwrite art.png\n")
assert run.returncode == 3
assert sorted(os.listdir("sizes")) == ["5000x5000.png", "art.png"]
assert Path("sizes/art.png").read_bytes() == original
