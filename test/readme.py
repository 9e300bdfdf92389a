#!/usr/bin/env python3
"""README.md's examples run as they're shown, and print what it says."""
import os
import re
import shutil
from pathlib import Path

import command

project = Path(__file__).resolve().parent.parent
readme = (project / "README.md").read_text()
shutil.copytree(project / "example", "example")

results = [command.run(arguments) for arguments in re.findall(r"(?m)^    tmp/wallpapers (.*)$", readme)]
assert [result.exit_code for result in results] == [0, 1], results
for result in results:
    printed = (result.stdout + result.stderr).splitlines()
    assert printed and command.lines(*(f"    {line}" for line in printed)) in readme, result
assert sorted(os.listdir("tmp/sizes")) == ["1920x1080.png", "desktop.png", "phone.png"]
