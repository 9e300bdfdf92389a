"""How the scripts start the built command, which $PROGRAM names."""
import os
import subprocess
import tempfile
from collections import namedtuple

# The empty folder that the script was started in.
SCRATCH = os.getcwd()

# `stdout` is None if it was sent elsewhere.
Result = namedtuple("Result", "exit_code stdout stderr")


def enter_new_folder():
    """Keeps the files of one case from the next."""
    os.chdir(tempfile.mkdtemp(dir=SCRATCH))


def start(arguments, folder=None, cores=None, stdout=subprocess.PIPE):
    """Starts it in `folder`, as if the machine had that many `cores`."""
    settings = dict(os.environ, **({"STET_CORES": str(cores)} if cores else {}))
    return subprocess.Popen(
        [os.environ["PROGRAM"], *arguments.split()],
        cwd=folder, env=settings, stdout=stdout, stderr=subprocess.PIPE, text=True)


def finish(process, timeout=None):
    try:
        stdout, stderr = process.communicate(timeout=timeout)
    finally:
        process.kill()
    return Result(process.returncode, stdout, stderr)


def run(arguments, timeout=None, **options):
    return finish(start(arguments, **options), timeout)


def expect_success(arguments, **options):
    result = run(arguments, **options)
    assert result.exit_code == 0, (arguments, result)


def lines(*texts):
    """Returns what a stream holds once these lines are printed."""
    return "".join(f"{text}\n" for text in texts)
