#!/usr/bin/env python3
"""Upsets the built program's saves on a real disk, and checks what each one leaves."""
import os
import signal
import subprocess
import tempfile
import time
from contextlib import contextmanager
from pathlib import Path

PROGRAM = os.path.abspath(os.environ["PROGRAM"])

# It saves 5,031 files, from NAME-6.scl to NAME-12617-pure.mid.
LONG = "3 5 7 11 13 17 19 --pick 100 --max-steps 100000 --scales 9999 --times 100"


@contextmanager
def empty_folder():
    with tempfile.TemporaryDirectory() as folder:
        yield Path(folder)


def files_in(folder):
    paths = (Path(at, name) for at, _, names in os.walk(folder) for name in names)
    return {str(path.relative_to(folder)): path.read_bytes() for path in paths}


def long_save(folder, name, meanwhile):
    """Pauses the save for a shell command, and returns its exit code and its messages."""
    command = [PROGRAM, *LONG.split(), "--save", name]
    streams = {"stdout": subprocess.DEVNULL, "stderr": subprocess.PIPE}
    with subprocess.Popen(command, cwd=folder, text=True, **streams) as run:
        while not (folder / f"{name}-6.mid").exists():
            assert run.poll() is None, run.stderr.read()
            time.sleep(0.001)
        run.send_signal(signal.SIGSTOP)
        try:
            subprocess.run(meanwhile, shell=True, cwd=folder, check=True)
        finally:
            run.send_signal(signal.SIGCONT)
        messages = run.communicate()[1]
    return run.returncode, messages


for change in "echo mine >new && mv new r-6.scl", "echo mine >r-6.scl":
    with empty_folder() as folder:
        code, messages = long_save(folder, "r", f"{change} && echo other >r-12617.scl")
        assert code == 1 and messages.endswith("can't save r-12617.scl: it already exists\n")
        assert files_in(folder) == {"r-6.scl": b"mine\n", "r-12617.scl": b"other\n"}

with empty_folder() as folder:
    setup = "mkdir a b && ln -s a cur && echo mine >b/r-6.scl && echo mine >b/r-12617.scl"
    subprocess.run(setup, shell=True, cwd=folder, check=True)
    assert long_save(folder, "cur/r", "ln -sfn b cur") == (0, "")
    assert len(os.listdir(folder / "a")) == 5031
    assert files_in(folder / "b") == {"r-6.scl": b"mine\n", "r-12617.scl": b"mine\n"}

with empty_folder() as folder:
    (folder / "song").mkdir()
    ending = long_save(folder, "song/r", "mv song piece && echo mine >piece/r-12617.scl")
    assert ending == (1, "scales: can't save song/r-12617.scl: it already exists\n")
    assert files_in(folder) == {"piece/r-12617.scl": b"mine\n"}

with empty_folder() as folder, open("/dev/full", "w") as full:
    command = [PROGRAM, *"3 5 --comma 81/80 --save p".split()]
    done = subprocess.run(command, cwd=folder, stdout=full, stderr=subprocess.PIPE, text=True)
    assert (done.returncode, files_in(folder)) == (1, {})
    assert done.stderr == "scales: can't print the scales, so nothing is saved: the disk is full\n"
