#!/usr/bin/env python3
"""Upsets the built program's saves on a real disk, and checks what each one leaves."""
import os
import resource
import signal
import subprocess
import tempfile
import time
from contextlib import contextmanager
from pathlib import Path

from program import PROGRAM

# It saves 5,031 files, from NAME-6.scl to NAME-12617-pure.mid.
LONG = "3 5 7 11 13 17 19 --pick 100 --max-steps 100000 --scales 9999 --times 100"


@contextmanager
def empty_folder():
    with tempfile.TemporaryDirectory() as folder:
        yield Path(folder)


def files_in(folder):
    paths = (Path(at, name) for at, _, names in os.walk(folder) for name in names)
    return {str(path.relative_to(folder)): path.read_bytes() for path in paths}


def long_save(folder, name, meanwhile):
    """Pauses the save for a shell command, and returns its exit code and its messages."""
    command = [PROGRAM, *LONG.split(), "--save", name]
    streams = {"stdout": subprocess.DEVNULL, "stderr": subprocess.PIPE}
    with subprocess.Popen(command, cwd=folder, text=True, **streams) as run:
        while not (folder / f"{name}-6.mid").exists():
            assert run.poll() is None, run.stderr.read()
            time.sleep(0.001)
        run.send_signal(signal.SIGSTOP)
        try:
            subprocess.run(meanwhile, shell=True, cwd=folder, check=True)
        finally:
            run.send_signal(signal.SIGCONT)
        messages = run.communicate()[1]
    return run.returncode, messages


for change in "echo mine >new && mv new r-6.scl", "echo mine >r-6.scl":
    with empty_folder() as folder:
        code, messages = long_save(folder, "r", f"{change} && echo other >r-12617.scl")
        assert code == 1 and messages.endswith("can't save r-12617.scl: it already exists\n")
        assert files_in(folder) == {"r-6.scl": b"mine\n", "r-12617.scl": b"other\n"}

with empty_folder() as folder:
    setup = "mkdir a b && ln -s a cur && echo mine >b/r-6.scl && echo mine >b/r-12617.scl"
    subprocess.run(setup, shell=True, cwd=folder, check=True)
    assert long_save(folder, "cur/r", "ln -sfn b cur") == (0, "")
    assert len(os.listdir(folder / "a")) == 5031
    assert files_in(folder / "b") == {"r-6.scl": b"mine\n", "r-12617.scl": b"mine\n"}

with empty_folder() as folder:
    (folder / "song").mkdir()
    refusal = long_save(folder, "song/r", "mv song piece && echo mine >piece/r-12617.scl")
    assert refusal == (1, "scales: can't save song/r-12617.scl: it already exists\n")
    assert files_in(folder) == {"piece/r-12617.scl": b"mine\n"}


def ending(arguments, **output):
    """Returns a run's exit code, how many files it leaves, and its messages."""
    with empty_folder() as folder:
        command = [PROGRAM, *arguments.split()]
        done = subprocess.run(command, cwd=folder, stderr=subprocess.PIPE, text=True, **output)
        return done.returncode, len(os.listdir(folder)), done.stderr


def with_room_for(size, arguments):
    """Loses all of the output after this many bytes, and still has room for the saved files."""
    limit = 1 << 20
    with tempfile.TemporaryFile() as output:
        output.seek(limit - size)
        return ending(
            arguments,
            stdout=output,
            preexec_fn=lambda: resource.setrlimit(resource.RLIMIT_FSIZE, (limit, limit)),
        )


UNPRINTED = "scales: can't print the scales, so nothing is saved: "
LOST = "The program couldn't write its standard output.\n"

# The last of these is printed in several pieces.
for plain, count in ("3 5 --comma 81/80", 6), ("3 5 7", 6), ("3 5 7 --scales 25", 75):
    saving = f"{plain} --save p"
    with open("/dev/full", "w") as full:
        assert ending(saving, stdout=full) == (1, 0, UNPRINTED + "the disk is full\n")
        assert ending(plain, stdout=full) == (101, 0, LOST)

    size = len(subprocess.check_output([PROGRAM, *plain.split()]))
    unprinted = [with_room_for(room, saving) for room in (*range(0, size, 500), size - 1)]
    unprinted.append(ending(saving, preexec_fn=lambda: os.close(1)))
    for code, files, messages in unprinted:
        assert (code, files) == (1, 0) and messages.startswith(UNPRINTED), (code, files, messages)
    for room in size, size + 50:
        assert with_room_for(room, saving) == (101, count, LOST)

    # A closed pipe ends a run quietly, even one that's started with SIGPIPE ignored.
    reader, writer = os.pipe()
    os.close(reader)
    assert ending(saving, stdout=writer) == (-signal.SIGPIPE, 0, "")
    assert ending(saving, stdout=writer, restore_signals=False) == (141, 0, "")
