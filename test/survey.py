#!/usr/bin/env python3
"""Times 330 sets of eight primes and one deep sweep, and checks that their output is unchanged."""
import hashlib
import itertools
import os
import subprocess
import time

ODD_PRIMES = [3, 5, 7, 11, 13, 17, 19, 23, 29, 31, 37]
SURVEY = [
    f"2 {' '.join(map(str, odd))} --from 0 --to 60 --max-steps 1200"
    for odd in itertools.combinations(ODD_PRIMES, 7)
]
DEEP = ["2 3 5 7 11 13 17 19 --from 0 --to 450 --max-steps 100000"]


def check(name, runs, expected):
    start = time.monotonic()
    outputs = [subprocess.check_output([os.environ["PROGRAM"], *run.split()]) for run in runs]
    print(f"{name}: {time.monotonic() - start:.3f} s")
    digest = hashlib.sha256(b"".join(outputs)).hexdigest()
    assert digest == expected, f"the {name}'s output has changed, to {digest}"


# These are the digests of what the program printed before it was tuned.
check("survey", SURVEY, "e562c48fe26204efdc6a25158789f667083bf1d5daaca865145731462d19802f")
check("deep run", DEEP, "1a5c77b95f6911878045536b459c7e11a26f3be3a1d70828ab47475077047b6e")
