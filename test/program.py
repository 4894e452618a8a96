"""Runs the built program and reads what it prints, for the scripts beside this file."""
import math
import os
import re
import subprocess
from fractions import Fraction

PROGRAM = os.path.abspath(os.environ["PROGRAM"])
KEYS = "C C# Db D D# Eb E F F# Gb G G# Ab A A# Bb B".split()


def run(arguments, *unsplit, folder=None):
    """Splits `arguments` at its spaces. A run that takes ten seconds fails the test."""
    command = [PROGRAM, *arguments.split(), *unsplit]
    return subprocess.run(command, cwd=folder, capture_output=True, text=True, timeout=10)


def output_of(arguments, folder=None):
    """Returns what's printed by a run that has to succeed."""
    done = run(arguments, folder=folder)
    assert done.returncode == 0, (arguments, done.stderr)
    return done.stdout


def table_rows(text, title):
    """Returns the cells of each row that's under a title and its column headings."""
    lines = text[text.index(title):].split("\n", 1)[1].lstrip("\n").split("\n\n")[0].splitlines()
    return [re.split(r"\s{2,}", line.strip()) for line in lines[1:]]


def comma_in(output):
    """Returns the comma that a run tunes, as it's printed."""
    return re.search(r"The comma (.*?) (=|is) ", output)[1]


def powers(text):
    """Reads "2^-4 3^4 5^-1" as pairs of a prime and its exponent."""
    terms = (term.partition("^") for term in text.split())
    return [(int(prime), int(exponent or 1)) for prime, _, exponent in terms]


def ratio(text):
    """Reads "81/80" or "2^-4 3^4 5^-1"."""
    if "/" in text:
        return Fraction(text)
    return math.prod(Fraction(prime) ** exponent for prime, exponent in powers(text))


def exponents(value, primes):
    """Returns the power of each prime in a Fraction."""
    found = [0] * len(primes)
    for rest, sign in (value.numerator, 1), (value.denominator, -1):
        for i, prime in enumerate(primes):
            while rest % prime == 0:
                rest //= prime
                found[i] += sign
    return found


def piano_key_and_cents(note):
    """Reads "F#-13" as ("F#", -13)."""
    name, cents = re.fullmatch(r"([A-G][#b]?)([+-][1-9]\d?)?", note).groups("0")
    return name, int(cents)


def above_c(name):
    """Counts the semitones from C up to a piano key."""
    return "C.D.EF.G.A.B".index(name[0]) + {"": 0, "#": 1, "b": -1}[name[1:]]
