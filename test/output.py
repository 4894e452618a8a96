#!/usr/bin/env python3
"""Runs the built program at full size, and checks what it prints in Python's own arithmetic."""
import math
import random
import re
from decimal import Decimal, getcontext
from fractions import Fraction

from program import (
    KEYS, above_c, comma_in, exponents, output_of, piano_key_and_cents, powers, ratio, run,
    table_rows,
)

getcontext().prec = 250
EIGHT_PRIMES = "2 3 5 7 11 13 17 19"


def without_octaves(value):
    top, bottom = value.numerator, value.denominator
    return Fraction(top // (top & -top), bottom // (bottom & -bottom))


def tempered(value, division, primes):
    prime_steps = [round(division * math.log2(prime)) for prime in primes]
    return sum(e * steps for e, steps in zip(exponents(value, primes), prime_steps))


def check_commas(output, primes):
    octaves = {prime: Decimal(prime).ln() / Decimal(2).ln() for prime in primes}
    rows = table_rows(output, "Commas of")
    for _, cents, _, divisions, *fraction, factors in rows:
        exact = 1200 * sum(exponent * octaves[prime] for prime, exponent in powers(factors))
        assert 0 < exact < 100
        printed = Decimal(cents)
        assert abs(printed - exact) <= Decimal(5).scaleb(printed.as_tuple().exponent - 1), cents
        assert not fraction or ratio(fraction[0]) == ratio(factors)
        for division in map(int, divisions.strip("-").split()):
            assert sum(e * round(division * octaves[p]) for p, e in powers(factors)) == 0
    return len(rows)


def check_loop(section, comma, primes):
    division = int(section.split()[0])
    start, *rows = table_rows(section, "Loop of")
    assert start[:2] == ["start", "1/1"] and start[2:] == rows[-1][3:]

    root, step, played = Fraction(1), 0, set()
    held = {without_octaves(ratio(tone)) for tone in start[2].split(", ")}
    for move, by_steps, printed_root, chord, steps, _ in rows:
        root *= ratio(move)
        step += int(by_steps)
        assert root == ratio(printed_root)
        assert int(by_steps) == tempered(ratio(move), division, primes)
        interval = without_octaves(ratio(move))
        assert {interval.numerator, interval.denominator} <= {1, *primes}

        tones = [root * ratio(tone) for tone in chord.split(", ")]
        notes = [tempered(tone, division, primes) % division for tone in tones]
        assert notes == [int(note) for note in steps.split()]
        played.update(notes)
        assert held & set(map(without_octaves, tones)), "two chords share no pure note"
        held = set(map(without_octaves, tones))

    assert step == 0, "the loop doesn't land on its starting note"
    assert root == comma, "the pure loop doesn't miss by the comma"
    assert sorted(played) == [int(row[0]) for row in table_rows(section, "Scale of")]


def check_name(note, step, division, key):
    name, cents = piano_key_and_cents(note)
    exact = 100 * above_c(key) + Fraction(1200 * int(step), division)
    nearest = math.floor(exact / 100 + Fraction(1, 2))
    assert above_c(name) == nearest % 12, (note, step, division, key)
    assert abs(100 * nearest + cents - exact) <= Fraction(1, 2), (note, step, division, key)

    if key == "C":
        black = "C# Eb F# Ab Bb"
    else:
        black = "Db Eb Gb Ab Bb" if key == "F" or key.endswith("b") else "C# D# F# G# A#"
    assert name in f"C D E F G A B {black}".split(), (note, key)


def without_names(output):
    """Returns the words, with only the cents left of each note."""
    return [re.sub(r"^[A-G][#b]?(?=[+-]|$)", "", word) for word in output.split()]


def check_keys(arguments):
    """Checks that each key names every note rightly, and changes nothing else."""
    usual = output_of(arguments)
    assert output_of(f"{arguments} --key C") == usual
    for key in KEYS:
        output = output_of(f"{arguments} --key {key}")
        assert without_names(output) == without_names(usual)
        assert output.count("\n") == usual.count("\n")
        for section in output.split("\n== ")[1:]:
            division = int(section.split()[0])
            for step, _, note, _ in table_rows(section, "Scale of"):
                check_name(note, step, division, key)
            for *_, steps, notes in table_rows(section, "Loop of"):
                for step, note in zip(steps.split(), notes.split(), strict=True):
                    check_name(note, step, division, key)


def check(primes_text, options=""):
    """Checks one run, and returns how many commas it lists."""
    primes = [int(prime) for prime in primes_text.split()]
    output = output_of(f"{primes_text} {options}")
    comma = ratio(comma_in(output))
    sections = output.split("\n== ")[1:]
    assert sections
    for section in sections:
        check_loop(section, comma, primes)
    return check_commas(output, primes) if output.startswith("Commas of") else 0


def answer(arguments, last):
    done = run(arguments, last)
    assert done.returncode in (0, 1), (done.args, done.stderr)
    return done.returncode, done.stdout, done.stderr


def check_given_back(primes_text, sweep):
    """Checks that each way that the table writes a comma gets the answer that picking it does."""
    for row, _, _, _, *forms in table_rows(output_of(f"{primes_text} {sweep}"), "Commas of"):
        picked = answer(f"{primes_text} {sweep} --pick", row)
        assert forms and all(answer(f"{primes_text} --comma", form) == picked for form in forms)


def check_huge(terms):
    """Checks the refusal of a comma that has a huge exponent, in 12 equal."""
    text = " ".join(f"{p}^{e}".removesuffix("^1") for p, e in terms.items() if e)
    chords = max(sum(max(sign * e, 0) for p, e in terms.items() if p > 2) for sign in (1, -1))
    if sum(e * round(12 * math.log2(p)) for p, e in terms.items()):
        message = f"{text} doesn't vanish in 12 equal steps"
    else:
        message = f"the loop would have {chords} chords; raise --max-chords to see it"
    arguments = f"{' '.join(map(str, terms))} --steps 12 --comma"
    assert answer(arguments, text) == (1, "", f"scales: {message}\n"), text


assert check(EIGHT_PRIMES, "--from 0 --to 60") > 200
assert check(EIGHT_PRIMES, "--from 0 --to 450") > 1000  # The exponents come close to 64 bits.
check(EIGHT_PRIMES, "--max-steps 100000")
for row in range(1, 160, 7):
    check(EIGHT_PRIMES, f"--pick {row} --max-steps 1000")

for few in "2 3", "2 5", "2 3 5", "2 7 11 13", "2 3 5 65537":
    check(few)
check("2 3 5", "--comma 80/81 --scales 99")
check("2 3", f"--comma {3 ** 665}/{2 ** 1054} --steps 665")

check_given_back("3 5", "--from 0 --to 185")  # It's the last before the exponents outgrow 64 bits.
check_given_back(EIGHT_PRIMES, "--from 0 --to 60")

LARGEST = 2 ** 63 - 1
draw = random.Random(1)
for _ in range(200):
    sizes = [0, 1, 2 ** 32, 2 ** 62, LARGEST, draw.randrange(LARGEST)]
    odd = {p: draw.choice(sizes) * draw.choice((1, -1)) for p in (3, 5, 2 ** 63 - 25)}
    check_huge({2: draw.choice((2 ** 62, LARGEST, -LARGEST)), **odd})

    # This is (81/80)^a (36/35)^b, which vanishes.
    a, b = (draw.randint(-LARGEST // 7, LARGEST // 7) for _ in range(2))
    check_huge({2: 2 * b - 4 * a, 3: 4 * a + 2 * b, 5: -a - b, 7: -b})
check_huge({2: 2 ** 62, 3: 0})  # Its steps are a multiple of 2^64.
check_huge({2: 0, 137: LARGEST, 139: -LARGEST, 149: LARGEST, 151: -LARGEST})  # 2^64 - 2 chords

check_keys(f"{EIGHT_PRIMES} --max-steps 100000")
check_keys(f"{EIGHT_PRIMES} --pick 99 --max-steps 1000")
check_keys("3 5 --comma 80/81 --scales 99")
check_keys("3 11 --comma 243/242 --steps 24")  # Some notes are halfway between two piano keys.
check_keys(f"3 --comma {3 ** 665}/{2 ** 1054} --steps 665")  # It plays every step.
