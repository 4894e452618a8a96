#!/usr/bin/env python3
"""Saves loops with the built program, and checks each file against the tables that it prints."""
import math
import os
import re
import struct
import tempfile
from decimal import Decimal, getcontext

from program import (
    KEYS, above_c, comma_in, exponents, output_of, piano_key_and_cents, ratio, run, table_rows,
)

getcontext().prec = 60


def cents_above_c(note):
    name, cents = piano_key_and_cents(note)
    return 100 * above_c(name) + cents


def listen(path):
    """Returns each note's first second, last second, cents from middle C, and key."""
    with open(path, "rb") as file:
        data = file.read()
    *header, ticks_per_beat, track, size = struct.unpack(">4sIHHH4sI", data[:22])
    assert header == [b"MThd", 6, 0, 1] and track == b"MTrk" and size == len(data) - 22
    assert data[22:29] == b"\0\xff\x51\3" + (1_000_000).to_bytes(3, "big")
    assert data.endswith(b"\xff\x2f\0")

    notes, playing, bends, controls, ticks = [], {}, {}, {}, 0
    for wait, status, first, last in struct.iter_unpack("4B", data[29:]):
        assert max(wait, first, last) < 128
        ticks += wait
        second, kind, channel = ticks / ticks_per_beat, status >> 4, status & 15
        if status == 0xFF:
            continue
        assert channel != 9 and (channel in playing) == (kind == 0x8)
        if kind == 0xB:
            controls.setdefault(channel, []).append((first, last))
        elif kind == 0xE:
            bends[channel] = (128 * last + first - 8192) * 200 / 8192
        elif kind == 0x9:
            assert last and controls[channel][:4] == [(101, 0), (100, 0), (6, 2), (38, 0)]
            playing[channel] = second, first
        else:
            start, key = playing.pop(channel)
            assert key == first
            notes.append((start, second, 100 * (key - 60) + bends[channel], key))
    assert not playing
    return sorted(notes)


def check_midi(path, chords, cents_of):
    """Each chord is a set of exact pitches."""
    expected, since = [], {}
    for second, chord in enumerate([*chords, set()]):
        for pitch in since.keys() - chord:
            expected.append((since.pop(pitch), second, cents_of(pitch)))
        for pitch in chord:
            since.setdefault(pitch, second)

    heard = listen(path)
    assert len(heard) == len(expected), path
    for (*span, cents, key), (*due, exact) in zip(heard, sorted(expected)):
        assert span == due and abs(cents - exact) <= 0.02, (path, span)
        assert abs(100 * (key - 60) - exact) <= 50, (path, span)
    assert all(chord & following for chord, following in zip(chords, chords[1:])), path


def check_scale(folder, section, comma_text, primes, times):
    division = int(section.split()[0])
    stem = f"{folder}/x-{division}"
    rows = table_rows(section, "Scale of")
    scale, home = [int(row[0]) for row in rows], cents_above_c(rows[0][2])
    with open(f"{stem}.scl") as file:
        title, count, *notes, octave = file.read().splitlines()
    assert (title, count, octave) == (f"{comma_text} in {division} equal", str(len(scale)), "2/1")
    assert len(notes) == len(scale) - 1
    for note, step in zip(notes, scale[1:]):
        assert re.fullmatch(r"\d+\.\d{5}", note)
        assert abs(Decimal(note) - Decimal(1200 * step) / division) <= Decimal("0.000005")

    logs = [Decimal(prime).ln() / Decimal(2).ln() for prime in primes]
    prime_steps = [round(division * log) for log in logs]
    prime_cents = [float(1200 * log) for log in logs]

    def tuned_to(pure, step):
        octaves, rest = divmod(step - sum(e * s for e, s in zip(pure, prime_steps)), division)
        assert rest == 0
        return [pure[0] + octaves, *pure[1:]]

    tuned, pure = [], []
    for *_, root_text, chord, steps_text, names in table_rows(section, "Loop of")[:-1]:
        root = exponents(ratio(root_text), primes)
        steps = [int(step) for step in steps_text.split()]
        for step, name in zip(steps, names.split(), strict=True):
            gap = home + 1200 * step / division - cents_above_c(name)
            assert abs(math.remainder(gap, 1200)) <= 0.5, name
        tones = [exponents(ratio(tone), primes) for tone in chord.split(", ")]
        notes = [root, *([r + t for r, t in zip(root, tone)] for tone in tones)]
        steps.insert(0, steps[0] - division)
        tuned.append(set(steps))
        pure.append(list(map(tuned_to, notes, steps)))

    comma = exponents(ratio(comma_text), primes)

    def drifted(chord, count):
        return {tuple(e + count * c for e, c in zip(note, comma)) for note in chord}

    check_midi(f"{stem}.mid", tuned * times + tuned[:1], lambda step: home + 1200 * step / division)
    check_midi(
        f"{stem}-pure.mid",
        [drifted(chord, n) for n in range(times) for chord in pure] + [drifted(pure[0], times)],
        lambda note: home + math.fsum(e * cents for e, cents in zip(note, prime_cents)),
    )


def check(primes_text, options, times):
    primes = [int(prime) for prime in primes_text.split()]
    with tempfile.TemporaryDirectory() as folder:
        output = output_of(f"{primes_text} {options}", folder)
        assert not os.listdir(folder)
        saving = output_of(f"{primes_text} {options} --save {folder}/x --times {times}", folder)
        assert saving.startswith(output + "\nSaved ")

        sections = output.split("\n== ")[1:]
        assert len(os.listdir(folder)) == 3 * len(sections) > 0
        comma_text = comma_in(output)
        for section in sections:
            check_scale(folder, section, comma_text, primes, times)


def check_refused(name, message, prepare=lambda folder: None):
    with tempfile.TemporaryDirectory() as folder:
        prepare(folder)
        before = sorted(os.listdir(folder))
        done = run(f"3 5 --comma 81/80 --save {name}", folder=folder)
        assert (done.returncode, done.stdout) == (1, output_of("3 5 --comma 81/80", folder))
        assert message in done.stderr, done.stderr
        assert sorted(os.listdir(folder)) == before


check("2 3 5", "--comma 80/81 --scales 99", 100)
check("2 3 5", "--comma 25/24 --steps 7", 81)
check("2 3 5 127", "--comma 127/125 --steps 12", 3)  # Two notes of a chord share a step.
check("2 3 5 127", "--comma 128/127 --steps 12", 3)  # The loop is one chord.
check("2 8191", "--comma 8192/8191 --steps 5", 9)  # The scale is one note.
check("2 3", f"--comma {3 ** 665}/{2 ** 1054} --steps 665", 100)
for row in range(1, 160, 7):
    check("2 3 5 7 11 13 17 19", f"--pick {row} --max-steps 100000", 5)

for key in "C C# Db D D# Eb E F F# Gb G G# Ab A A# Bb B".split():
    check("2 3 5 7", f"--key {key}", 4)
check("2 3 11", "--comma 243/242 --steps 24 --key A#", 4)  # Some notes are halfway between keys.
check("2 3 5", "--comma 25/24 --steps 7 --key B", 65)
check("2 3", f"--comma {3 ** 665}/{2 ** 1054} --steps 665 --key B", 100)

check_refused("x", "x-31.mid: it already exists", lambda at: os.symlink("none", f"{at}/x-31.mid"))
check_refused("x", "x-31.scl: it already exists", lambda at: os.mkdir(f"{at}/x-31.scl"))

# The first two names fit in 255 bytes, and the third doesn't.
check_refused("x" * 246, "x" * 246 + "-19-pure.mid: ")

# However NAME is written, its files go where the system takes that path to lead.
NAMES = "a/x a/ a//x a/./x ./x . .. a/. a/.. a/../x link/x link/ link/../x a\\x \udcff/\udcfe"
for name in NAMES.split():
    for start in "", "{}/", "{}/link/../../":
        with tempfile.TemporaryDirectory() as folder:
            os.makedirs(f"{folder}/a/b")
            os.mkdir(f"{folder}/\udcff")  # This isn't UTF-8.
            os.symlink("a/b", f"{folder}/link")
            given = start.format(folder) + name
            output_of(f"3 5 --comma 81/80 --steps 12 --save {given}", folder)
            for ending in ".scl", ".mid", "-pure.mid":
                assert os.path.isfile(os.path.join(folder, f"{given}-12{ending}")), given
