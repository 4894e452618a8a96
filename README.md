# Musical Scale Inventor

Give it some primes. It finds their *commas*, the tiny gaps between nearly equal ratios, by
all-integer LLL reduction. It then finds equal divisions of the octave in which a comma vanishes, and
prints a scale in each, with a chord loop that only comes home because the comma is gone.

    stet build && cp tmp/main tmp/scales && PATH="$PWD/tmp:$PATH"

    scales 2 3 5 7                                # list commas, and tune a suggested one
    scales 2 3 5 7 --pick 12                      # tune row 12 of that list
    scales 2 3 5 7 --comma 225/224 --steps 22     # tune your own comma, in 22 equal
    scales 2 3 5 --comma '2^38 3^-2 5^-15'        # or give it as powers, as the table prints it
    scales 2 3 5 7 11 13 17 19 --from 0 --to 60   # sweep more weightings
    scales 2 3 5 7 --key Eb                       # start each scale and loop on Eb
    scales 2 3 5 7 --save pump                    # also save each scale and loop, to hear them
    scales --help

It exits with 2 for a request that makes no sense, and with 1 for one that has no answer or can't be
saved. Exit 101 means that it did the work but some of its output was lost, as on a full disk. With
`--save`, that's only the lines after saving, and the files stay. An internal error also exits with
101, with its own message. A closed pipe, as after `| head`, ends it quietly with 141.

A sweep stops when its exponents outgrow 64 bits, and names the weighting to stay below. That's
about 60 for each prime, counting 2. From 0, it's 126 for `2 3`, 186 for `2 3 5`, 249 for `2 3 5 7`
and 490 for the eight primes up to 19. A prime that's a hair from a power of 2 can bring it much
lower. Each weighting starts from the last one's basis, so `--from` can move the limit by a few
weightings, either way.

## Reading the output
Here's part of the first command's list. At weighting k, closeness counts 2^k times as much as
simplicity. Each row has the first weighting that found the comma, and the best three divisions that
erase it.

     #    cents  weighting  vanishes in  ratio                    factors
     8   21.506          5  31 43 74     81/80                    2^-4 3^4 5^-1
     9   13.795          6  31 46 77     126/125                  2 3^2 5^-3 7
    10    7.712          4  31 72 84     225/224                  2^-5 3^2 5^2 7^-1
    11   14.191          5  41 46 68     245/243                  3^-5 5 7^2
    12    0.721          7  99 140 171   2401/2400                2^-5 3^-1 5^-2 7^4

The suggested comma is one that a tried division erases. It prefers a loop that fits `--max-chords`,
then a loop of two chords or more, then a comma of at most 25 cents or else the narrowest, then one
that uses the largest prime, and then the earliest row.

The third command prints this.

    The comma 225/224 = 2^-5 3^2 5^2 7^-1 is 7.712 cents.
    Of the equal divisions tried, it vanishes in 22

    == 22 equal steps of 54.545 cents ==

    prime  steps  cents off
        3     35      +7.14
        5     51      -4.50
        7     62     +12.99

    Scale of 7 notes
    step    cents  note   to next
       0     0.00  C            4
       4   218.18  D+18         3
       7   381.82  E-18         4
      11   600.00  F#           2
      13   709.09  G+9          2
      15   818.18  Ab+18        5
      20  1090.91  B-9          2

    Loop of 4 chords
    move   by steps  pure root  chord          steps    notes
    start            1/1        1/1, 5/4, 3/2  0 7 13   C E-18 G+9
    3/2         +13  3/2        1/1, 5/4, 3/2  13 20 4  G+9 B-9 D+18
    5/4          +7  15/8       1/1, 6/5, 3/2  20 4 11  B-9 D+18 F#
    6/7          -5  45/28      1/1, 5/4, 7/4  15 0 11  Ab+18 C F#
    5/8         -15  225/224    1/1, 5/4, 3/2  0 7 13   C E-18 G+9

    The loop lands on its starting note. In pure intervals it misses by 225/224, 7.712 cents sharp.

The moves multiply to the comma, while their steps add up to zero. A chord is written as intervals
above its root, and shares a pure note with the next, so singers in pure intervals would drift by
the comma each time around. A note's name is the nearest piano key and the cents from it, starting
from C unless you choose another key.

## Naming a comma
`--comma` takes a fraction, which is judged by its lowest terms, or powers of the primes. These are
all the same comma, and get the same answer:

    --comma 81/80    --comma 567/560    --comma '2^-4 3^4 5^-1'

Powers are terms `P^E` in any order, with spaces between, so put them in quotes. P is 2 or one of
your primes, each at most once, and a bare P means `P^1`. E is decimal digits, with or without a
minus sign, from 0 up to 9223372036854775807 in size. So you can copy any row's ratio or factors
from the table.

Large exponents make a long loop, which is refused unless you raise `--max-chords`. Each chord takes
about a kilobyte, so raising that into the millions can exhaust your memory. A loop of 2^48 chords
or more is always refused.

## Choosing a key
`--key NOTE` makes NOTE step 0. It's one of these, written exactly so:

    C C# Db D D# Eb E F F# Gb G G# Ab A A# Bb B

Each name moves up by as many piano keys as NOTE is above C, and keeps its cents. So in 31 equal,
`C E-13 G-3` becomes `D F#-13 A-3` with `--key D`. Steps, cents and pure roots are still measured
from step 0. A white key is always its plain letter, and the black keys are spelled to suit NOTE.

| NOTE | Black keys |
|-|-|
| C | C# Eb F# Ab Bb |
| F, or any that's written with a flat | Db Eb Gb Ab Bb |
| any other | C# D# F# G# A# |

## Hearing a loop
Add `--save NAME`, where NAME may begin with a folder that exists.

    $ scales 3 5 --comma 81/80 --steps 12 --save pump
    ...
    Saved pump-12.scl, pump-12.mid and pump-12-pure.mid.
    The pure loop ends 86.025 cents sharp.

Each printed scale gets three files.
- **pump-12.mid** plays the loop in that scale, from middle C, a second for each chord. It goes
  around 4 times, or `--times N` up to 100, and ends on its first chord.
- **pump-12-pure.mid** plays the same chords in pure intervals, and drifts by the comma each time
  around. Listen to how far its last chord is from its first.
- **pump-12.scl** is the scale, for a synthesizer that loads Scala tunings.

With `--key`, both loops move up as the names do, so `--key D` plays from the D above middle C. The
.scl file is the same in every key, since it only has intervals. Set your synthesizer to start it on
that note.

Open a .mid file in any General MIDI player, such as `timidity pump-12.mid`. Each note is tuned by
a pitch bend on a channel of its own. So in a sequencer, keep the channels apart, use an instrument
that bends each one separately, and leave it in its usual tuning, without the .scl file.

Nothing is saved, and it exits with 1, if the scales can't be printed, if the pure loop would drift
off MIDI's keys, if one of the files already exists, or if one can't be written. A run that's killed
while it saves, as by Ctrl-C, leaves the files that it has made, and the last may be cut short.

All of a run's files go into the folder where it began saving, even if you rename that folder or
point a link elsewhere meanwhile.

A run that's refused partway removes the files that it has made, and names any that it doesn't. One
that you've replaced or written over meanwhile is yours, and stays. It tells by each file's
identity, size, modification time and bytes, so there are two kinds of change that it can't notice:
- One that leaves all four as they were, such as writing the same bytes and putting the time back.
- One in the instant between its creating a file and filling it, or after its last look at a file
  that it removes. That includes a later write by a program that still has the file open.

## What's sure
**Proved.** The proofs are about what the program works out. Passing your options in, and turning
the answers into printed text and saved bytes, are only tested. No proof says that a run finishes,
or that it never stops with an error.
- The basis that the sweep keeps at each weighting spans the original lattice.
- Each prime is tuned to its truly nearest step.
- The divisions offered for a comma are exactly the tried ones that erase it, and no scale is
  printed for a comma that its tuning doesn't erase.
- Each division in the table's "vanishes in" column erases its comma, and the suggested comma has
  one. That the column leaves out no better division, and that a "-" is right, are only tested.
- Of the commas with a division in that column, the suggested one has a loop that fits
  `--max-chords` if any does. It has two chords or more if any loop that fits does.
- In pure intervals, a loop's roots go from 1/1 to exactly the comma. Octaves aside, each move is by
  one prime over another, the moves add up to the comma, and each chord shares a note with the next.
- In its own tuning, a loop's last root is on the very step of its first, and its last chord has the
  first one's notes.
- In any key, the piano key that's found for a note is the nearest, or the higher of two that tie,
  and the cents from it are right to half a cent. Each of the twelve piano keys is spelled as
  "Choosing a key" says. Making the note's name from those parts is only tested.
- The chords that are worked out for the tuned MIDI loop are on the loop's own steps, with the root
  doubled an octave lower, and the last is on the very pitches of the first. In the pure loop, each
  of those notes moves by exactly the comma each time around, and each chord has a note of the next,
  in the same octave. That each file plays its chords in order, `--times` around, is only tested.
- In any key, a tuned note's MIDI key is the nearest, and its bend is right to 0.013 cents.
- Saving only starts once all that was printed before it has been written out.
- Saving opens its folder once, and reaches every file through that. It writes only to files that it
  has just created, under names that were free. If one can't be saved, each that it has made is
  removed or reported. It removes no other names, and only a file that it has just found unchanged.
  How it tells that, and printing the report, are only tested.
- A logarithm that's worked out is never too high, and is low by under 2 in its last binary place.
  But the long logarithms of the primes up to 61 come from a stored table, which is only tested. The
  lattice, the cents, the order of the commas and the ranking use that table. A prime's step doesn't.

**Checked as it runs:**
- Every basis that the sweep keeps is checked to meet the exact LLL conditions for delta = 99/100,
  and the program stops if it doesn't. For up to eight primes, the leading bits of its dot products
  usually settle that. If they don't, the check is done in integers of any size. It's proved that no
  basis is kept without a check, and that neither check can pass a basis that isn't reduced, as
  src/basis.stet defines that. That the reducers always pass is only tested, and LLL may still miss
  the very best comma.
- Both checks also compare the basis's volume with the lattice's. That part of them is only tested,
  and no proof rests on it.
- Ordinary integer arithmetic is guarded, so it doesn't overflow silently. If an exponent outgrows
  64 bits, the sweep stops and says so.

**Only tested:**
- That the quick reducer's fixed-width integers always have enough digits. It works modulo a power
  of two that's past a bound on each result, and hands over to integers of any size if there's no
  room. Tests compare its numbers with exact ones after every step. The proofs above don't rest on
  them, so a slip there could stop or hang a run, but couldn't get a wrong basis kept.
- Which divisions are tried, and which of them are best.
- The suggestion's other preferences: cents, the largest prime and the earliest row.
- That the weighting to stay below is one at which your sweep, or the one from 0, really stops.
- Telling primes, reading a fraction or powers, sizes in cents, and which commas are listed from the
  bases, in what order.
- That a loop can always be built, which chords it has, the scales, and all printing.
- Reading `--key`, that the same key reaches the printed names and the saved loops, and that it
  changes nothing else that's printed.
- That a save which succeeds leaves all three files for each scale, and what's in them: the Scala
  scale, the bend range, a pure note's key and bend, and which notes are held, struck and ended, on
  which channels. Also the order of the reasons for refusing to save.

The tests compare each fast part with a plain version, and the LLL conditions with a textbook's
fractions. test/output.py rechecks the printed tables and loops in Python's arithmetic, and
test/saved.py checks every note of the saved files against those tables. test/upset.py changes files
and folders during a save, and loses its output. The claims stand beside the code, and their lemmas
are in src/proofs/.

## Speed
test/survey.py runs 330 sets of eight primes, each with 61 weightings and 1,200 divisions, and then
one set with 451 weightings and 100,000 divisions. A run of the first kind took about 1 ms and
0.7 MB, and the last about 20 ms and 1.2 MB. With more than eight primes, LLL runs in integers of
any size, and 13 primes with 57 weightings took 40 ms.

Saving a loop of 933 chords, 100 times around, took 0.1 s and made 7 MB of files. Saving 9,999
scales of a short loop took 32 s.

src/main.counts has the branch counts that guide the build. After a large change, take them again:

    stet build --profile -- env PROGRAM=tmp/main test/survey.py
