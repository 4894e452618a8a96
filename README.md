# Musical Scale Inventor

This command is for a composer who is looking for unfamiliar harmony. You give it a few primes, such
as 2 for the octave, 3 for the fifth and 5 for the major third. It finds their *commas*, which are
the tiny gaps between nearly equal ratios. It then finds equal divisions of the octave in which a
comma vanishes, and gives you a scale in each, with a chord loop that only comes home because the
comma is gone.

## From three primes to a loop that you can hear
Build the program from this folder, and put it on your path as `scales`.

    stet build && cp tmp/main tmp/scales && PATH="$PWD/tmp:$PATH"

Then ask for a short search among 2, 3 and 5, and for one scale, to be saved under the name "pump".

    $ scales 2 3 5 --to 9 --scales 1 --save pump
    Commas of 2 3 5, simplest first

    #   cents  weighting  vanishes in  ratio        factors
    1  70.672          4  7 10 13      25/24        2^-3 3^-1 5^2
    2  21.506          4  12 19 31     81/80        2^-4 3^4 5^-1
    3  41.059          5  12 15 21     128/125      2^7 5^-3
    4  49.166          6  15 22 29     250/243      2 3^-5 5^3
    5  19.553          7  12 22 34     2048/2025    2^11 3^-4 5^-2
    6   8.107          8  53 87 140    15625/15552  2^-6 3^-5 5^6
    7   1.954          9  53 118 171   32805/32768  2^-15 3^8 5

    Tuning row 2. To choose another, add --pick N.

It has found seven commas, and suggests 81/80. That's 21.506 cents, where a piano's semitone is 100.
It goes on to tune that comma away, by dividing the octave into 19 equal steps.

    The comma 81/80 = 2^-4 3^4 5^-1 is 21.506 cents.
    Of the equal divisions tried, it vanishes in 5 7 12 19 26 31 43 45 50 55 67 69 74 81 88 98 105 117

    == 19 equal steps of 63.158 cents ==

    prime  steps  cents off
        3     30      -7.22
        5     44      -7.37

    Scale of 7 notes
    step    cents  note  to next
       0     0.00  C           3
       3   189.47  D-11        3
       6   378.95  E-21        2
       8   505.26  F+5         3
      11   694.74  G-5         3
      14   884.21  A-16        3
      17  1073.68  B-26        2

    Loop of 4 chords
    move   by steps  pure root  chord          steps    notes
    start            1/1        1/1, 5/4, 3/2  0 6 11   C E-21 G-5
    3/2         +11  3/2        1/1, 5/4, 3/2  11 17 3  G-5 B-26 D-11
    3/4          -8  9/8        1/1, 6/5, 3/2  3 8 14   D-11 F+5 A-16
    6/5          +5  27/20      1/1, 5/4, 3/2  8 14 0   F+5 A-16 C
    3/4          -8  81/80      1/1, 5/4, 3/2  0 6 11   C E-21 G-5

    The loop lands on its starting note. In pure intervals it misses by 81/80, 21.506 cents sharp.

    Saved pump-19.scl, pump-19.mid and pump-19-pure.mid.
    The pure loop ends 86.025 cents sharp.

A note's name is the nearest piano key and the cents from it, so E-21 is 21 cents below E. The loop
is C major, G major, D minor, F major and back to C. Each chord is written as intervals above its
root, and shares a pure note with the next. The moves multiply to the comma, so singers in pure
intervals would drift by that much each time around. In this scale, the moves' steps add up to zero,
and the loop comes home.

To hear the difference, open the two .mid files in any General MIDI player, such as `timidity`.
pump-19.mid goes around four times and ends where it began. pump-19-pure.mid plays the same chords
in pure intervals, and ends almost a semitone sharp.

## Exploring further
Other primes bring other commas, and these options choose among them.

    scales 2 3 5 7                                # list commas, and tune a suggested one
    scales 2 3 5 7 --pick 12                      # tune row 12 of that list
    scales 2 3 5 7 --comma 225/224 --steps 22     # tune your own comma, in 22 equal
    scales 2 3 5 --comma '2^38 3^-2 5^-15'        # or give it as powers, as the table prints it
    scales 2 3 5 7 11 13 17 19 --from 0 --to 60   # sweep more weightings
    scales 2 3 5 7 --key Eb                       # start each scale and loop on Eb
    scales --help                                 # list every option

The search uses all-integer LLL reduction, which finds ratios that are both simple and close to 1/1.
It sweeps through the *weightings* between `--from` and `--to`. At weighting k, closeness counts 2^k
times as much as simplicity, so a higher one finds smaller and more complex commas. It may still
miss the very best comma. Each row of the table has the first weighting that found the comma, and
the best three divisions that erase it.

The suggested comma is one that a tried division erases. It prefers a loop that fits `--max-chords`,
then a loop of two chords or more, then a comma of at most 25 cents or else the narrowest, then one
that uses the largest prime, and then the earliest row.

## Naming a comma
`--comma` takes a fraction, which is judged by its lowest terms, or powers of the primes. These are
all the same comma, and get the same answer:

    --comma 81/80    --comma 567/560    --comma '2^-4 3^4 5^-1'

Powers are terms `P^E` in any order, with spaces between, so put them in quotes. P is 2 or one of
your primes, each at most once, and a bare P means `P^1`. E is decimal digits, with or without a
minus sign, from 0 up to 9223372036854775807 in size. So you can copy any row's ratio or factors
from the table.

## Choosing a key
Step 0 is C, unless `--key NOTE` makes it another note. NOTE is one of these, written exactly so:

    C C# Db D D# Eb E F F# Gb G G# Ab A A# Bb B

Each name moves up by as many piano keys as NOTE is above C, and keeps its cents. So in 31 equal,
`C E-13 G-3` becomes `D F#-13 A-3` with `--key D`. Steps, cents and pure roots are still measured
from step 0. A white key is always its plain letter, and the black keys are spelled to suit NOTE.

| NOTE | Black keys |
|-|-|
| C | C# Eb F# Ab Bb |
| F, or any that's written with a flat | Db Eb Gb Ab Bb |
| any other | C# D# F# G# A# |

## Saving scales and loops
With `--save NAME`, each printed scale gets three files. NAME may begin with a folder that exists.
These are the first example's files:
- **pump-19.mid** plays the loop in that scale, from middle C, a second for each chord. It goes
  around 4 times, or `--times N` up to 100, and ends on its first chord.
- **pump-19-pure.mid** plays the same chords in pure intervals, and drifts by the comma each time
  around.
- **pump-19.scl** is the scale, for a synthesizer that loads Scala tunings.

With `--key`, both loops move up as the names do, so `--key D` plays from the D above middle C. The
.scl file is the same in every key, since it only has intervals. Set your synthesizer to start it on
that note.

Each note of a .mid file is tuned by a pitch bend on a channel of its own. So in a sequencer, keep
the channels apart, use an instrument that bends each one separately, and leave it in its usual
tuning, without the .scl file.

### When a save goes wrong
Nothing is saved, and it exits with 1, if the scales can't be printed, if the pure loop would drift
off MIDI's keys, if one of the files already exists, or if one can't be written. A run that's killed
while it saves, as by Ctrl-C, leaves the files that it has made, and the last may be cut short.

All of a run's files go into the folder where it began saving, even if you rename that folder or
point a link elsewhere meanwhile.

A run that's refused partway removes the files that it has made, and names any that it doesn't. One
that you've replaced or written over meanwhile is yours, and stays. It tells by each file's
identity, size, modification time and bytes, so there are two kinds of change that it can't notice:
- One that leaves all four as they were, such as writing the same bytes and putting the time back.
- One in the instant between its creating a file and filling it, or after its last look at a file
  that it removes. That includes a later write by a program that still has the file open.

## Limits and exit codes
A sweep stops when its exponents outgrow 64 bits, and names the weighting to stay below. That's
about 60 for each prime, counting 2. From 0, it's 126 for `2 3`, 186 for `2 3 5`, 249 for `2 3 5 7`
and 490 for the eight primes up to 19. A prime that's a hair from a power of 2 can bring it much
lower. Each weighting starts from the last one's basis, so `--from` can move the limit by a few
weightings, either way.

Large exponents make a long loop, which is refused unless you raise `--max-chords`. Each chord takes
about a kilobyte, so raising that into the millions can exhaust your memory. A loop of 2^48 chords
or more is always refused.

The program exits with 2 for a request that makes no sense, and with 1 for one that has no answer or
can't be saved. Exit 101 means that it did the work but some of its output was lost, as on a full
disk. With `--save`, that's only the lines after saving, and the files stay. An internal error also
exits with 101, with its own message. A closed pipe, as after `| head`, ends it quietly with 141.

## What's proved, and what's only tested
The proofs hold for every input, and are about what the program works out. No proof says that a run
finishes, or that it never stops with an error.

### Proved
- The basis that the sweep keeps at each weighting spans the original lattice.
- No basis is kept without a check of the LLL conditions, and neither of the two checks can pass a
  basis that isn't reduced, as src/basis.stet defines that.
- Each prime is tuned to its truly nearest step.
- The divisions offered for a comma are exactly the tried ones that erase it, and no scale is
  printed for a comma that its tuning doesn't erase.
- Each division in the table's "vanishes in" column erases its comma, and the suggested comma has
  one.
- Of the commas with a division in that column, the suggested one has a loop that fits
  `--max-chords` if any does. It has two chords or more if any loop that fits does.
- In pure intervals, a loop's roots go from 1/1 to exactly the comma. Octaves aside, each move is by
  one prime over another, the moves add up to the comma, and each chord shares a note with the next.
- In its own tuning, a loop's last root is on the very step of its first, and its last chord has the
  first one's notes.
- In any key, the piano key that's found for a note is the nearest, or the higher of two that tie,
  and the cents from it are right to half a cent. Each of the twelve piano keys is spelled as
  "Choosing a key" says.
- The chords that are worked out for the tuned MIDI loop are on the loop's own steps, with the root
  doubled an octave lower, and the last is on the very pitches of the first. In the pure loop, each
  of those notes moves by exactly the comma each time around, and each chord has a note of the next,
  in the same octave.
- In any key, a tuned note's MIDI key is the nearest, and its bend is right to 0.013 cents.
- Saving only starts once all that was printed before it has been written out.
- Saving opens its folder once, and reaches every file through that. It writes only to files that it
  has just created, under names that were free. If one can't be saved, each that it has made is
  removed or reported. It removes no other names, and only a file that it has just judged unchanged.
- A logarithm that the program works out, rather than looks up, is never too high, and is low by
  under 2 in its last binary place.

### Checked as it runs
- Every basis that the sweep keeps is checked to meet the exact LLL conditions for delta = 99/100,
  and the program stops if it doesn't. For up to eight primes, the leading bits of its dot products
  usually settle that. If they don't, the check is done in integers of any size.
- Ordinary integer arithmetic is guarded, so it doesn't overflow silently. If an exponent outgrows
  64 bits, the sweep stops and says so.

### Only tested
- **Input and output.** Tests cover passing your options in, telling primes, reading a fraction or
  powers, and turning the answers into printed text and saved bytes.
- **The stored logarithms.** The long logarithms of the primes up to 61 come from a table. The
  lattice, the cents, the order of the commas and the ranking of divisions use that table, but a
  prime's step doesn't.
- **The reducers.** Tests check that their bases pass the check, and that the quick reducer's
  fixed-width integers have enough digits. It works modulo a power of two that's past a bound on
  each result, and hands over to integers of any size if there's no room. Tests compare its numbers
  with exact ones after every step. The proofs don't rest on them, so a slip there could stop or
  hang a run, but couldn't get a wrong basis kept. Both checks also compare the basis's volume with
  the lattice's, and no proof rests on that either.
- **The list of commas.** Tests cover the sizes in cents, which commas are listed from the bases,
  and in what order. They also check that the weighting to stay below is one at which your sweep, or
  the one from 0, really stops.
- **The divisions.** Tests cover which are tried and which of them are best, that the "vanishes in"
  column leaves out no better one, and that a "-" there is right.
- **The suggestion.** Tests cover its preferences for cents, the largest prime and the earliest row.
- **Scales and loops.** Tests cover the scales, which chords a loop has, and that one can always be
  built.
- **Keys and names.** Tests cover reading `--key`, and making a note's name from its piano key and
  cents. They check that the same key reaches the printed names and the saved loops, and that it
  changes nothing else that's printed.
- **The saved files.** Tests check that a save which succeeds leaves all three files for each scale,
  and that each .mid file plays its chords in order, `--times` around. They cover the Scala scale,
  the bend range, a pure note's key and bend, and which notes are held, struck and ended, on which
  channels.
- **A refused save.** Tests cover the order of the reasons for refusing, how it judges that a file
  is unchanged, and printing the report of those that it didn't remove.

## Working on the program
Start at `run` in src/main.stet, which takes a run's steps in order. The claims stand beside the
code, and their lemmas are in src/proofs/. NOTES.md has the rules that a change has to keep. These
two commands check everything:

    stet prove --thorough
    stet test --thorough --scripts

The tests compare each fast part with a plain version, and the LLL conditions with a textbook's
fractions. Those models are src/plain_*.tests. src/main.tests runs the whole command, and its
expected outputs are in test/expected/. test/output.py rechecks the printed tables and loops in
Python's arithmetic, and test/saved.py checks every note of the saved files against those tables.
test/upset.py changes files and folders during a save, and loses its output.

### Speed
test/survey.py runs 330 sets of eight primes, each with 61 weightings and 1,200 divisions, and then
one set with 451 weightings and 100,000 divisions. A run of the first kind took about 1 ms and
0.7 MB, and the last about 20 ms and 1.2 MB. With more than eight primes, LLL runs in integers of
any size, and 13 primes with 57 weightings took 40 ms.

Saving a loop of 933 chords, 100 times around, took 0.1 s and made 7 MB of files. Saving 9,999
scales of a short loop took 32 s.

src/main.counts has the branch counts that guide the build. After a large change, take them again:

    stet build --profile -- env PROGRAM=tmp/main test/survey.py
