# Notes

## Rules that must always hold
- The reduced basis spans the same lattice as the original, and passes an exact check of the LLL conditions. Leading bits may settle that check, so long as every error is bounded, and what they leave open is redone exactly.
- No number is wrong because arithmetic overflowed, and no exponent, however large, causes a crash. The program gets it right, or stops and says so. The one exception is that a loop which `--max-chords` allows may run out of memory.
- Dozens of weightings over eight primes take seconds at most.
- The weighting that the composer is told to stay below is one at which a sweep of those primes really stops. It's where their own sweep stopped, unless that was its very first weighting and a sweep from 0 stops lower.
- A comma gets the same answer and the same saved files however it's written, and any comma in the table can be given to `--comma` as printed.
- A comma that's chosen by `--pick` or `--comma` is never swapped for another. With neither, the program suggests a listed comma that a tried division erases. Each of these preferences only settles what the earlier ones leave tied:
  1. One whose loop has at most `--max-chords` chords, as "Loop of N chords" counts them. If none fits, the rest still choose a row, which is then refused.
  2. One whose loop has two chords or more.
  3. One of at most 25 cents. If there's none, the one with the fewest cents, compared exactly.
  4. One that uses the largest prime.
  5. The earliest row.
- A scale that's offered for a comma really erases that comma.
- Every loop lands exactly on its starting note in its own tuning. The saved scale and the tuned loop have exactly the printed notes, and that loop ends on the very pitches it began on.
- In pure intervals, every loop misses by exactly the comma, octaves aside. Every note of the saved pure loop moves by exactly the comma each time around, and each chord holds a note into the next.
- In any key, a note's name is its nearest piano key, or the higher of two that tie, and the cents from it are right to half a cent.
- The key never changes which comma, divisions, steps or ratios are printed.
- Nothing is saved unless the scales have been printed.
- A run either saves everything in the folder where it began saving, or is refused. A refused run names on standard error each file that it made and didn't remove, even one that the composer has changed, moved or deleted.
- Saving never changes or removes a file of the composer's. A saved file that they have replaced or written over is theirs, but a change to its permissions alone doesn't make it so.

## Other rules

### Requests
- The last of a repeated option wins. `--from` and `--to` each keep their default when only the other is given, so `--from 30` alone is refused.
- Primes may come in any order and repeat, and 2 is added if it's left out. Each has to fit in a signed 64-bit integer.
- `--comma` takes any ratio of the primes but 1/1, however wide. One below 1/1 gives a loop that drifts flat.
- A fraction's refusal names all that the primes can't make of the numerator, or else of the denominator, in lowest terms, so 50/49 has "the factor 49". Text such as 7/0 has no lowest terms, and is refused as not a fraction.
- In powers, a prime or an exponent may have leading zeros. Only spaces separate terms, so a tab is refused, and so is a prime that wasn't given, even to the power 0.

### The table of commas
- A sweep lists every row of a reduced basis that's under 100 cents. It also lists a sum or difference of two rows, if that's under 100 cents and smaller than every simpler comma found. The simplest comma is the one with the least numerator times denominator, and of two that tie, the smaller is listed first.
- `--from` can change the list a little. `--pick` counts rows of the list that the same primes, `--from` and `--to` give.
- Here and elsewhere, a ratio whose numerator times denominator is over 2^72 is written as powers of the primes.

### Scales and loops
- Each prime is tuned to its nearest step, and no other is tried. So `--comma 81/80 --steps 17` is refused, though 17 erases it with its second-nearest 5.
- A division that only repeats a smaller one, as 24 repeats 12 for 2, 3 and 5, isn't tried unless `--steps` names it. Divisions start at 5 steps, so one that's smaller is tried once, as its first multiple from there: 6 stands for 3. `--steps` overrides `--max-steps`.
- Divisions with every prime within 20 cents rank first. After that, the best is the one whose worst prime is off by the least part of a step. The best few are printed from small to large.
- A division's errors, and the limits in cents and of 2^72, are compared to about 16 digits. Of two divisions that tie that far, the smaller ranks first.
- A scale is the notes of the division that its loop plays.
- A loop has as few moves as it can, so a comma such as 32/31 gets only one chord. That counts as a loop, and isn't padded. In a coarse division, a chord's notes can fall on the same step.
- A chord is the harmonics 1, a and b for two odd primes, or its mirror image where that saves a note. With only one odd prime, b is its square.

### MIDI files
- In both files, step 0 is the `--key` note from middle C up to the B above it, so a key always moves the loops upward. A chord's notes are placed from step 0 up to just below its octave, and its root is doubled an octave lower. A pure note takes the octave in which the tuning turns it into that note of the tuned loop, and its drift is never folded back.
- Notes of exactly the same pitch sound as one, and a pitch that the next chord also has is held. Two pure notes are the same pitch only if they're the same ratio, so two that only round to the same key and bend both sound.
- A note is its nearest key, or the higher of two that tie, and a bend that's right to 0.02 cents. The file sets each channel's bend range to two semitones.
- A sounding note has a channel to itself, never channel 10, and its bend never moves. Every note ends. A new note takes the channel that has been silent longest, so that it doesn't bend a note that's still dying away.

### Saving
- Saving is refused if the scales can't be printed, or else for a pure note whose nearest key, once `--key` has moved it, is outside 0 to 127, or else for a file that exists, or else for one that can't be written. Each reason is tried on all of the scales before the next.
- A pipe that's closed before the scales are printed ends the run quietly with nothing saved, even if SIGPIPE is ignored.
- A pure loop that leaves the keys is told to lower `--times` even at `--times 1`.
- Files are taken scale by scale in the printed order, and for each it's .scl, .mid and -pure.mid. A folder or a link with one of those names counts as a file that exists, even a link that leads nowhere.
- A MIDI track that's past the format's 4 GB counts as a file that can't be written.
- A folder that's renamed during a save, or whose link is switched, is no reason to refuse. The "Saved" lines and a refusal still use NAME as it was given, but a file that wasn't removed is named by its folder's full path as it is then.
