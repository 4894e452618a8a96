# Notes

## Open questions
- Should a loop that `--max-chords` allows be refused if it won't fit in this machine's memory? Powers make such a loop easy to ask for. No exponent may cause a crash, but the advice to raise `--max-chords` is to stay, and no limit was given. So only a loop of 2^48 chords or more, which no machine could hold, is refused. A shorter one is tried, and can run out of memory.

## Rules that must always hold
1. The reduced basis spans the same lattice as the original.
2. The reduced basis passes an exact check of the LLL conditions.
3. No number is wrong because arithmetic overflowed. The program gets it right, or stops and says so.
4. A scale that's offered for a comma really erases that comma.
5. Every loop lands exactly on its starting note in its own tuning.
6. Played in pure intervals, every loop misses by exactly the comma, octaves aside.
7. Dozens of weightings over eight primes take seconds at most.
8. The suggested comma is never refused as too long when the table has one that a tried division erases and whose loop fits.
9. A loop of one chord is only suggested when no listed comma that a tried division erases has a longer loop that fits.
10. The weighting that the composer is told to stay below is one at which a sweep of those primes really stops, either their own or the one from 0.
11. The saved scale and the tuned loop have exactly the printed notes, and that loop ends on the very pitches it began on.
12. Each time around, every note of the pure loop moves by exactly the comma, and each chord holds a note into the next.
13. Saving never changes or removes a file of the composer's, and a refused run leaves none of its own without naming it. A saved file that the composer has replaced or written over is theirs.
14. In any key, a note's name is its nearest piano key, and the cents from it are right to half a cent.
15. The key never changes which comma, divisions, steps or ratios are printed.
16. Without `--key`, or with `--key C`, every answer is as it was before there was a `--key`, and as fast.
17. A run either saves everything in the folder where it began saving, or is refused.
18. Nothing is saved unless the scales have been printed.
19. A comma gets the same answer and the same saved files however it's written, and any comma in the table can be given to `--comma` as printed.
20. No exponent, however large, gives a wrong number or a crash. The open question above is the one exception.

## Other rules
- The last of a repeated option wins. `--from` and `--to` each keep their default when only the other is given, so `--from 30` alone is refused.
- 2 is always one of the primes, and is added if it's left out.
- Primes may come in any order and repeat. Each has to fit in a signed 64-bit integer, as does each exponent.
- Leading bits may settle the exact check, so long as every error is bounded, and what they leave open is redone exactly.
- The search lists gaps under 100 cents.
- A sweep lists every row of a reduced basis that's a comma. It also lists a sum or difference of two rows, if that's smaller than every simpler comma found. The simplest comma is the one with the least numerator times denominator, and of two that tie, the smaller is listed first.
- Each weighting starts from the last one's basis, so `--from` can change the list a little. `--pick` counts rows of the list that the same primes, `--from` and `--to` give.
- A sweep that stops at its very first weighting names the one at which a sweep from 0 stops, if that's lower. Any other that stops names the weighting that it stopped at.
- With neither `--pick` nor `--comma`, it tunes a listed comma that a tried division erases. Each of these preferences only settles what the earlier ones leave tied:
  1. One whose loop has at most `--max-chords` chords, as "Loop of N chords" counts them. If none fits, the rest still choose a row, which is then refused.
  2. One whose loop has two chords or more.
  3. One of at most 25 cents. If there's none, the one with the fewest cents, compared exactly.
  4. One that uses the largest prime.
  5. The earliest row.
- A comma that's chosen by `--pick` or `--comma` is never swapped for another.
- `--comma` takes any ratio of the primes but 1/1, however wide. One below 1/1 gives a loop that drifts flat.
- A fraction is judged by its lowest terms. A refusal names all that the primes can't make of the numerator, or else of the denominator, so 50/49 has "the factor 49". Text such as 7/0 has no lowest terms, and is refused as not a fraction.
- In powers, a prime or an exponent may have leading zeros. Only spaces separate terms, so a tab is refused, and so is a prime that wasn't given, even to the power 0.
- Each prime is tuned to its nearest step, and no other is tried. So `--comma 81/80 --steps 17` is refused, though 17 erases it with its second-nearest 5.
- A division that only repeats a smaller one, as 24 repeats 12 for 2, 3 and 5, isn't tried unless `--steps` names it. Divisions start at 5 steps, so one that's smaller is tried once, as its first multiple from there: 6 stands for 3. `--steps` overrides `--max-steps`.
- Divisions with every prime within 20 cents rank first. After that, the best is the one whose worst prime is off by the least part of a step. The best few are printed from small to large.
- A division's errors, and the limits in cents and of 2^72, are compared to about 16 digits. Of two divisions that tie that far, the smaller ranks first.
- A scale is the notes of the division that its loop plays.
- A loop has as few moves as it can, so a comma such as 32/31 gets only one chord. That counts as a loop, and isn't padded. In a coarse division, a chord's notes can fall on the same step.
- A chord is the harmonics 1, a and b for two odd primes, or its mirror image where that saves a note. With only one odd prime, b is its square.
- A note that's exactly halfway between two piano keys is named after the higher one.
- A white key is always its plain letter. The black keys are C# Eb F# Ab Bb in the key of C, Db Eb Gb Ab Bb in F and any key that's written with a flat, and C# D# F# G# A# in any other.
- A ratio whose numerator times denominator is over 2^72 is written as powers of the primes.
- In both MIDI files, step 0 is the `--key` note from middle C up to the B above it, so a key always moves the loops upward. A chord's notes are placed from step 0 up to just below its octave, and its root is doubled an octave lower. A pure note takes the octave in which the tuning turns it into that note of the tuned loop, and its drift is never folded back.
- A Scala file only has intervals from step 0, so it's the same in every key.
- Notes of exactly the same pitch sound as one, and a pitch that the next chord also has is held. Two pure notes are the same pitch only if they're the same ratio, so two that only round to the same key and bend both sound.
- A MIDI note is its nearest key, or the higher of two that tie, and a bend that's right to 0.02 cents. The file sets each channel's bend range to two semitones.
- A sounding note has a channel to itself, never channel 10, and its bend never moves. Every note ends. A new note takes the channel that has been silent longest, so that it doesn't bend a note that's still dying away.
- Saving is refused if the scales can't be printed, or else for a pure note whose nearest key, once `--key` has moved it, is outside 0 to 127, or else for a file that exists, or else for one that can't be written. Each reason is tried on all of the scales before the next.
- Files are taken scale by scale in the printed order, and for each it's .scl, .mid and -pure.mid. A folder or a link with one of those names counts as a file that exists, even a link that leads nowhere.
- A pure loop that leaves the keys is told to lower `--times` even at `--times 1`.
- A MIDI track that's past the format's 4 GB counts as a file that can't be written.
- A refused run names on standard error each file that it made and didn't remove, even one that the composer has changed, moved or deleted. A change to a file's permissions alone doesn't make it theirs.
- A folder that's renamed during a save, or whose link is switched, is no reason to refuse. The "Saved" lines and a refusal still use NAME as it was given, but a file that wasn't removed is named by its folder's full path as it is then.
- A pipe that's closed before the scales are printed ends the run quietly with nothing saved, even if SIGPIPE is ignored.
