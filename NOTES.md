# Notes

## Open questions
- **Is 2 always one of the primes?** The spec divides the octave and sets octaves aside, so 2 is added if it's left out.
- **How small is a comma?** The spec says "tiny". The search lists gaps under 100 cents.
- **When does a comma vanish?** Here, when it comes to no steps with each prime tuned to its nearest step. Tunings that use a prime's second-nearest step aren't tried. So `--comma 81/80 --steps 17` is refused, though 17 erases it with its second-nearest 5.
- **Is one chord a loop?** Here it is. `scales 3 5 127` suggests 128/127, and prints one chord on a scale of two notes. The alternative is to pad such a loop with moves that cancel, or to suggest another comma.
- **Should the suggested comma have a loop that fits `--max-chords`?** Here it needn't. `scales 3 11 --from 33 --to 37 --max-steps 5000` suggests row 1 and then refuses its 1,322 chords, though row 3 would fit.
- **May leading bits settle an exact check?** Here they may, if the conditions hold for every value within their error. LLL itself keeps exact integers, and compares them the same way. Whatever is left open is redone in integers of any size.

## Rules that must always hold
1. The reduced basis spans the same lattice as the original.
2. The reduced basis passes an exact check of the LLL conditions.
3. No number is wrong because arithmetic overflowed. The program gets it right, or stops and says so.
4. A scale that's offered for a comma really erases that comma.
5. Every loop lands exactly on its starting note in its own tuning.
6. Played in pure intervals, every loop misses by exactly the comma, octaves aside.
7. Dozens of weightings over eight primes take seconds at most.

## Other rules
- Primes may come in any order and repeat. Each has to fit in a signed 64-bit integer, as does each exponent.
- A sweep lists every row of a reduced basis that's a comma. It also lists a sum or difference of two rows, if that's smaller than every simpler comma found. The simplest comma is the one with the least numerator times denominator, and of two that tie, the smaller is listed first.
- Each weighting starts from the last one's basis, so `--from` can change the list a little. `--pick` counts rows of the list that the same primes, `--from` and `--to` give.
- With no comma chosen, it tunes one that a division erases. It prefers one of at most 25 cents, then one that uses the largest prime, and then the simplest.
- `--comma` takes any fraction of the primes but 1/1, however wide. One below 1/1 gives a loop that drifts flat.
- A division that only repeats a smaller one, as 24 repeats 12 for 2, 3 and 5, isn't tried unless `--steps` names it. Divisions start at 5 steps, so one that's smaller is tried once, as its first multiple from there: 6 stands for 3. `--steps` overrides `--max-steps`.
- Divisions with every prime within 20 cents rank first. After that, the best is the one whose worst prime is off by the least part of a step. The best few are printed from small to large.
- A division's errors, and the limits in cents and of 2^72, are compared to about 16 digits. Of two divisions that tie that far, the smaller ranks first.
- A scale is the notes of the division that its loop plays.
- A loop has as few moves as it can, so a comma such as 32/31 gets only one chord. In a coarse division, a chord's notes can fall on the same step.
- A chord is the harmonics 1, a and b for two odd primes, or its mirror image where that saves a note. With only one odd prime, b is its square.
- A note that's exactly halfway between two piano keys is named after the higher one.
- A ratio whose numerator times denominator is over 2^72 is written as powers of the primes.
