# Notes

## Open questions
- **Is 2 always one of the primes?** The spec divides the octave and sets octaves aside, so 2 is added if it's left out.
- **How small is a comma?** The spec says "tiny". The search lists gaps under 100 cents.
- **When does a comma vanish?** Here, when it comes to no steps with each prime tuned to its nearest step. Tunings that use a prime's second-nearest step aren't tried.

## Rules that must always hold
1. The reduced basis spans the same lattice as the original.
2. The reduced basis passes an exact check of the LLL conditions.
3. No number is wrong because arithmetic overflowed. The program gets it right, or stops and says so.
4. A scale that's offered for a comma really erases that comma.
5. Every loop lands exactly on its starting note in its own tuning.
6. Played in pure intervals, every loop misses by exactly the comma, octaves aside.
7. Dozens of weightings over eight primes take seconds at most.
