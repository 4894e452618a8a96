# Reviews

## 2027-01-06, at 1a33240
One bug, which takes rare timing. I saw no wrong comma, scale, name, loop or saved note, and no panic.

### Bug: a refused save deletes a file that the composer put there while it ran
In an empty folder, replace an early file during a long save, and then make a later one fail. This
save takes about 9 s if it's left alone.

    scales 3 5 7 11 13 17 19 --pick 100 --max-steps 100000 --scales 9999 --times 100 --save r >/dev/null &
    until [ -e r-6.mid ]; do sleep 0.01; done
    echo mine > new && mv new r-6.scl    # as an editor saves
    echo other > r-12617.scl             # the last scale's name, so the run is refused
    wait; ls

- **Right:** the run is refused, and both r-6.scl and r-12617.scl are left, since it made neither.
  NOTES.md's rule 13 says that saving never changes a file that the composer has, and README.md said
  that it removes no files but those that it has just created.
- **Seen,** four times out of four: it exits with 1 and names r-12617.scl, and only that file is left.
  The composer's r-6.scl is gone, without a word. An ordinary save of two scales is too quick for
  anyone to do this by hand.

### For the owner to decide
- **Should Ctrl-C clean up?** As README.md warns, it leaves the files made so far. I got 10 of 5,031,
  and the same command was then refused until they were deleted by hand.
- **Should a run save when it can't print?** `scales 3 5 --save x >/dev/full` says that it couldn't
  write its output and exits with 101, but leaves all six files. README.md names only exits 1 and 2.
- **Should other steps than the nearest be tried?** As NOTES.md says, `3 5 --comma 81/80 --steps 17`
  is refused. The message is that it "doesn't vanish in 17 equal steps", with no hint that only one
  tuning of 5 was tried.
- **Should `--comma` be reduced first?** For the primes `3 5`, 162/160 is taken as 81/80, but 567/560,
  which is also 81/80, is refused because "the comma has the factor 7".
- **Should every `--key` be checked?** With two, the last wins, so `--key H --key D` exits with 0.

### Tried
- 7,500 random requests against a Python model: 2 to 12 primes of up to 63 bits, some a hair from a
  power of 2, in all seventeen keys. It checked the table, the tried and best divisions and the
  suggestion. With the checkers in test/, it also checked the loops, the names and 3,800 saved scales.
- 2,800 sweeps against a textbook LLL in fractions and NOTES.md's rule for listing, and the weighting
  that each is told to stay below. All agreed. README.md's sample output and limits are right too.
- Large input: eight primes with 490 weightings and 100,000 divisions (0.1 s at most), fifty primes
  (2 s), a saved loop of 79,335 chords (2 s), and a comma of 120,000 digits (10 s).
- Odd fractions, keys and counts. Odd names to save under, with links, `..`, newlines and bytes that
  aren't UTF-8.
- Saving twice, two runs at once under one name (100 times, and just one saved each time), a limit on
  file size, a closed pipe, and drifting off MIDI's keys.
- I didn't play the files on a synthesizer.
