# Reviews

## 2027-01-06, at 1a33240
One bug, which takes rare timing. I saw no wrong comma, scale, name, loop or saved note, and no panic.

### Bug: a refused save deletes a file that the composer put there while it ran
In an empty folder, replace an early file during a long save, and then make a later one fail. This
save takes about 9 s if it's left alone.

    scales 3 5 7 11 13 17 19 --pick 100 --max-steps 100000 --scales 9999 --times 100 --save r >/dev/null &
    until [ -e r-6.mid ]; do sleep 0.01; done
    echo mine > new && mv new r-6.scl    # as an editor saves
    echo other > r-12617.scl             # the last scale's name, so the run is refused
    wait; ls

- **Right:** the run is refused, and both r-6.scl and r-12617.scl are left, since it made neither.
  NOTES.md's rule 13 says that saving never changes a file that the composer has, and README.md said
  that it removes no files but those that it has just created.
- **Seen,** four times out of four: it exits with 1 and names r-12617.scl, and only that file is left.
  The composer's r-6.scl is gone, without a word. An ordinary save of two scales is too quick for
  anyone to do this by hand.

### For the owner to decide
- **Should Ctrl-C clean up?** As README.md warns, it leaves the files made so far. I got 10 of 5,031,
  and the same command was then refused until they were deleted by hand.
- **Should a run save when it can't print?** `scales 3 5 --save x >/dev/full` says that it couldn't
  write its output and exits with 101, but leaves all six files. README.md names only exits 1 and 2.
- **Should other steps than the nearest be tried?** As NOTES.md says, `3 5 --comma 81/80 --steps 17`
  is refused. The message is that it "doesn't vanish in 17 equal steps", with no hint that only one
  tuning of 5 was tried.
- **Should `--comma` be reduced first?** For the primes `3 5`, 162/160 is taken as 81/80, but 567/560,
  which is also 81/80, is refused because "the comma has the factor 7".
- **Should every `--key` be checked?** With two, the last wins, so `--key H --key D` exits with 0.

### Tried
- 7,500 random requests against a Python model: 2 to 12 primes of up to 63 bits, some a hair from a
  power of 2, in all seventeen keys. It checked the table, the tried and best divisions and the
  suggestion. With the checkers in test/, it also checked the loops, the names and 3,800 saved scales.
- 2,800 sweeps against a textbook LLL in fractions and NOTES.md's rule for listing, and the weighting
  that each is told to stay below. All agreed. README.md's sample output and limits are right too.
- Large input: eight primes with 490 weightings and 100,000 divisions (0.1 s at most), fifty primes
  (2 s), a saved loop of 79,335 chords (2 s), and a comma of 120,000 digits (10 s).
- Odd fractions, keys and counts. Odd names to save under, with links, `..`, newlines and bytes that
  aren't UTF-8.
- Saving twice, two runs at once under one name (100 times, and just one saved each time), a limit on
  file size, a closed pipe, and drifting off MIDI's keys.
- I didn't play the files on a synthesizer.

## 2027-01-06, a second review, at 331dd05
One bug, which is close to the one above and also takes a long save. I saw no wrong comma, division,
loop or saved note, and no panic.

### Bug: if its folder changes during a save, a refused run leaves its files and can delete others
Here a link is switched to a folder whose files were there before the run began.

    mkdir a b; ln -s a cur; echo mine > b/r-6.scl; echo mine > b/r-12617.scl
    scales 3 5 7 11 13 17 19 --pick 100 --max-steps 100000 --scales 9999 --times 100 --save cur/r >/dev/null &
    until [ -e a/r-6.mid ]; do sleep 0.01; done
    ln -s b next && mv -T next cur
    wait; ls a b

- **Right:** both of the composer's files are still in b. The run either saves everything, or leaves
  no new file (NOTES.md's rule 13). If it can't remove one, it names it (NOTES.md's last line).
- **Seen,** four times out of four: it exits with 1 and names only cur/r-12617.scl. The composer's
  b/r-6.scl is gone, and 7 to 24 new files are left in a. It mentions neither.

Leaving files takes no link. Run the same command with `--save song/r`, and `mv song piece` a second
into the save. Three times out of three, it exited with 1, said "no such file or folder" of one file,
and left 1,399 to 1,938 files in piece without naming any.

### For the owner to decide
- **Should `--comma` take powers?** A wide comma is only printed as powers, but
  `--comma '2^-4 3^4 5^-1'` is refused. To come back to a wide one, the composer has to multiply it
  out, or repeat the same sweep with `--pick`.
- **Should `--from 30` work alone?** It's refused with "--from is above --to", though no `--to` was
  given, since that's 27 by default. `--to 3` alone is refused in the same words.
- **Should "raise --max-chords" warn of the cost?** For the eight primes up to 19,
  `--to 450 --max-steps 100000 --pick 632` gives that advice for a loop of 4,752,893 chords. Following
  it works, in 10 s, but takes 4 GB of memory.

### Tried
- 9 to 25 primes at weightings up to 1000 (5 s at most), and 80 and 100 primes at the usual ones (9 s
  and 22 s). With 1,400-bit logarithms in Python, I checked the cents and the order of all 51,385
  rows, and that their divisions erase them. That uses every prime with a stored logarithm.
- 1,200 requests with primes built to tie: each is a hair from a simple fraction of an octave, such
  as a half or a twelfth. `--max-steps` ran from 5 to 100,000, with values around the shortlist's
  size. I checked the 1,097 tables as above, and the best divisions of a sample of their rows
  against a plain search. The checkers in test/ passed the loops and files of the 954 that had a scale.
- Rule 16, against a build of f05f934, from before `--key`. For 3,456 sets of primes with no other
  option, the answers were the same byte for byte, with `--key C` too. Without it, the total time was
  within 2%.
- Every row of 40 tables, 2,686 in all. `--pick`, `--comma` and `--steps` agree with the table and
  with each other, and `--max-chords` takes a loop of exactly its length and refuses one more.
- Composites that pass weaker tests of primality, up to 3825123056546413051, and odd ways to write a
  number.
- Saving with the standard streams closed (the files are right, and it exits with 101), with only
  eight open files allowed, and a loop of 813,093 chords (6 s; I didn't check its notes).
- I didn't play the files on a synthesizer either.
