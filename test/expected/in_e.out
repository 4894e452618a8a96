The comma 81/80 = 2^-4 3^4 5^-1 is 21.506 cents.
Of the equal divisions tried, it vanishes in 12

== 12 equal steps of 100.000 cents ==

prime  steps  cents off
    3     19      -1.96
    5     28     +13.69

Scale of 7 notes
step    cents  note  to next
   0     0.00  E           2
   2   200.00  F#          2
   4   400.00  G#          1
   5   500.00  A           2
   7   700.00  B           2
   9   900.00  C#          2
  11  1100.00  D#          1

Loop of 4 chords
move   by steps  pure root  chord          steps   notes
start            1/1        1/1, 5/4, 3/2  0 4 7   E G# B
3/2          +7  3/2        1/1, 5/4, 3/2  7 11 2  B D# F#
3/4          -5  9/8        1/1, 6/5, 3/2  2 5 9   F# A C#
6/5          +3  27/20      1/1, 5/4, 3/2  5 9 0   A C# E
3/4          -5  81/80      1/1, 5/4, 3/2  0 4 7   E G# B

The loop lands on its starting note. In pure intervals it misses by 81/80, 21.506 cents sharp.
