The comma 81/80 = 2^-4 3^4 5^-1 is 21.506 cents.
Of the equal divisions tried, it vanishes in 12

== 12 equal steps of 100.000 cents ==

prime  steps  cents off
    3     19      -1.96
    5     28     +13.69

Scale of 7 notes
step    cents  note  to next
   0     0.00  Db          2
   2   200.00  Eb          2
   4   400.00  F           1
   5   500.00  Gb          2
   7   700.00  Ab          2
   9   900.00  Bb          2
  11  1100.00  C           1

Loop of 4 chords
move   by steps  pure root  chord          steps   notes
start            1/1        1/1, 5/4, 3/2  0 4 7   Db F Ab
3/2          +7  3/2        1/1, 5/4, 3/2  7 11 2  Ab C Eb
3/4          -5  9/8        1/1, 6/5, 3/2  2 5 9   Eb Gb Bb
6/5          +3  27/20      1/1, 5/4, 3/2  5 9 0   Gb Bb Db
3/4          -5  81/80      1/1, 5/4, 3/2  0 4 7   Db F Ab

The loop lands on its starting note. In pure intervals it misses by 81/80, 21.506 cents sharp.
