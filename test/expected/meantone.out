The comma 81/80 = 2^-4 3^4 5^-1 is 21.506 cents.
Of the equal divisions tried, it vanishes in 5 7 12 19

== 19 equal steps of 63.158 cents ==

prime  steps  cents off
    3     30      -7.22
    5     44      -7.37

Scale of 7 notes
step    cents  note  to next
   0     0.00  C           3
   3   189.47  D-11        3
   6   378.95  E-21        2
   8   505.26  F+5         3
  11   694.74  G-5         3
  14   884.21  A-16        3
  17  1073.68  B-26        2

Loop of 4 chords
move   by steps  pure root  chord          steps    notes
start            1/1        1/1, 5/4, 3/2  0 6 11   C E-21 G-5
3/2         +11  3/2        1/1, 5/4, 3/2  11 17 3  G-5 B-26 D-11
3/4          -8  9/8        1/1, 6/5, 3/2  3 8 14   D-11 F+5 A-16
6/5          +5  27/20      1/1, 5/4, 3/2  8 14 0   F+5 A-16 C
3/4          -8  81/80      1/1, 5/4, 3/2  0 6 11   C E-21 G-5

The loop lands on its starting note. In pure intervals it misses by 81/80, 21.506 cents sharp.
