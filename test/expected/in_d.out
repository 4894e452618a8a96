The comma 81/80 = 2^-4 3^4 5^-1 is 21.506 cents.
Of the equal divisions tried, it vanishes in 5 7 12 19 26 31 43 45 50 55 67 69 74 81 88 98 105 117

== 19 equal steps of 63.158 cents ==

prime  steps  cents off
    3     30      -7.22
    5     44      -7.37

Scale of 7 notes
step    cents  note   to next
   0     0.00  D            3
   3   189.47  E-11         3
   6   378.95  F#-21        2
   8   505.26  G+5          3
  11   694.74  A-5          3
  14   884.21  B-16         3
  17  1073.68  C#-26        2

Loop of 4 chords
move   by steps  pure root  chord          steps    notes
start            1/1        1/1, 5/4, 3/2  0 6 11   D F#-21 A-5
3/2         +11  3/2        1/1, 5/4, 3/2  11 17 3  A-5 C#-26 E-11
3/4          -8  9/8        1/1, 6/5, 3/2  3 8 14   E-11 G+5 B-16
6/5          +5  27/20      1/1, 5/4, 3/2  8 14 0   G+5 B-16 D
3/4          -8  81/80      1/1, 5/4, 3/2  0 6 11   D F#-21 A-5

The loop lands on its starting note. In pure intervals it misses by 81/80, 21.506 cents sharp.

== 31 equal steps of 38.710 cents ==

prime  steps  cents off
    3     49      -5.18
    5     72      +0.78

Scale of 7 notes
step    cents  note   to next
   0     0.00  D            5
   5   193.55  E-6          5
  10   387.10  F#-13        3
  13   503.23  G+3          5
  18   696.77  A-3          5
  23   890.32  B-10         5
  28  1083.87  C#-16        3

Loop of 4 chords
move   by steps  pure root  chord          steps    notes
start            1/1        1/1, 5/4, 3/2  0 10 18  D F#-13 A-3
3/2         +18  3/2        1/1, 5/4, 3/2  18 28 5  A-3 C#-16 E-6
3/4         -13  9/8        1/1, 6/5, 3/2  5 13 23  E-6 G+3 B-10
6/5          +8  27/20      1/1, 5/4, 3/2  13 23 0  G+3 B-10 D
3/4         -13  81/80      1/1, 5/4, 3/2  0 10 18  D F#-13 A-3

The loop lands on its starting note. In pure intervals it misses by 81/80, 21.506 cents sharp.
