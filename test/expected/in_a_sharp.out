The comma 243/242 = 2^-1 3^5 11^-2 is 7.139 cents.
Of the equal divisions tried, it vanishes in 24

== 24 equal steps of 50.000 cents ==

prime  steps  cents off
    3     38      -1.96
   11     83      -1.32

Scale of 8 notes
step    cents  note  to next
   0     0.00  A#          4
   4   200.00  C           3
   7   350.00  D-50        3
  10   500.00  D#          1
  11   550.00  E-50        3
  14   700.00  F           3
  17   850.00  G-50        4
  21  1050.00  A-50        3

Loop of 5 chords
move   by steps  pure root  chord            steps    notes
start            1/1        1/1, 11/8, 3/2   0 11 14  A# E-50 F
3/2         +14  3/2        1/1, 12/11, 3/2  14 17 4  F G-50 C
12/11        +3  18/11      1/1, 11/8, 3/2   17 4 7   G-50 C D-50
3/4         -10  27/22      1/1, 12/11, 3/2  7 10 21  D-50 D# A-50
12/11        +3  162/121    1/1, 11/8, 3/2   10 21 0  D# A-50 A#
3/4         -10  243/242    1/1, 11/8, 3/2   0 11 14  A# E-50 F

The loop lands on its starting note. In pure intervals it misses by 243/242, 7.139 cents sharp.
