The comma 126/125 = 2 3^2 5^-3 7 is 13.795 cents.
Of the equal divisions tried, it vanishes in 19

== 19 equal steps of 63.158 cents ==

prime  steps  cents off
    3     30      -7.22
    5     44      -7.37
    7     53     -21.46

Scale of 6 notes
step   cents  note   to next
   0    0.00  C            1
   1   63.16  C#-37        4
   5  315.79  Eb+16        1
   6  378.95  E-21         5
  11  694.74  G-5          3
  14  884.21  A-16         5

Loop of 3 chords
move   by steps  pure root  chord          steps   notes
start            1/1        1/1, 5/4, 3/2  0 6 11  C E-21 G-5
6/5          +5  6/5        1/1, 5/4, 7/4  5 11 1  Eb+16 G-5 C#-37
7/5          +9  42/25      1/1, 5/4, 3/2  14 1 6  A-16 C#-37 E-21
3/5         -14  126/125    1/1, 5/4, 3/2  0 6 11  C E-21 G-5

The loop lands on its starting note. In pure intervals it misses by 126/125, 13.795 cents sharp.
