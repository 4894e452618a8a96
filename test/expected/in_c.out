The comma 225/224 = 2^-5 3^2 5^2 7^-1 is 7.712 cents.
Of the equal divisions tried, it vanishes in 22

== 22 equal steps of 54.545 cents ==

prime  steps  cents off
    3     35      +7.14
    5     51      -4.50
    7     62     +12.99

Scale of 7 notes
step    cents  note   to next
   0     0.00  C            4
   4   218.18  D+18         3
   7   381.82  E-18         4
  11   600.00  F#           2
  13   709.09  G+9          2
  15   818.18  Ab+18        5
  20  1090.91  B-9          2

Loop of 4 chords
move   by steps  pure root  chord          steps    notes
start            1/1        1/1, 5/4, 3/2  0 7 13   C E-18 G+9
3/2         +13  3/2        1/1, 5/4, 3/2  13 20 4  G+9 B-9 D+18
5/4          +7  15/8       1/1, 6/5, 3/2  20 4 11  B-9 D+18 F#
6/7          -5  45/28      1/1, 5/4, 7/4  15 0 11  Ab+18 C F#
5/8         -15  225/224    1/1, 5/4, 3/2  0 7 13   C E-18 G+9

The loop lands on its starting note. In pure intervals it misses by 225/224, 7.712 cents sharp.
