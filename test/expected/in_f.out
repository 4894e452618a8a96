Commas of 2 3 5 7, simplest first

 #   cents  weighting  vanishes in  ratio      factors
 1  84.467          4  5 9 11       21/20      2^-2 3 5^-1 7
 2  70.672          4  7 10 17      25/24      2^-3 3^-1 5^2
 3  62.961          4  10 15 25     28/27      2^2 3^-3 7
 4  48.770          5  21 28 33     36/35      2^2 3^2 5^-1 7^-1
 5  35.697          5  15 24 25     49/48      2^-4 3^-1 7^2
 6  34.976          4  22 32 38     50/49      2 5^2 7^-2
 7  27.264          4  15 22 32     64/63      2^6 3^-2 7^-1
 8  21.506          5  31 43 74     81/80      2^-4 3^4 5^-1
 9  13.795          6  31 46 77     126/125    2 3^2 5^-3 7
10   7.712          4  31 72 84     225/224    2^-5 3^2 5^2 7^-1
11   0.721          7  99 140 171   2401/2400  2^-5 3^-1 5^-2 7^4

Tuning row 9. To choose another, add --pick N.

The comma 126/125 = 2 3^2 5^-3 7 is 13.795 cents.
Of the equal divisions tried, it vanishes in 12 15 16 19 27 28 31 34 35 42 43 46 47 50 58 61 65 70 73 74 77 81 89 101 105 108 120 123 139 151 170 182 185

== 31 equal steps of 38.710 cents ==

prime  steps  cents off
    3     49      -5.18
    5     72      +0.78
    7     87      -1.08

Scale of 6 notes
step   cents  note   to next
   0    0.00  F            2
   2   77.42  Gb-23        6
   8  309.68  Ab+10        2
  10  387.10  A-13         8
  18  696.77  C-3          5
  23  890.32  D-10         8

Loop of 3 chords
move   by steps  pure root  chord          steps    notes
start            1/1        1/1, 5/4, 3/2  0 10 18  F A-13 C-3
6/5          +8  6/5        1/1, 5/4, 7/4  8 18 2   Ab+10 C-3 Gb-23
7/5         +15  42/25      1/1, 5/4, 3/2  23 2 10  D-10 Gb-23 A-13
3/5         -23  126/125    1/1, 5/4, 3/2  0 10 18  F A-13 C-3

The loop lands on its starting note. In pure intervals it misses by 126/125, 13.795 cents sharp.

== 46 equal steps of 26.087 cents ==

prime  steps  cents off
    3     73      +2.39
    5    107      +4.99
    7    129      -3.61

Scale of 6 notes
step   cents  note   to next
   0    0.00  F            3
   3   78.26  Gb-22        9
  12  313.04  Ab+13        3
  15  391.30  A-9         12
  27  704.35  C+4          7
  34  886.96  D-13        12

Loop of 3 chords
move   by steps  pure root  chord          steps    notes
start            1/1        1/1, 5/4, 3/2  0 15 27  F A-9 C+4
6/5         +12  6/5        1/1, 5/4, 7/4  12 27 3  Ab+13 C+4 Gb-22
7/5         +22  42/25      1/1, 5/4, 3/2  34 3 15  D-13 Gb-22 A-9
3/5         -34  126/125    1/1, 5/4, 3/2  0 15 27  F A-9 C+4

The loop lands on its starting note. In pure intervals it misses by 126/125, 13.795 cents sharp.
