The comma 2^38 3^-2 5^-15 is 1.384 cents.
Of the equal divisions tried, it vanishes in 31

== 31 equal steps of 38.710 cents ==

prime  steps  cents off
    3     49      -5.18
    5     72      +0.78

Scale of 31 notes
step    cents  note   to next
   0     0.00  C            1
   1    38.71  C+39         1
   2    77.42  C#-23        1
   3   116.13  C#+16        1
   4   154.84  D-45         1
   5   193.55  D-6          1
   6   232.26  D+32         1
   7   270.97  Eb-29        1
   8   309.68  Eb+10        1
   9   348.39  Eb+48        1
  10   387.10  E-13         1
  11   425.81  E+26         1
  12   464.52  F-35         1
  13   503.23  F+3          1
  14   541.94  F+42         1
  15   580.65  F#-19        1
  16   619.35  F#+19        1
  17   658.06  G-42         1
  18   696.77  G-3          1
  19   735.48  G+35         1
  20   774.19  Ab-26        1
  21   812.90  Ab+13        1
  22   851.61  A-48         1
  23   890.32  A-10         1
  24   929.03  A+29         1
  25   967.74  Bb-32        1
  26  1006.45  Bb+6         1
  27  1045.16  Bb+45        1
  28  1083.87  B-16         1
  29  1122.58  B+23         1
  30  1161.29  C-39         1

Loop of 17 chords
move   by steps  pure root                chord          steps     notes
start            1/1                      1/1, 5/4, 3/2  0 10 18   C E-13 G-3
8/5         +21  8/5                      1/1, 5/4, 3/2  21 0 8    Ab+13 C Eb+10
4/5         -10  32/25                    1/1, 5/4, 3/2  11 21 29  E+26 Ab+13 B+23
4/5         -10  128/125                  1/1, 5/4, 3/2  1 11 19   C+39 E+26 G+35
8/5         +21  1024/625                 1/1, 5/4, 3/2  22 1 9    A-48 C+39 Eb+48
2/3         -18  2048/1875                1/1, 5/4, 3/2  4 14 22   D-45 F+42 A-48
8/5         +21  16384/9375               1/1, 5/4, 3/2  25 4 12   Bb-32 D-45 F-35
4/5         -10  65536/46875              1/1, 5/4, 3/2  15 25 2   F#-19 Bb-32 C#-23
4/5         -10  262144/234375            1/1, 5/4, 3/2  5 15 23   D-6 F#-19 A-10
8/5         +21  2097152/1171875          1/1, 5/4, 3/2  26 5 13   Bb+6 D-6 F+3
4/5         -10  8388608/5859375          1/1, 5/4, 3/2  16 26 3   F#+19 Bb+6 C#+16
4/5         -10  33554432/29296875        1/1, 5/4, 3/2  6 16 24   D+32 F#+19 A+29
8/5         +21  268435456/146484375      1/1, 5/4, 3/2  27 6 14   Bb+45 D+32 F+42
2/3         -18  536870912/439453125      1/1, 5/4, 3/2  9 19 27   Eb+48 G+35 Bb+45
8/5         +21  4294967296/2197265625    1/1, 5/4, 3/2  30 9 17   C-39 Eb+48 G-42
4/5         -10  17179869184/10986328125  1/1, 5/4, 3/2  20 30 7   Ab-26 C-39 Eb-29
4/5         -10  68719476736/54931640625  1/1, 5/4, 3/2  10 20 28  E-13 Ab-26 B-16
4/5         -10  2^38 3^-2 5^-15          1/1, 5/4, 3/2  0 10 18   C E-13 G-3

The loop lands on its starting note. In pure intervals it misses by 2^38 3^-2 5^-15, 1.384 cents sharp.
