Elm
South trash, 2028
Every Friday, 53 collection days in all

[  ] pickup    <  > moved pickup    (  ) holiday

          January                         February
 Su  Mo  Tu  We  Th  Fr  Sa      Su  Mo  Tu  We  Th  Fr  Sa
                        ( 1)              1   2   3 [ 4]  5
  2 < 3>  4   5   6 [ 7]  8       6   7   8   9  10 [11] 12
  9  10  11  12  13 [14] 15      13  14  15  16  17 [18] 19
 16 (17) 18  19  20  21 <22>     20  21  22  23  24 [25] 26
 23  24  25  26  27 [28] 29      27  28  29
 30  31

           March                           April
 Su  Mo  Tu  We  Th  Fr  Sa      Su  Mo  Tu  We  Th  Fr  Sa
              1   2 [ 3]  4                               1
  5   6   7   8   9 [10] 11       2   3   4   5   6 [ 7]  8
 12  13  14  15  16 [17] 18       9  10  11  12  13 (14)<15>
 19  20  21  22  23 [24] 25      16  17  18  19  20 [21] 22
 26  27  28  29  30 [31]         23  24  25  26  27 [28] 29
                                 30

            May                             June
 Su  Mo  Tu  We  Th  Fr  Sa      Su  Mo  Tu  We  Th  Fr  Sa
      1   2   3   4 [ 5]  6                       1   2 < 3>
  7   8   9  10  11 [12] 13       4   5   6   7   8 [ 9] 10
 14  15  16  17  18 [19] 20      11  12  13  14  15 [16] 17
 21  22  23  24  25 [26] 27      18  19  20  21  22 [23] 24
 28 (29) 30  31                  25  26  27  28  29 [30]

            July                           August
 Su  Mo  Tu  We  Th  Fr  Sa      Su  Mo  Tu  We  Th  Fr  Sa
                          1               1   2   3 [ 4]  5
  2   3 ( 4)  5   6   7 < 8>      6   7   8   9  10 [11] 12
  9  10  11  12  13 [14] 15      13  14  15  16  17 [18] 19
 16  17  18  19  20 [21] 22      20  21  22  23  24 [25] 26
 23  24  25  26  27 [28] 29      27  28  29  30  31
 30  31

         September                        October
 Su  Mo  Tu  We  Th  Fr  Sa      Su  Mo  Tu  We  Th  Fr  Sa
                    [ 1]  2       1   2   3   4   5 [ 6]  7
  3 ( 4)  5   6   7   8 < 9>      8   9  10  11  12 [13] 14
 10  11  12  13  14 [15] 16      15  16  17  18  19 [20] 21
 17  18  19  20  21 [22] 23      22  23  24  25  26 [27] 28
 24  25  26  27  28 [29] 30      29  30  31

          November                        December
 Su  Mo  Tu  We  Th  Fr  Sa      Su  Mo  Tu  We  Th  Fr  Sa
              1   2 [ 3]  4                         [ 1]  2
  5   6   7   8   9 [10] 11       3   4   5   6   7 [ 8]  9
 12  13  14  15  16 [17] 18      10  11  12  13  14 [15] 16
 19  20  21  22 (23)(24) 25      17  18  19  20  21 [22] 23
 26 <27> 28  29  30             (24)(25) 26  27  28  29 <30>
                                 31

Moved pickups
  Fri Dec 31, 2027 -> Mon Jan 3: Delayed by New Year's Day (observed) and
      New Year's Day.
  Fri Jan 21 -> Sat Jan 22: Delayed by Martin Luther King Jr. Day.
  Fri Apr 14 -> Sat Apr 15: Delayed by Good Friday.
  Fri Jun 2 -> Sat Jun 3: Delayed by Memorial Day.

Elm
South trash, 2028 (continued)

Moved pickups
  Fri Jul 7 -> Sat Jul 8: Delayed by Independence Day.
  Fri Sep 8 -> Sat Sep 9: Delayed by Labor Day.
  Fri Nov 24 -> Mon Nov 27: Delayed by Thanksgiving and the day after
      Thanksgiving.
  Fri Dec 29 -> Sat Dec 30: Delayed by Christmas Day.
