Yard waste, 2027
Every other Wednesday, 35 collection days in all

[  ] pickup    <  > moved pickup    (  ) holiday    {  } extra pickup

          January                         February
 Sa  Su  Mo  Tu  We  Th  Fr      Sa  Su  Mo  Tu  We  Th  Fr
                          1               1   2 [ 3]  4   5
  2   3   4   5 [ 6]  7   8       6   7   8   9  10  11  12
  9  10  11  12  13  14  15      13  14  15  16 [17] 18  19
 16  17  18  19 [20] 21  22      20  21  22  23  24  25  26
 23  24  25  26  27  28  29      27  28
 30  31

           March                           April
 Sa  Su  Mo  Tu  We  Th  Fr      Sa  Su  Mo  Tu  We  Th  Fr
          1   2 [ 3]  4   5                           1   2
  6   7   8   9  10  11  12       3   4   5   6   7   8   9
 13  14  15  16 [17] 18  19      10  11  12  13 [14] 15  16
 20  21  22  23  24  25  26      17  18  19  20  21  22  23
 27  28  29  30 [31]             24  25  26  27 [28] 29  30

            May                             June
 Sa  Su  Mo  Tu  We  Th  Fr      Sa  Su  Mo  Tu  We  Th  Fr
  1   2   3   4   5   6   7                   1   2   3   4
  8   9  10  11 [12] 13  14       5   6   7   8 [ 9] 10  11
 15  16  17  18  19  20  21      12  13  14  15  16  17  18
 22  23  24  25 [26] 27  28      19  20  21  22 [23] 24  25
 29  30 (31)                     26  27  28  29  30

            July                           August
 Sa  Su  Mo  Tu  We  Th  Fr      Sa  Su  Mo  Tu  We  Th  Fr
                      1   2           1   2   3 [ 4]  5   6
  3   4   5   6 [ 7]  8   9       7   8   9  10  11  12  13
 10  11  12  13  14  15  16      14  15  16  17 [18] 19  20
 17  18  19  20 [21] 22  23      21  22  23  24  25  26  27
 24  25  26  27  28  29  30      28  29  30  31
 31

         September                        October
 Sa  Su  Mo  Tu  We  Th  Fr      Sa  Su  Mo  Tu  We  Th  Fr
                [ 1]  2   3                               1
  4   5   6   7   8   9  10     { 2}  3   4   5   6   7   8
 11  12  13  14 [15] 16  17     { 9} 10  11  12 [13] 14  15
 18  19  20  21  22  23  24     {16} 17  18  19  20  21  22
 25  26  27  28 [29] 30         {23} 24  25  26 [27] 28  29
                                {30} 31

          November                        December
 Sa  Su  Mo  Tu  We  Th  Fr      Sa  Su  Mo  Tu  We  Th  Fr
          1   2   3   4   5                       1   2   3
{ 6}  7   8   9 [10] 11  12       4   5   6   7 [ 8]  9  10
{13} 14  15  16  17  18  19      11  12  13  14  15  16  17
{20} 21  22  23 [24] 25  26      18  19  20  21 [22] 23  24
{27} 28  29  30                  25  26  27  28  29  30  31

No pickups are moved.

Extra pickups
  Sat Oct 2
  Sat Oct 9
  Sat Oct 16
  Sat Oct 23
  Sat Oct 30

Yard waste, 2027 (continued)

Extra pickups
  Sat Nov 6
  Sat Nov 13
  Sat Nov 20
  Sat Nov 27
