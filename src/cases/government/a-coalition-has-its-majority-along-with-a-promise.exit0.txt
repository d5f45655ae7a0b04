Exact shares  Labour    Tory  Liberal  Green  All
Finance        5.160   3.960    1.440  1.440   12
Health         3.870   2.970    1.080  1.080    9
Justice        5.590   4.290    1.560  1.560   13
Total         14.620  11.220    4.080  4.080   34
Agreed total      15      11        4      4   34

Old table  Labour   Tory  Liberal  Green    All
Finance         5      4        2      1     12
Health          4      3       !1      1      9
Justice         6      4        1      2     13
Total          15     11        4      4     34
Distance    0.700  0.360    1.200  0.960  3.220
! is fewer places than were promised

New table  Labour   Tory  Liberal  Green    All
Finance         5      4        1      2     12
Health          4      2        2      1      9
Justice         6      5        1      1     13
Total          15     11        4      4     34
Distance    0.700  1.720    1.920  1.200  5.540

Exchange  One place on  Goes from  To
1         Finance       Liberal    Green
          Justice       Green      Tory
          Health        Tory       Liberal

Government  Needed  Old  New  Asked     Majority
Finance          7    6    7  -         yes
Health           5    5    5  required  yes
Justice          7    8    7  -         yes
The majorities add 0.180 to the distance.
