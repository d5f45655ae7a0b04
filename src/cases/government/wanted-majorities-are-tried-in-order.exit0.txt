Exact shares  Labour    Tory  Liberal  Green  All
Finance        5.720   3.900    2.600  0.780   13
Health         3.080   2.100    1.400  0.420    7
Justice        6.160   4.200    2.800  0.840   14
Fisheries      4.400   3.000    2.000  0.600   10
Petitions      3.080   2.100    1.400  0.420    7
Total         22.440  15.300   10.200  3.060   51
Agreed total      23      15       10      3   51

Old table  Labour   Tory  Liberal  Green    All
Finance         6      4        2      1     13
Health          3      2        1      1      7
Justice         6      4        3      1     14
Fisheries       5      3        2      0     10
Petitions       3      2        2      0      7
Total          23     15       10      3     51
Distance    1.200  0.500    1.800  1.980  5.480

New table  Labour   Tory  Liberal  Green    All
Finance         6      3        3      1     13
Health          3      2        1      1      7
Justice         6      5        3      0     14
Fisheries       5      3        2      0     10
Petitions       3      2        1      1      7
Total          23     15       10      3     51
Distance    1.200  1.900    1.400  2.820  7.320

Exchange  One place on  Goes from  To
1         Finance       Tory       Liberal
          Petitions     Liberal    Green
          Justice       Green      Tory

Government  Needed  Old  New  Asked   Majority
Finance          7    7    7  wanted  yes
Health           4    4    4  wanted  yes
Justice          8    7    6  wanted  outranked
Fisheries        6    5    5  wanted  impossible
Petitions        4    3    4  wanted  yes
The majorities add 1.840 to the distance.
