Exact shares  Labour   Tory  Liberal  All
Finance        5.720  2.970    2.310   11
Health         4.680  2.430    1.890    9
Justice        4.160  2.160    1.680    8
Fisheries      0.000  0.000    0.000    0
Total         14.560  7.560    5.880   28
Agreed total      15      7        6   28

Old table  Labour   Tory  Liberal    All
Finance         6      3        2     11
Health          5      2        2      9
Justice         4      2        2      8
Fisheries       0      0        0      0
Total          15      7        6     28
Distance    0.760  0.620    0.740  2.120

New table  Labour   Tory  Liberal    All
Finance         6      3        2     11
Health          5      2        2      9
Justice         4      2        2      8
Fisheries       0      0        0      0
Total          15      7        6     28
Distance    0.760  0.620    0.740  2.120

No exchanges: the tables are the same.

Government  Needed  Old  New  Asked  Majority
Finance          6    6    6  -      yes
Health           5    5    5  -      yes
Justice          5    4    4  -      no
Fisheries        1    0    0  -      no
The majorities add 0.000 to the distance.
