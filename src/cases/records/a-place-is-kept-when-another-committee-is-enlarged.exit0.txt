Exact shares  Labour    Tory  Liberal  Green  Island  All
Finance        5.200   4.100    1.700  0.600   0.400   12
Health         3.900   3.075    1.275  0.450   0.300    9
Justice        3.900   3.075    1.275  0.450   0.300    9
Education      3.900   3.075    1.275  0.450   0.300    9
Fisheries      3.033   2.392    0.992  0.350   0.233    7
Petitions      3.033   2.392    0.992  0.350   0.233    7
Total         22.967  18.108    7.508  2.650   1.767   53
Agreed total      23      18        7      3       2   53

Old table  Labour   Tory  Liberal  Green  Island    All
Finance         5      4        2      1       0     12
Health          4      3        1      1       0      9
Justice         4      3        1      1       0      9
Education       4      3        1      0       1      9
Fisheries       3      3        1      0      !0      7
Petitions       3      2        1      0       1      7
Total          23     18        7      3       2     53
Distance    0.567  1.325    1.142  2.650   2.700  8.383
! is fewer places than were promised

New table  Labour   Tory  Liberal  Green  Island    All
Finance         5      4        2      1       0     12
Health          4      3        1      0       1      9
Justice         4      3        1      1       0      9
Education       4      3        1      1       0      9
Fisheries       3      2        1      0       1      7
Petitions       3      3        1      0       0      7
Total          23     18        7      3       2     53
Distance    0.567  1.325    1.142  2.650   2.700  8.383
Already sitting: Education

Exchange  One place on  Goes from  To
1         Health        Green      Island
          Education     Island     Green
2         Fisheries     Tory       Island
          Petitions     Island     Tory
