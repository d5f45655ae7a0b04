Exact shares  Labour    Tory  Liberal  Green  Island  All
Finance        4.767   3.758    1.558  0.550   0.367   11
Health         3.900   3.075    1.275  0.450   0.300    9
Justice        3.900   3.075    1.275  0.450   0.300    9
Education      3.900   3.075    1.275  0.450   0.300    9
Fisheries      3.033   2.392    0.992  0.350   0.233    7
Petitions      3.033   2.392    0.992  0.350   0.233    7
Total         22.533  17.767    7.367  2.600   1.733   52
Agreed total      22      18        7      3       2   52

Old table  Labour   Tory  Liberal  Green  Island     All
Finance         5      4        2      0       0      11
Health          4      3        1      1       0       9
Justice         4      3        1      1       0       9
Education       4      3        1      1       0       9
Fisheries       3      3        1      0      !0       7
Petitions      *2      2        1      0      *2       7
Total          22     18        7      3       2      52
Distance    1.600  1.467    1.283  2.900   3.267  10.517
* isn't the exact share rounded up or down
! is fewer places than were promised

New table  Labour   Tory  Liberal  Green  Island    All
Finance         4      4        2      1       0     11
Health          4      3        1      0       1      9
Justice         4      3        1      1       0      9
Education       4      3        1      1       0      9
Fisheries       3      2        1      0       1      7
Petitions       3      3        1      0       0      7
Total          22     18        7      3       2     52
Distance    1.133  1.467    1.283  2.700   2.667  9.250
Already sitting: Finance

Exchange  One place on  Goes from  To
1         Finance       Labour     Green
          Health        Green      Island
          Petitions     Island     Labour
2         Fisheries     Tory       Island
          Petitions     Island     Tory
