Exact shares  Labour    Tory  Liberal  Green  Island  All
Finance        5.455   4.227    1.227  1.091   0.000   12
Health         4.091   3.170    0.920  0.818   0.000    9
Justice        4.545   3.523    1.023  0.909   0.000   10
Fisheries      3.182   2.466    0.716  0.636   0.000    7
Total         17.273  13.386    3.886  3.455   0.000   38
Agreed total      17      13        4      4       0   38

Old table  Labour   Tory  Liberal  Green  Island    All
Finance         6      4        1      1       0     12
Health          4      3        1      1       0      9
Justice         5      3        1      1       0     10
Fisheries     *!2      3        1      1       0      7
Total          17     13        4      4       0     38
Distance    2.273  1.455    0.614  0.727   0.000  5.068
* isn't the exact share rounded up or down
! is fewer places than were promised

New table  Labour   Tory  Liberal  Green  Island    All
Finance         6      4        1      1       0     12
Health          4      3        1      1       0      9
Justice         4      4        1      1       0     10
Fisheries       3      2        1      1       0      7
Total          17     13        4      4       0     38
Distance    1.364  1.341    0.614  0.727   0.000  4.045

Exchange  One place on  Goes from  To
1         Justice       Labour     Tory
          Fisheries     Tory       Labour
