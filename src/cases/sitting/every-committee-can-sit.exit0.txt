Exact shares  Labour  Liberal  Green  Island  All
Finance        3.111    2.056  0.611   0.222    6
Health         3.630    2.398  0.713   0.259    7
Justice        3.630    2.398  0.713   0.259    7
Total         10.370    6.852  2.037   0.741   20
Agreed total      10        7      2       1   20

Old table  Labour  Liberal  Green  Island    All
Finance         3        2      1       0      6
Health          4        2      1       0      7
Justice         3        3      0       1      7
Total          10        7      2       1     20
Distance    1.111    1.056  1.389   1.222  4.778

New table  Labour  Liberal  Green  Island    All
Finance         3        2      1       0      6
Health          4        2      1       0      7
Justice         3        3      0       1      7
Total          10        7      2       1     20
Distance    1.111    1.056  1.389   1.222  4.778
Already sitting: Finance, Health, Justice

No exchanges: the tables are the same.
