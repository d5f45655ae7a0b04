Exact shares  Labour  Liberal  Green  Island  All
Finance        4.492    3.644  1.525   0.339   10
Health         2.695    2.186  0.915   0.203    6
Justice        5.839    4.737  1.983   0.441   13
Fisheries      2.695    2.186  0.915   0.203    6
Total         15.720   12.754  5.339   1.186   35
Agreed total      16       13      5       1   35

Old table  Labour  Liberal  Green  Island    All
Finance         4        4      2       0     10
Health          3        2      1       0      6
Justice         6        5      2       0     13
Fisheries       3        2      0       1      6
Total          16       13      5       1     35
Distance    1.263    0.992  1.492   1.780  5.525

New table  Labour  Liberal  Green  Island    All
Finance         4        4      1       1     10
Health          3        2      1       0      6
Justice         6        5      2       0     13
Fisheries       3        2      1       0      6
Total          16       13      5       1     35
Distance    1.263    0.992  0.712   1.508  4.475

Exchange  One place on  Goes from  To
1         Finance       Green      Island
          Fisheries     Island     Green
