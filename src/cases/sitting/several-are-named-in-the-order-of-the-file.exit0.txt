Exact shares  Labour  Liberal  Green  Island  All
Finance        6.806    4.722  2.639   0.833   15
Health         4.537    3.148  1.759   0.556   10
Justice        2.269    1.574  0.880   0.278    5
Fisheries      5.444    3.778  2.111   0.667   12
Petitions      4.537    3.148  1.759   0.556   10
Total         23.593   16.370  9.148   2.889   52
Agreed total      24       16      9       3   52

Old table  Labour  Liberal  Green  Island    All
Finance         7        5      2       1     15
Health          4        3      2       1     10
Justice         2        2      1       0      5
Fisheries       5        4      2       1     12
Petitions      *6       *2      2       0     10
Total          24       16      9       3     52
Distance    2.907    2.222  1.352   1.778  8.259
* isn't the exact share rounded up or down

New table  Labour  Liberal  Green  Island    All
Finance         7        5      2       1     15
Health          4        3      2       1     10
Justice         2        2      1       0      5
Fisheries       6        3      2       1     12
Petitions       5        3      2       0     10
Total          24       16      9       3     52
Distance    2.019    1.778  1.352   1.778  6.926
Already sitting: Finance, Justice

Exchange  One place on  Goes from  To
1         Fisheries     Liberal    Labour
          Petitions     Labour     Liberal
