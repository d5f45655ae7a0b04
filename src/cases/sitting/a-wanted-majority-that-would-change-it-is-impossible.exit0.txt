Exact shares  Labour  Liberal  Green  Island  All
Finance        5.878    4.522  2.261   0.339   13
Health         2.261    1.739  0.870   0.130    5
Justice        3.617    2.783  1.391   0.209    8
Fisheries      3.617    2.783  1.391   0.209    8
Total         15.374   11.826  5.913   0.887   34
Agreed total      15       12      6       1   34

Old table  Labour  Liberal  Green  Island    All
Finance         6        5      2       0     13
Health          2        2      1       0      5
Justice         4        3      1       0      8
Fisheries       3        2      2       1      8
Total          15       12      6       1     34
Distance    1.383    1.739  1.391   1.470  5.983

New table  Labour  Liberal  Green  Island    All
Finance         6        5      2       0     13
Health          2        1      1       1      5
Justice         4        3      1       0      8
Fisheries       3        3      2       0      8
Total          15       12      6       1     34
Distance    1.383    1.652  1.391   1.626  6.052
Already sitting: Finance

Exchange  One place on  Goes from  To
1         Health        Liberal    Island
          Fisheries     Island     Liberal

Government  Needed  Old  New  Asked   Majority
Finance          7    6    6  wanted  impossible
Health           3    2    3  wanted  yes
Justice          5    4    4  wanted  outranked
Fisheries        5    4    3  -       no
The majorities add 0.070 to the distance.
