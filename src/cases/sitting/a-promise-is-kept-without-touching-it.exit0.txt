Exact shares  Labour  Liberal  Green  Island  All
Finance        4.856    4.162  1.387   0.595   11
Health         4.856    4.162  1.387   0.595   11
Justice        2.649    2.270  0.757   0.324    6
Fisheries      5.297    4.541  1.514   0.649   12
Total         17.658   15.135  5.045   2.162   40
Agreed total      18       15      5       2   40

Old table  Labour  Liberal  Green  Island    All
Finance         5        4      1       1     11
Health          5        4      1       1     11
Justice         3        2      1      !0      6
Fisheries       5        5      2       0     12
Total          18       15      5       2     40
Distance    0.937    1.054  1.505   1.784  5.279
! is fewer places than were promised

New table  Labour  Liberal  Green  Island    All
Finance         5        4      2       0     11
Health          5        4      1       1     11
Justice         3        2      0       1      6
Fisheries       5        5      2       0     12
Total          18       15      5       2     40
Distance    0.937    1.054  2.243   2.324  6.559
Already sitting: Health

Exchange  One place on  Goes from  To
1         Finance       Island     Green
          Justice       Green      Island
