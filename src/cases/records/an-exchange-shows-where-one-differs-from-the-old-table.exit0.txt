Exact shares  Labour    Tory  Liberal  Green  All
Finance        5.929   5.435    1.812  0.824   14
Health         5.506   5.047    1.682  0.765   13
Justice        4.659   4.271    1.424  0.647   11
Fisheries      2.118   1.941    0.647  0.294    5
Total         18.212  16.694    5.565  2.529   43
Agreed total      18      17        6      2   43

Old table  Labour   Tory  Liberal  Green    All
Finance         6      5        2      1     14
Health          5      5        2      1     13
Justice         5      5        1      0     11
Fisheries       2      2        1      0      5
Total          18     17        6      2     43
Distance    1.035  1.271    1.282  1.353  4.941

New table  Labour   Tory  Liberal  Green    All
Finance         6      6        2      0     14
Health          5      5        2      1     13
Justice         5      4        1      1     11
Fisheries       2      2        1      0      5
Total          18     17        6      2     43
Distance    1.035  0.941    1.282  1.706  4.965
Already sitting: Justice

Exchange  One place on  Goes from  To
1         Finance       Green      Tory
          Justice       Tory       Green
