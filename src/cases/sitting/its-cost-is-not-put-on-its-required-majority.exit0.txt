Exact shares  Labour  Liberal  Green  Island  All
Finance        4.055    3.462  0.890   0.593    9
Health         3.604    3.077  0.791   0.527    8
Justice        5.857    5.000  1.286   0.857   13
Fisheries      5.857    5.000  1.286   0.857   13
Total         19.374   16.538  4.253   2.835   43
Agreed total      19       17      4       3   43

Old table  Labour  Liberal  Green  Island    All
Finance         4        3      1       1      9
Health          4        3      1       0      8
Justice         6        5      1       1     13
Fisheries       5       *6      1       1     13
Total          19       17      4       3     43
Distance    1.451    1.538  0.890   1.220  5.099
* isn't the exact share rounded up or down

New table  Labour  Liberal  Green  Island    All
Finance         4        3      1       1      9
Health          3        4      1       0      8
Justice         6        5      1       1     13
Fisheries       6        5      1       1     13
Total          19       17      4       3     43
Distance    0.945    1.385  0.890   1.220  4.440
Already sitting: Finance

Exchange  One place on  Goes from  To
1         Health        Labour     Liberal
          Fisheries     Liberal    Labour

Government  Needed  Old  New  Asked     Majority
Finance          5    5    5  required  yes
Health           5    4    3  wanted    impossible
Justice          7    7    7  wanted    yes
Fisheries        7    6    7  -         yes
The majorities add 0.000 to the distance.
