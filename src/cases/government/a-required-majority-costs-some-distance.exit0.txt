Exact shares  Labour   Tory  Liberal  All
Finance        6.160  2.420    2.420   11
Health         6.160  2.420    2.420   11
Justice        4.480  1.760    1.760    8
Total         16.800  6.600    6.600   30
Agreed total      17      7        6   30

Old table  Labour   Tory  Liberal    All
Finance         6      3        2     11
Health          6      3        2     11
Justice         5      1        2      8
Total          17      7        6     30
Distance    0.840  1.920    1.080  3.840

New table  Labour   Tory  Liberal    All
Finance         6      3        2     11
Health          6      3        2     11
Justice         5      1        2      8
Total          17      7        6     30
Distance    0.840  1.920    1.080  3.840

No exchanges: the tables are the same.

Government  Needed  Old  New  Asked     Majority
Finance          6    6    6  -         yes
Health           6    6    6  -         yes
Justice          5    5    5  required  yes
The majorities add 0.040 to the distance.
