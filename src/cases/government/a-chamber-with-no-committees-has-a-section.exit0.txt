Exact shares  Labour   Tory  All
Total          0.000  0.000    0
Agreed total       0      0    0

Old table  Labour   Tory    All
Total           0      0      0
Distance    0.000  0.000  0.000

New table  Labour   Tory    All
Total           0      0      0
Distance    0.000  0.000  0.000

No exchanges: the tables are the same.

Government  Needed  Old  New  Asked  Majority
The majorities add 0.000 to the distance.
