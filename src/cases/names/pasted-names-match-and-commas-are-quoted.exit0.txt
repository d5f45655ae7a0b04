Exact shares           Labour    Tory  Liberal  Green Left  All
Finance                 3.927   2.545    0.945       0.582    8
Health, Welfare         5.891   3.818    1.418       0.873   12
Justice                 3.436   2.227    0.827       0.509    7
The "Fisheries" Panel   2.945   1.909    0.709       0.436    6
Total                  16.200  10.500    3.900       2.400   33
Agreed total               16      11        4           2   33

Old table              Labour   Tory  Liberal  Green Left    All
Finance                     4      2        1           1      8
Health, Welfare             6      4        1           1     12
Justice                     3      3        1          !0      7
The "Fisheries" Panel       3      2        1           0      6
Total                      16     11        4           2     33
Distance                0.673  1.591    0.936       1.491  4.691
! is fewer places than were promised

New table              Labour   Tory  Liberal  Green Left    All
Finance                     4      3        1           0      8
Health, Welfare             6      4        1           1     12
Justice                     3      2        1           1      7
The "Fisheries" Panel       3      2        1           0      6
Total                      16     11        4           2     33
Distance                0.673  0.955    0.936       1.636  4.200
Already sitting: "Health, Welfare", "The ""Fisheries"" Panel"

Exchange  One place on  Goes from   To
1         Finance       Green Left  Tory
          Justice       Tory        Green Left
