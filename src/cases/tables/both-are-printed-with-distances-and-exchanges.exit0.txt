Exact shares      A      B  All
C1            2.667  1.333    4
C2            2.667  1.333    4
Total         5.333  2.667    8
Agreed total      5      3    8

Old table      A      B    All
C1             3     !1      4
C2             2      2      4
Total          5      3      8
Distance   1.000  1.000  2.000
! is fewer places than were promised

New table      A      B    All
C1             2      2      4
C2             3      1      4
Total          5      3      8
Distance   1.000  1.000  2.000

Exchange  One place on  Goes from  To
1         C1            A          B
          C2            B          A
