fair-shares: no new table: the promised places can't all be kept
B would hold at least 4 places, against 3 agreed.
It follows from these promises:
  2 places for B on C1
  2 places for B on C2
