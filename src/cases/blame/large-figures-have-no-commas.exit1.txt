fair-shares: no new table: the promised places can't all be kept
A would hold at least 192176 places, against 192175 agreed.
It follows from these promises:
  96088 places for A on C1
  96088 places for A on C2
