fair-shares: no new table: the promised places can't all be kept
Island would hold at least 3 places, against 2 agreed.
It follows from these promises:
  1 place for Island on Finance
  1 place for Island on Health
  1 place for Island on Fisheries
