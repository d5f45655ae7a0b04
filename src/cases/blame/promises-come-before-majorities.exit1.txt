fair-shares: no new table: the promised places can't all be kept
Green's share of Health, rounded up, is only 1 place.
It follows from these promises:
  2 places for Green on Health
