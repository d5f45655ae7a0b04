fair-shares: no new table: the sitting committees can't all be left alone
Suppose that just these keep their places:
  C1
  C2
A would hold at least 8 places, against 7 agreed.
