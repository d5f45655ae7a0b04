fair-shares: no new table: the sitting committees can't all be left alone
Suppose that just these keep their places:
  C4
C has 2 places on C4, which isn't its exact share rounded up or down.
