fair-shares: no new table: the sitting committees can't all be left alone
Suppose that just these keep their places:
  C5
A has 2 places on C5, which isn't its exact share rounded up or down.
