fair-shares: no new table: the sitting committees can't all be left alone
Suppose that just these keep their places:
  Justice
Labour has 6 places on Justice, which isn't its exact share rounded up or down.
