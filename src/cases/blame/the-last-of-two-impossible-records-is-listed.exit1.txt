fair-shares: no new table: the sitting committees can't all be left alone
Suppose that just these keep their places:
  Health
Labour has 3 places on Health, which isn't its exact share rounded up or down.
