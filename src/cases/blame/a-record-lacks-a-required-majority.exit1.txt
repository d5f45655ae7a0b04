fair-shares: no new table: the sitting committees can't all be left alone
Suppose that just these keep their places:
  Finance
Then the required majorities can't all be kept.
These can't be had together:
  5 of 9 places on Finance
