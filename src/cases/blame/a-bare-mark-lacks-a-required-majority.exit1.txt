fair-shares: no new table: the sitting committees can't all be left alone
Suppose that just these keep their places:
  Justice
Then the required majorities can't all be kept.
These can't be had together:
  8 of 14 places on Justice
