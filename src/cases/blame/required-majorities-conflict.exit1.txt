fair-shares: no new table: the required majorities can't all be kept
These can't be had together:
  7 of 13 places on Finance
  4 of 7 places on Health
  8 of 14 places on Justice
