fair-shares: no new table: the required majorities can't all be kept
These can't be had together:
  5 of 9 places on Finance
