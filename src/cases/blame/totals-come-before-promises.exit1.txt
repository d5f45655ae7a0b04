fair-shares: no new table: the agreed totals can't be met, even with no promises
A and B together would hold at least 5 places, against 4 agreed.
