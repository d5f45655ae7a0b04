"""The whip's office's old way of sharing out committee places.

Parties and committees are known by their positions. A table has a row for each committee, and in
it an entry for each party.
"""

from fractions import Fraction
from math import floor


def exact_shares(strengths, sizes):
    """Returns the table of each party's exact share of each committee."""
    whole = sum(strengths)
    return [[Fraction(size * strength, whole) for strength in strengths] for size in sizes]


def agreed_totals(strengths, sizes):
    """Returns the number of places that each party gets on all the committees together."""
    return _largest_remainders(strengths, sum(sizes))


def round_table(strengths, sizes):
    """Rounds each committee by itself, and then patches the last few to reach the agreed totals."""
    table = [_largest_remainders(strengths, size) for size in sizes]
    excess = [
        sum(row[party] for row in table) - total
        for party, total in enumerate(agreed_totals(strengths, sizes))
    ]
    for row in reversed(table):
        _patch(row, excess)
    return table


def _largest_remainders(strengths, places):
    """Rounds every share down, and gives what's left to the parties that lost the most by that.

    A tie goes to the stronger party, and then to the earlier one.
    """
    [shares] = exact_shares(strengths, [places])
    rounded = [floor(share) for share in shares]
    queue = sorted(range(len(shares)), key=lambda p: (rounded[p] - shares[p], -strengths[p]))
    for party in queue[: places - sum(rounded)]:
        rounded[party] += 1
    return rounded


def _patch(row, excess):
    """Moves as many of a committee's places as it can from parties with too many to the others."""
    takers = [party for party, extra in enumerate(excess) if extra < 0]
    for giver in range(len(row)):
        while takers and excess[giver] > 0 and row[giver] > 0:
            taker = takers[-1]
            row[giver] -= 1
            excess[giver] -= 1
            row[taker] += 1
            excess[taker] += 1
            if excess[taker] == 0:
                takers.pop()
