#!/usr/bin/env python3
"""Runs $PROGRAM on a chamber near the limits of strength and places, and checks what it prints."""

import random
from fractions import Fraction

import harness

rng = random.Random(1)
strengths = [rng.randrange(1, 25 * 10**9) for _ in range(39)]
strengths.append(10**12 - sum(strengths))
sizes = [rng.choice([7, 9, 15, 3999]) for _ in range(399)]
sizes.append(10**6 - sum(sizes))
shares = [[Fraction(size * strength, 10**12) for strength in strengths] for size in sizes]
promised = {(c, c): int(shares[c][c]) + 1 for c in range(len(strengths))}

chamber = harness.chamber_of(strengths, sizes)
chamber["promises"] = [
    {"committee": f"{c}", "party": f"{p}", "places": n} for (c, p), n in promised.items()
]
exact_lines, old_lines, new_lines, exchange_lines = harness.sections(harness.run(chamber))


def read_table(lines):
    """Reads a printed table, and checks the distance that's printed below it."""
    table = [[int(cell.lstrip("*!")) for cell in line[1:-1]] for line in lines[: len(sizes)]]
    distance = sum(abs(n - share) for rows in zip(table, shares) for n, share in zip(*rows))
    assert abs(Fraction(lines[len(sizes) + 1][-1]) - distance) <= Fraction(1, 2000)
    return table


old, new = read_table(old_lines), read_table(new_lines)
assert [sum(row) for row in new] == sizes
assert [sum(column) for column in zip(*new)] == [int(cell) for cell in exact_lines[-1][2:-1]]
assert all(abs(n - share) < 1 for rows in zip(new, shares) for n, share in zip(*rows))
assert all(new[c][p] >= places for (c, p), places in promised.items())

assert old != new
for line in exchange_lines:
    committee, giver, taker = map(int, line[-3:])
    old[committee][giver] -= 1
    old[committee][taker] += 1
assert old == new
