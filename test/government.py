#!/usr/bin/env python3
"""Runs $PROGRAM on sixty committees and a dozen parties, with a majority asked for on every one.

The strengths and the places add up to their limits, and the government has half of the strength.
"""

import harness
from harness import refusal_lines, sections

strengths, sizes, ranking = harness.draw_hung_chamber()


def run(kind, committees):
    """The run has to end within five seconds."""
    chamber = harness.chamber_of(strengths, sizes)
    chamber["government"] = harness.government_of(kind, committees)
    return harness.run(chamber, timeout=5)


exact_lines, _, new_lines, _, government_lines = sections(run("wanted", ranking))
table = [[int(cell) for cell in line[1:-1]] for line in new_lines[:60]]
assert [sum(row) for row in table] == sizes
assert [sum(column) for column in zip(*table)] == [int(cell) for cell in exact_lines[-1][2:-1]]
for row, size in zip(table, sizes):
    assert all(abs(n * 10**12 - size * strength) < 10**12 for n, strength in zip(row, strengths))

won = [c for c in ranking if 2 * sum(table[c][:6]) > sizes[c]]
assert 0 < len(won) < 60
assert won == [c for c in ranking if government_lines[c][-1] == "yes"]

# Each majority that was passed over conflicts with the more important ones that were won.
for rank, c in enumerate(ranking):
    if c not in won:
        assert run("required", [k for k in ranking[:rank] if k in won] + [c]).returncode == 1

listed = [int(line.split()[-1]) for line in refusal_lines(run("required", ranking))[2:]]
assert len(listed) > 1 and listed == sorted(listed)
assert run("required", listed).returncode == 1
for c in listed:
    assert run("required", [other for other in listed if other != c]).returncode == 0
