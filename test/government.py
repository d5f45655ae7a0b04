#!/usr/bin/env python3
"""Runs $PROGRAM on sixty committees and a dozen parties, with a majority asked for on every one.

The strengths and the places add up to their limits, and the government has half of the strength.
"""

import json
import os
import random
import subprocess

rng = random.Random(1)
strengths = []
for _ in range(2):
    side = [rng.randrange(1, 10**11) for _ in range(5)]
    strengths += side + [10**12 // 2 - sum(side)]
sizes = [rng.choice([7, 9, 12, 15, 3999]) for _ in range(59)]
sizes.append(10**6 - sum(sizes))
ranking = rng.sample(range(60), 60)


def run(kind, committees):
    """The government is the first six parties. The run has to end within five seconds."""
    chamber = {
        "parties": [{"name": f"{p}", "strength": n} for p, n in enumerate(strengths)],
        "committees": [{"name": f"{c}", "size": n} for c, n in enumerate(sizes)],
        "government": {"parties": list("012345"), kind: [f"{c}" for c in committees]},
    }
    with open("chamber.json", "w") as file:
        json.dump(chamber, file)
    command = [os.environ["PROGRAM"], "chamber.json"]
    return subprocess.run(command, capture_output=True, text=True, timeout=5)


wanted = run("wanted", ranking)
assert wanted.returncode == 0
exact_lines, _, new_lines, _, government_lines = (
    [line.split() for line in section.splitlines()[1:]] for section in wanted.stdout.split("\n\n")
)
table = [[int(cell) for cell in line[1:-1]] for line in new_lines[:60]]
assert [sum(row) for row in table] == sizes
assert [sum(column) for column in zip(*table)] == [int(cell) for cell in exact_lines[-1][2:-1]]
for row, size in zip(table, sizes):
    assert all(abs(n * 10**12 - size * strength) < 10**12 for n, strength in zip(row, strengths))

kept = [c for c in ranking if 2 * sum(table[c][:6]) > sizes[c]]
assert 0 < len(kept) < 60
assert kept == [c for c in ranking if government_lines[c][-1] == "yes"]

# Each majority that was passed over conflicts with the more important ones that were kept.
for rank, c in enumerate(ranking):
    if c not in kept:
        assert run("required", [k for k in ranking[:rank] if k in kept] + [c]).returncode == 1

refused = run("required", ranking)
assert refused.returncode == 1 and refused.stdout == ""
listed = [int(line.split()[-1]) for line in refused.stderr.splitlines()[2:]]
assert len(listed) > 1 and listed == sorted(listed)
assert run("required", listed).returncode == 1
for c in listed:
    assert run("required", [other for other in listed if other != c]).returncode == 0
