#!/usr/bin/env python3
"""Runs $PROGRAM on sixty committees and a dozen parties, with more and more of them sitting.

The strengths and the places add up to their limits, and a majority is wanted on every committee.
"""

import harness
from harness import refusal_lines, sections

strengths, sizes, ranking = harness.draw_hung_chamber()


def run(sitting, wanted=ranking, records=()):
    """The run has to end within five seconds."""
    chamber = harness.chamber_of(strengths, sizes)
    chamber["government"] = harness.government_of("wanted", wanted)
    for c, committee in enumerate(chamber["committees"]):
        committee["sitting"] = c in sitting
    for committee, row in zip(chamber["committees"], records):
        committee["appointed"] = {f"{p}": int(places) for p, places in enumerate(row[1:-1])}
    return harness.run(chamber, timeout=5)


def publish(sitting, wanted=ranking):
    """Checks that the committees are left alone, and returns the lines of both tables."""
    _, old, new, exchanges, _ = sections(run(sitting, wanted))
    assert all(new[c] == old[c] for c in sitting) and new[60] == old[60]
    assert not any(int(line[-3]) in sitting for line in exchanges)
    named = ["Already sitting: " + ", ".join(f"{c}" for c in sitting)] if sitting else []
    assert [" ".join(line) for line in new[62:]] == named
    return old, new


# With every majority wanted, no committee of this chamber is left alone anyway.
old, new = publish([], ranking[:10])
untouched = [c for c in range(60) if new[c] == old[c]]
assert 0 < len(untouched) < 60
assert publish(untouched, ranking[:10])[1][61][-1] == new[61][-1]
publish(range(15))

# Appointing committees from the new table, and recording them, keeps their rows and the distance.
for count in (30, 60):
    again = sections(run(range(count), ranking[:10], new[:count]))[2]
    assert again[:count] == new[:count] and again[61][-1] == new[61][-1]

# Each of these rows is rounded, but together they leave the others no way to meet the totals.
rounded = [c for c in range(60) if "*" not in "".join(old[c])]
listed = [int(line) for line in refusal_lines(run(rounded))[2:-1]]
assert len(listed) > 1 and listed == sorted(listed) and set(listed) < set(rounded)
assert run(listed).returncode == 1
for c in listed:
    publish([other for other in listed if other != c])

assert any("isn't its exact share" in line for line in refusal_lines(run(range(60))))
