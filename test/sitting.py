#!/usr/bin/env python3
"""Runs $PROGRAM on sixty committees and a dozen parties, with more and more of them sitting.

The strengths and the places add up to their limits, and a majority is wanted on every committee.
"""

import json
import os
import random
import subprocess

rng = random.Random(1)
strengths = []
for _ in range(2):
    side = [rng.randrange(1, 10**11) for _ in range(5)]
    strengths += side + [10**12 // 2 - sum(side)]
sizes = [rng.choice([7, 9, 12, 15, 3999]) for _ in range(59)]
sizes.append(10**6 - sum(sizes))
ranking = [f"{c}" for c in rng.sample(range(60), 60)]


def run(sitting, wanted=ranking, records=()):
    """The government is the first six parties. The run has to end within five seconds."""
    chamber = {
        "parties": [{"name": f"{p}", "strength": n} for p, n in enumerate(strengths)],
        "committees": [
            {"name": f"{c}", "size": n, "sitting": c in sitting} for c, n in enumerate(sizes)
        ],
        "government": {"parties": list("012345"), "wanted": wanted},
    }
    for committee, row in zip(chamber["committees"], records):
        committee["appointed"] = {f"{p}": int(places) for p, places in enumerate(row[1:-1])}
    with open("chamber.json", "w") as file:
        json.dump(chamber, file)
    command = [os.environ["PROGRAM"], "chamber.json"]
    return subprocess.run(command, capture_output=True, text=True, timeout=5)


def publish(sitting, wanted=ranking):
    """Checks that the committees are left alone, and returns the lines of both tables."""
    done = run(sitting, wanted)
    assert done.returncode == 0
    _, old, new, exchanges, _ = (
        [line.split() for line in section.splitlines()[1:]] for section in done.stdout.split("\n\n")
    )
    assert all(new[c] == old[c] for c in sitting) and new[60] == old[60]
    assert not any(int(line[-3]) in sitting for line in exchanges)
    named = ["Already sitting: " + ", ".join(f"{c}" for c in sitting)] if sitting else []
    assert [" ".join(line) for line in new[62:]] == named
    return old, new


# With every majority wanted, no committee of this chamber is left alone anyway.
old, new = publish([], ranking[:10])
untouched = [c for c in range(60) if new[c] == old[c]]
assert 0 < len(untouched) < 60
assert publish(untouched, ranking[:10])[1][61][-1] == new[61][-1]
publish(range(15))

# Appointing committees from the new table, and recording them, keeps their rows and the distance.
for count in (30, 60):
    done = run(range(count), ranking[:10], new[:count])
    assert done.returncode == 0
    again = [line.split() for line in done.stdout.split("\n\n")[2].splitlines()[1:]]
    assert again[:count] == new[:count] and again[61][-1] == new[61][-1]

# Each of these rows is rounded, but together they leave the others no way to meet the totals.
rounded = [c for c in range(60) if "*" not in "".join(old[c])]
refused = run(rounded)
assert refused.returncode == 1 and refused.stdout == ""
listed = [int(line) for line in refused.stderr.splitlines()[2:-1]]
assert len(listed) > 1 and listed == sorted(listed) and set(listed) < set(rounded)
assert run(listed).returncode == 1
for c in listed:
    publish([other for other in listed if other != c])

refused = run(range(60))
assert refused.returncode == 1 and refused.stdout == "" and "isn't its exact share" in refused.stderr
