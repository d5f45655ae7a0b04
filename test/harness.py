"""What the scripts share. Each party and each committee is named by its position."""

import json
import os
import random
import subprocess


def draw_hung_chamber():
    """Returns a dozen strengths, sixty sizes and a ranking of those committees.

    The strengths and the places add up to their limits. The first six parties have half of the
    strength.
    """
    rng = random.Random(1)
    strengths = []
    for _ in range(2):
        side = [rng.randrange(1, 10**11) for _ in range(5)]
        strengths += side + [10**12 // 2 - sum(side)]
    sizes = [rng.choice([7, 9, 12, 15, 3999]) for _ in range(59)]
    sizes.append(10**6 - sum(sizes))
    return strengths, sizes, rng.sample(range(60), 60)


def chamber_of(strengths, sizes):
    return {
        "parties": [{"name": f"{p}", "strength": n} for p, n in enumerate(strengths)],
        "committees": [{"name": f"{c}", "size": n} for c, n in enumerate(sizes)],
    }


def government_of(kind, committees):
    """The first six parties ask for these majorities. `kind` is "required" or "wanted"."""
    return {"parties": list("012345"), kind: [f"{c}" for c in committees]}


def run(chamber, timeout=None):
    """Runs $PROGRAM on the chamber. The timeout is in seconds."""
    with open("chamber.json", "w") as file:
        json.dump(chamber, file)
    command = [os.environ["PROGRAM"], "chamber.json"]
    return subprocess.run(command, capture_output=True, text=True, timeout=timeout)


def sections(done):
    """Checks that a run gave a report, and returns the words on each line below each heading."""
    assert done.returncode == 0, done.stderr
    return [
        [line.split() for line in section.splitlines()[1:]] for section in done.stdout.split("\n\n")
    ]


def refusal_lines(done):
    """Checks that a run was refused with no table, and returns the lines that say why."""
    assert done.returncode == 1 and done.stdout == "", done.stderr
    return done.stderr.splitlines()
