#!/usr/bin/env python3
"""Audits the reports for months that mix every unit, and whose empty box has a weight."""
import math
import random

from auditor import SERVINGS, VOLUMES, WEIGHTS, Line, amount, audit
from months import mixed_month, one_package, written


def next_above(number):
    return math.floor(number) + 1


# In each unit, a package is just enough for one minimum, and just short of the next.
for kind, base in [(WEIGHTS, "g"), (VOLUMES, "ml"), (SERVINGS, "serving")]:
    for unit in kind:
        for rounded, served in [(math.floor, 1), (next_above, 0)]:
            size = f"100 {unit}"
            one_package("minimum", written(amount(size), base, rounded), size, "500 kg")
            assert audit("minimum", Line(1, "2000 kg")).now == served, unit

# With the empty box, a package is just under one limit, and not under the next below it.
for unit in WEIGHTS:
    for rounded, served in [(next_above, 1), (math.floor, 0)]:
        one_package("limit", "1 serving", "1 serving", f"99 {unit}")
        line = Line(1, written(amount(f"100 {unit}"), "g", rounded), f"1 {unit}")
        assert audit("limit", line).now == served, unit

# Each month is planned with weight to spare, and then with limits either side of its heaviest box.
for seed in range(20):
    rng, folder = random.Random(seed), f"month {seed}"
    mixed_month(folder, rng)
    empty_box = written(rng.uniform(100, 900), rng.choice(list(WEIGHTS)))
    line = Line(1 + seed % 3, "50 kg", empty_box)
    heaviest = audit(folder, line).heaviest
    for rounded in [next_above, math.floor]:
        audit(folder, line._replace(limit=written(heaviest, rng.choice(list(WEIGHTS)), rounded)))
