#!/usr/bin/env python3
"""Audits the extras in small months, against the same reports without them."""
import random

from auditor import audit_extra, read
from months import donate, uneven_month

counts = []
for seed in range(4, 20):
    rng, folder = random.Random(seed), f"month {seed}"
    line = uneven_month(folder, rng)
    if seed > 5:  # Swaps take longer to plan.
        line = line._replace(swaps=0)
    staple = rng.choice(read(folder, "inventory"))["item"]
    donate(folder, rng)
    counts.append(audit_extra(folder, line, staple if seed % 5 == 0 else "coffee"))
assert sum(map(any, counts)) >= 10, counts
