#!/usr/bin/env python3
"""Audits the extras in small months, against the same reports without them."""
import random

from auditor import audit_extra, read
from swaps import uneven_month


def donate(folder, rng):
    """Adds two lots of an item that no box needs, and that may not suit everyone or fit."""
    suits, weight = rng.choice(["a; b; c", "a; b; c", "a; b", "c"]), rng.randint(2, 12)
    with open(f"{folder}/inventory.csv", "a") as file:
        for month in [6, 2]:
            file.write(f"coffee,coffee,2 oz,{weight} oz,{suits},{rng.randint(0, 20)},"
                       f"2026-0{month}-01\n")


if __name__ == "__main__":
    counts = []
    for seed in range(4, 20):
        rng, folder = random.Random(seed), f"month {seed}"
        line = uneven_month(folder, rng)
        if seed > 5:  # Swaps take longer to plan.
            line = line._replace(swaps=0)
        staple = rng.choice(read(folder, "inventory"))["item"]
        donate(folder, rng)
        counts.append(audit_extra(folder, line, staple if seed % 5 == 0 else "coffee"))
    assert sum(map(any, counts)) >= 10, counts
