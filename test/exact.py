#!/usr/bin/env python3
"""Tries the largest months for which README.md says that the search is exact."""
import math
import random

from auditor import Line, audit, run, sections, whole
from months import rice_month


def price(minimum, size, lacking):
    """Returns the price of a line of the order, in hundredths of an ounce."""
    return 100 * size * lacking + minimum if lacking > 0 else 0


def least_price(minimum, stock, households, limit, at_most):
    prices = {(0, 0): 0}  # By the ounces and the weight of a box.
    for size, weight, packages in stock:
        for (ounces, before), so_far in list(prices.items()):
            for count in range(1, math.ceil((minimum - ounces) / size) + 1):
                key = min(ounces + count * size, minimum), before + count * weight
                total = so_far + price(minimum, size, count * households - packages)
                if key[1] >= limit or total > at_most:
                    break
                prices[key] = min(total, prices.get(key, total))
    return min(total for (ounces, _), total in prices.items() if ounces == minimum)


# Twelve sizes from 1 oz up make a minimum of 16 lb, under a loose limit and a tight one.
rng = random.Random(1)
stock = [(size, size + rng.randint(0, 4), rng.randrange(34_000 // size)) for size in range(1, 13)]
rice_month("small", 256, stock, 1000)
for limit in [768, 330]:
    [(_, order)] = sections(run("small", Line(1, f"{limit} oz")), "To close the shortfall, buy:")
    found = sum(price(256, int(size.split()[0]), whole(packages)) for packages, _, size in order)
    assert found == least_price(256, stock, 1000, limit, found), limit

# Every size is an even number of hundredths, so the lightest box is 125 lb, just over the minimum.
sizes = [f"{rng.randrange(50, 400, 2) / 100}" for _ in range(8)]
rice_month("fine", 1999.99, [(size, size, 0) for size in sizes], 10)
assert "no box was found" in run("fine", Line(1, "2000 oz"))
assert audit("fine", Line(1, "2000.01 oz")).later == 10
