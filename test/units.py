#!/usr/bin/env python3
"""Audits the reports for months that mix every unit, and whose empty box has a weight."""
import math
import random

from auditor import SERVINGS, UNITS, VOLUMES, WEIGHTS, Line, amount, audit, write


def written(exact, unit, rounded=math.ceil):
    return f"{rounded(exact / UNITS[unit] * 10_000) / 10_000:.4f} {unit}"


def mixed_month(folder, rng):
    """Writes a small warehouse in which no two cells need agree on a unit or a spelling."""
    def some(kind, low, high):
        return written(rng.uniform(low, high), rng.choice(list(kind)))

    kinds = [WEIGHTS, VOLUMES, SERVINGS]
    foods, lots = [], []
    for index in range(7):
        name, sold_by = f"food {index}", rng.choice(kinds)
        for category in sorted({index % 3, rng.choice([index % 3, rng.randrange(3)])}):
            foods.append([name, f"kind {category}", some(sold_by, 100, 200),
                          some(kinds[category], 100, 200)])
        size = some(sold_by, 200, 700)
        weight = some(WEIGHTS, amount(size) + 1, amount(size) + 200)
        marks = rng.sample(["Nut-free", "VEGAN", "halal", "nut"], rng.randint(2, 4))
        suits = rng.choice([";", " , "]).join(marks)
        for _ in range(rng.randint(1, 3)):
            lots.append([name, name, size, weight, suits, rng.randint(0, 40),
                         f"2026-0{rng.randint(1, 4)}-01"])
    rng.shuffle(lots)
    write(folder, "requirements", "category,minimum",
          [[f"kind {index}", some(kind, 500, 1000)] for index, kind in enumerate(kinds)])
    write(folder, "equivalents", "food,category,amount,counts_as", foods)
    write(folder, "inventory", "item,food,size,weight,suits,packages,received", lots)
    write(folder, "households", "diet,households",
          [["nut-free", rng.randint(0, 6)], ["General", rng.randint(10, 40)],
           ["Vegan ;Halal", rng.randint(0, 6)]])


def one_package(folder, minimum, size, weight):
    """Writes a warehouse with one household and one package."""
    write(folder, "requirements", "category,minimum", [["kind", minimum]])
    write(folder, "equivalents", "food,category,amount,counts_as", [["food", "kind", size, size]])
    write(folder, "inventory", "item,food,size,weight,suits,packages,received",
          [["food", "food", size, weight, "", 1, "2026-01-01"]])
    write(folder, "households", "diet,households", [["general", 1]])


def next_above(number):
    return math.floor(number) + 1


# In each unit, a package is just enough for one minimum, and just short of the next.
for kind, base in [(WEIGHTS, "g"), (VOLUMES, "ml"), (SERVINGS, "serving")]:
    for unit in kind:
        for rounded, served in [(math.floor, 1), (next_above, 0)]:
            size = f"100 {unit}"
            one_package("minimum", written(amount(size), base, rounded), size, "500 kg")
            assert audit("minimum", Line(1, "2000 kg")).now == served, unit

# With the empty box, a package is just under one limit, and not under the next below it.
for unit in WEIGHTS:
    for rounded, served in [(next_above, 1), (math.floor, 0)]:
        one_package("limit", "1 serving", "1 serving", f"99 {unit}")
        line = Line(1, written(amount(f"100 {unit}"), "g", rounded), f"1 {unit}")
        assert audit("limit", line).now == served, unit

# Each month is planned with weight to spare, and then with limits either side of its heaviest box.
for seed in range(20):
    rng, folder = random.Random(seed), f"month {seed}"
    mixed_month(folder, rng)
    empty_box = written(rng.uniform(100, 900), rng.choice(list(WEIGHTS)))
    line = Line(1 + seed % 3, "50 kg", empty_box)
    heaviest = audit(folder, line).heaviest
    for rounded in [next_above, math.floor]:
        audit(folder, line._replace(limit=written(heaviest, rng.choice(list(WEIGHTS)), rounded)))
