#!/usr/bin/env python3
"""Audits the reports for the example and for small months, with swaps."""
import random

from audit import EXAMPLE
from auditor import Line, audit, write


def uneven_month(folder, rng):
    """Writes a warehouse with short lots of several ages, and some foods in two categories."""
    foods, lots, most = [], [], rng.choice([4, 12, 60])
    for index in range(rng.randint(5, 10)):
        name, size = f"food {index}", rng.choice([4, 6, 7, 12, 15])
        for category in {index % 2, rng.choice([index % 2, index % 2, 0, 1])}:
            foods.append([name, f"kind {category}", "1 oz", "1 oz"])
        suits, weight = "; ".join(rng.sample("abc", rng.randint(0, 3))), size + rng.randint(0, 5)
        for _ in range(rng.randint(1, 2)):
            lots.append([name, name, f"{size} oz", f"{weight} oz", suits, rng.randint(0, most),
                         f"2026-0{rng.randint(1, 4)}-01"])
    write(folder, "requirements", "category,minimum", [["kind 0", "12 oz"], ["kind 1", "12 oz"]])
    write(folder, "equivalents", "food,category,amount,counts_as", foods)
    write(folder, "inventory", "item,food,size,weight,suits,packages,received", lots)
    write(folder, "households", "diet,households",
          [["general", rng.randint(1, 2 * most)],
           *([diet, rng.randint(0, most)] for diet in "abc")])
    return Line(rng.randint(1, 3), f"{rng.randint(34, 50)} oz", swaps=rng.randint(1, 4))


if __name__ == "__main__":
    now, later, _, with_food = audit(EXAMPLE, Line(2, "25 lb", swaps=4))
    assert now >= 1080 and later == 1255, (now, later)
    assert with_food == {"vegetarian": 120, "gluten-free": 75, "dairy-free": 46}, with_food

    for seed in range(2, 8):
        folder = f"month {seed}"
        audit(folder, uneven_month(folder, random.Random(seed)))
