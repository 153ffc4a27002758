#!/usr/bin/env python3
"""Audits the reports for the example and for the largest input."""
import os
import random

from auditor import Line, audit, write

EXAMPLE = os.path.join(os.path.dirname(os.path.abspath(__file__)), "..", "example")


def warehouse(folder, categories, items_each, households):
    """Writes a warehouse with about enough food in all, in uneven amounts."""
    rng = random.Random(1)
    diets = [("general", households), ("a", households // 10), ("b", households // 20),
             ("a; b", households // 50)]
    everyone = sum(count for _, count in diets)
    foods, lots = [], []
    for category in range(categories):
        for index in range(items_each):
            name, size = f"food {category}.{index}", rng.choice([5, 8, 12.5, 15.25, 18, 24, 42])
            suits = "a; b" if index == 0 else rng.choice(["", "a", "b", "a; b"])
            packages = min(int(rng.random() * 100 / size * everyone / items_each), 100_000_000)
            foods.append([name, f"kind {category}", "1 oz", "1 oz"])
            lots.append([name, name, f"{size} oz", f"{size + 1} oz", suits, packages,
                         f"2026-{rng.randint(1, 12):02}-01"])
    write(folder, "requirements", "category,minimum",
          [[f"kind {category}", "48 oz"] for category in range(categories)])
    write(folder, "equivalents", "food,category,amount,counts_as", foods)
    write(folder, "inventory", "item,food,size,weight,suits,packages,received", lots)
    write(folder, "households", "diet,households", diets)
    return everyone


if __name__ == "__main__":
    # The floors are 1% under what the search reaches, so that a change can't quietly make it worse.
    for designs, limit, floor in [(1, "25 lb", 626), (4, "25 lb", 1141), (6, "17 lb", 599)]:
        now, later, _, with_food = audit(EXAMPLE, Line(designs, limit))
        assert now >= floor and later == 1255, (designs, now, later)

        # No plan does better, since the soy milk makes only 46 boxes.
        assert with_food == {"vegetarian": 120, "gluten-free": 75, "dairy-free": 46}, with_food

    everyone = warehouse("largest", categories=10, items_each=20, households=100_000_000)
    now, later, _, with_food = audit("largest", Line(8, "40 lb"))
    assert now >= everyone * 0.7 and later == everyone, (now, later)
    assert sum(with_food.values()) == everyone - 100_000_000, with_food
