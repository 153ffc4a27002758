#!/usr/bin/env python3
"""Audits the reports for months in which the diets compete for the line."""
import random

from auditor import Line, audit, write


def crowded_month(folder, seed):
    """Writes a small warehouse with more diets than a short line can serve."""
    rng = random.Random(seed)
    foods, lots = [], []
    for index in range(8):
        name, size = f"food {index}", rng.choice([6, 12, 15])
        suits = "; ".join(rng.sample("abcd", rng.randint(1, 3)))
        foods.append([name, f"kind {index % 2}", "1 oz", "1 oz"])
        lots.append([name, name, f"{size} oz", f"{size} oz", suits,
                     rng.randint(1, rng.choice([20, 200])), "2026-01-01"])
    write(folder, "requirements", "category,minimum", [["kind 0", "12 oz"], ["kind 1", "12 oz"]])
    write(folder, "equivalents", "food,category,amount,counts_as", foods)
    write(folder, "inventory", "item,food,size,weight,suits,packages,received", lots)
    write(folder, "households", "diet,households",
          [["general", rng.randint(5, 120)], *([diet, rng.randint(1, 30)] for diet in "abcd")])


for seed in range(40):
    crowded_month(f"month {seed}", seed)
    audit(f"month {seed}", Line(1 + seed % 3, "5 lb"))
