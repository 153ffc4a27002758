#!/usr/bin/env python3
"""Audits the reports for months in which the diets compete for the line."""
import random

from auditor import Line, audit, write


def crowded_month(folder, seed):
    """Writes a small warehouse with more diets than a short line can serve."""
    rng = random.Random(seed)
    foods, lots = [], []
    for index in range(8):
        name, size = f"food {index}", rng.choice([6, 12, 15])
        suits = "; ".join(rng.sample("abcd", rng.randint(1, 3)))
        foods.append([name, f"kind {index % 2}", "1 oz", "1 oz"])
        lots.append([name, name, f"{size} oz", f"{size} oz", suits,
                     rng.randint(1, rng.choice([20, 200])), "2026-01-01"])
    write(folder, "requirements", "category,minimum", [["kind 0", "12 oz"], ["kind 1", "12 oz"]])
    write(folder, "equivalents", "food,category,amount,counts_as", foods)
    write(folder, "inventory", "item,food,size,weight,suits,packages,received", lots)
    write(folder, "households", "diet,households",
          [["general", rng.randint(5, 120)], *([diet, rng.randint(1, 30)] for diet in "abcd")])


def rival_month(folder, seed):
    """Writes a warehouse whose diets can't share a box, and all need one scarce food."""
    rng = random.Random(seed)
    stock = [("staple", 0, "a; b; c", rng.randint(20, 70)),
             *((f"only {diet}", 1, diet, rng.randint(0, rng.choice([12, 99]))) for diet in "abc")]
    write(folder, "requirements", "category,minimum", [["kind 0", "12 oz"], ["kind 1", "12 oz"]])
    write(folder, "equivalents", "food,category,amount,counts_as",
          [[name, f"kind {kind}", "1 oz", "1 oz"] for name, kind, _, _ in stock])
    write(folder, "inventory", "item,food,size,weight,suits,packages,received",
          [[name, name, "12 oz", "12 oz", suits, n, "2026-01-01"] for name, _, suits, n in stock])
    write(folder, "households", "diet,households",
          [["general", rng.randint(20, 50)], *([diet, rng.choice([5, 10])] for diet in "abc")])


for seed in range(40):
    crowded_month(f"month {seed}", seed)
    audit(f"month {seed}", Line(1 + seed % 3, "5 lb"))
    rival_month(f"rivals {seed}", seed)
    audit(f"rivals {seed}", Line(1 + seed % 2, "5 lb"))
