"""Writes the months that the scripts here and in slow/ run the program on."""
import csv
import math
import os
import random

from auditor import SERVINGS, UNITS, VOLUMES, WEIGHTS, Line, amount

EXAMPLE = os.path.join(os.path.dirname(os.path.abspath(__file__)), "..", "example")

HEADERS = {"requirements": "category,minimum",
           "equivalents": "food,category,amount,counts_as",
           "inventory": "item,food,size,weight,suits,packages,received",
           "households": "diet,households"}


def write_month(folder, **rows):
    """Writes the four files, given the rows of each by its name."""
    os.makedirs(folder, exist_ok=True)
    for name, header in HEADERS.items():
        with open(f"{folder}/{name}.csv", "w") as file:
            csv.writer(file).writerows([header.split(","), *rows[name]])


def largest_month(folder):
    """Writes 200 items, with about enough food in all, and returns the number of households."""
    rng, categories, items_each, households = random.Random(1), 10, 20, 100_000_000
    diets = [("general", households), ("a", households // 10), ("b", households // 20),
             ("a; b", households // 50)]
    everyone = sum(count for _, count in diets)
    foods, lots = [], []
    for category in range(categories):
        for index in range(items_each):
            name, size = f"food {category}.{index}", rng.choice([5, 8, 12.5, 15.25, 18, 24, 42])
            suits = "a; b" if index == 0 else rng.choice(["", "a", "b", "a; b"])
            packages = min(int(rng.random() * 100 / size * everyone / items_each), 100_000_000)
            foods.append([name, f"kind {category}", "1 oz", "1 oz"])
            lots.append([name, name, f"{size} oz", f"{size + 1} oz", suits, packages,
                         f"2026-{rng.randint(1, 12):02}-01"])
    write_month(folder,
                requirements=[[f"kind {category}", "48 oz"] for category in range(categories)],
                equivalents=foods,
                inventory=lots,
                households=diets)
    return everyone


def crowded_month(folder, seed):
    """Writes a small warehouse with more diets than a short line can serve."""
    rng = random.Random(seed)
    foods, lots = [], []
    for index in range(8):
        name, size = f"food {index}", rng.choice([6, 12, 15])
        suits = "; ".join(rng.sample("abcd", rng.randint(1, 3)))
        foods.append([name, f"kind {index % 2}", "1 oz", "1 oz"])
        lots.append([name, name, f"{size} oz", f"{size} oz", suits,
                     rng.randint(1, rng.choice([20, 200])), "2026-01-01"])
    write_month(folder,
                requirements=[["kind 0", "12 oz"], ["kind 1", "12 oz"]],
                equivalents=foods,
                inventory=lots,
                households=[["general", rng.randint(5, 120)],
                            *([diet, rng.randint(1, 30)] for diet in "abcd")])


def rival_month(folder, seed):
    """Writes a warehouse whose diets can't share a box, and all need one scarce food."""
    rng = random.Random(seed)
    stock = [("staple", 0, "a; b; c", rng.randint(20, 70)),
             *((f"only {diet}", 1, diet, rng.randint(0, rng.choice([12, 99]))) for diet in "abc")]
    write_month(folder,
                requirements=[["kind 0", "12 oz"], ["kind 1", "12 oz"]],
                equivalents=[[name, f"kind {kind}", "1 oz", "1 oz"] for name, kind, _, _ in stock],
                inventory=[[name, name, "12 oz", "12 oz", suits, n, "2026-01-01"]
                           for name, _, suits, n in stock],
                households=[["general", rng.randint(20, 50)],
                            *([diet, rng.choice([5, 10])] for diet in "abc")])


def uneven_month(folder, rng):
    """Writes a warehouse with short lots of several ages, and some foods in two categories."""
    foods, lots, most = [], [], rng.choice([4, 12, 60])
    for index in range(rng.randint(5, 10)):
        name, size = f"food {index}", rng.choice([4, 6, 7, 12, 15])
        for category in {index % 2, rng.choice([index % 2, index % 2, 0, 1])}:
            foods.append([name, f"kind {category}", "1 oz", "1 oz"])
        suits, weight = "; ".join(rng.sample("abc", rng.randint(0, 3))), size + rng.randint(0, 5)
        for _ in range(rng.randint(1, 2)):
            lots.append([name, name, f"{size} oz", f"{weight} oz", suits, rng.randint(0, most),
                         f"2026-0{rng.randint(1, 4)}-01"])
    write_month(folder,
                requirements=[["kind 0", "12 oz"], ["kind 1", "12 oz"]],
                equivalents=foods,
                inventory=lots,
                households=[["general", rng.randint(1, 2 * most)],
                            *([diet, rng.randint(0, most)] for diet in "abc")])
    return Line(rng.randint(1, 3), f"{rng.randint(34, 50)} oz", swaps=rng.randint(1, 4))


def donate(folder, rng):
    """Adds two lots of an item that no box needs, and that may not suit everyone or fit."""
    suits, weight = rng.choice(["a; b; c", "a; b; c", "a; b", "c"]), rng.randint(2, 12)
    with open(f"{folder}/inventory.csv", "a") as file:
        for month in [6, 2]:
            file.write(f"coffee,coffee,2 oz,{weight} oz,{suits},{rng.randint(0, 20)},"
                       f"2026-0{month}-01\n")


def written(exact, unit, rounded=math.ceil):
    return f"{rounded(exact / UNITS[unit] * 10_000) / 10_000:.4f} {unit}"


def mixed_month(folder, rng):
    """Writes a small warehouse in which no two cells need agree on a unit or a spelling."""
    def some(kind, low, high):
        return written(rng.uniform(low, high), rng.choice(list(kind)))

    kinds = [WEIGHTS, VOLUMES, SERVINGS]
    foods, lots = [], []
    for index in range(7):
        name, sold_by = f"food {index}", rng.choice(kinds)
        for category in sorted({index % 3, rng.choice([index % 3, rng.randrange(3)])}):
            foods.append([name, f"kind {category}", some(sold_by, 100, 200),
                          some(kinds[category], 100, 200)])
        size = some(sold_by, 200, 700)
        weight = some(WEIGHTS, amount(size) + 1, amount(size) + 200)
        marks = rng.sample(["Nut-free", "VEGAN", "halal", "nut"], rng.randint(2, 4))
        suits = rng.choice([";", " , "]).join(marks)
        for _ in range(rng.randint(1, 3)):
            lots.append([name, name, size, weight, suits, rng.randint(0, 40),
                         f"2026-0{rng.randint(1, 4)}-01"])
    rng.shuffle(lots)
    write_month(folder,
                requirements=[[f"kind {index}", some(kind, 500, 1000)]
                              for index, kind in enumerate(kinds)],
                equivalents=foods,
                inventory=lots,
                households=[["nut-free", rng.randint(0, 6)], ["General", rng.randint(10, 40)],
                            ["Vegan ;Halal", rng.randint(0, 6)]])


def one_package(folder, minimum, size, weight):
    """Writes a warehouse with one household and one package."""
    write_month(folder,
                requirements=[["kind", minimum]],
                equivalents=[["food", "kind", size, size]],
                inventory=[["food", "food", size, weight, "", 1, "2026-01-01"]],
                households=[["general", 1]])


def rice_month(folder, minimum, stock, households):
    """Writes a warehouse with one category. Each item has a size, a weight and its packages."""
    write_month(folder,
                requirements=[["Grains", f"{minimum} oz"]],
                equivalents=[["rice", "Grains", "1 oz", "1 oz"]],
                inventory=[[f"Rice {size}", "rice", f"{size} oz", f"{weight} oz", "", packages,
                            "2026-01-01"] for size, weight, packages in stock],
                households=[["general", households]])
