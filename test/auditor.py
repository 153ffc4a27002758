"""Checks a report of the built program against its input files, with exact fractions.

This shares no code with the program, so it covers the reading and printing that the proofs don't.
"""
import csv
import os
import re
import subprocess
from collections import Counter
from fractions import Fraction

UNITS = {"oz": 1, "lb": 16, "fl oz": 1, "qt": 32}


def amount(text):
    number, unit = text.split(" ", 1)
    return Fraction(number) * UNITS[unit]


def whole(text):
    return int(text.replace(",", ""))


def read(folder, name):
    with open(f"{folder}/{name}.csv") as file:
        return list(csv.DictReader(file))


def write(folder, name, header, rows):
    os.makedirs(folder, exist_ok=True)
    with open(f"{folder}/{name}.csv", "w") as file:
        csv.writer(file).writerows([header.split(","), *rows])


def labels(text):
    return {label.strip() for label in text.split(";")} - {"", "general"}


def sections(report, title):
    """Returns the heading and the rows of cells of each table whose heading starts with title."""
    found = re.findall(rf"^({title}.*)\n.*\n((?:  .*\n)*)", report, re.MULTILINE)
    return [(heading, [re.split(r"  +", row)[1:] for row in rows.splitlines()])
            for heading, rows in found]


def recipients(heading):
    return {diet: whole(n) for n, diet in re.findall(r"([\d,]+) for ([^,)]+)", heading)}


def audit_boxes(folder, boxes, limit):
    """Checks each box, and returns the packages used by item and the households by diet."""
    items = {row["item"]: row for row in read(folder, "inventory")}
    rates = {(row["food"], row["category"]): amount(row["counts_as"]) / amount(row["amount"])
             for row in read(folder, "equivalents")}
    minimums = {row["category"]: amount(row["minimum"]) for row in read(folder, "requirements")}
    used, served = Counter(), Counter()
    for heading, rows in boxes:
        groups = recipients(heading)
        count = sum(groups.values())
        assert heading.startswith("Reserved") or f": pack {count:,} (" in heading, heading
        served.update(groups)
        provided, weight = Counter(), 0
        for row in rows:
            if row[0] in minimums:
                category, *row = row
            packages, item = whole(row[0]), items[row[1]]
            assert all(labels(diet) <= labels(item["suits"]) for diet in groups), (heading, row)
            provided[category] += packages * amount(item["size"]) * rates[item["food"], category]
            weight += packages * amount(item["weight"])
            used[item["item"]] += packages * count
        assert all(provided[name] >= minimum for name, minimum in minimums.items()), heading
        assert weight < amount(limit), heading
    return used, served


def audit_waiting(folder, boxes, reserves, limit, short, left):
    """Checks that no restricted household in short could have had one of the boxes."""
    suits = {row["item"]: labels(row["suits"]) for row in read(folder, "inventory")}

    def one_of(box):
        used, served = audit_boxes(folder, [box], limit)
        return Counter({item: n // sum(served.values()) for item, n in used.items()}), served

    for diet in filter(labels, short):
        set_aside = [food for food, owners in map(one_of, reserves) if diet in owners]
        for needed, served in map(one_of, boxes):
            if all(labels(diet) <= suits[item] for item in needed):
                assert "general" not in served, (folder, diet, served)
                assert all(needed - left - food for food in [Counter(), *set_aside]), (folder, diet)


def audit(folder, designs, limit):
    """Returns how many households are served now, and how many after the purchases."""
    command = [os.environ["PROGRAM"], folder, "--boxes", str(designs), "--limit", limit]
    report = subprocess.run(command, check=True, capture_output=True, text=True).stdout
    demand = Counter({row["diet"]: int(row["households"]) for row in read(folder, "households")})
    stock = Counter()
    for row in read(folder, "inventory"):
        stock[row["item"]] += int(row["packages"])

    boxes, reserves = sections(report, "Box "), sections(report, "Reserved")
    used, served = audit_boxes(folder, boxes, limit)
    reserved, waiting = audit_boxes(folder, reserves, limit)
    assert len(boxes) <= designs and not used + reserved - stock and not served + waiting - demand
    audit_waiting(folder, boxes, reserves, limit, demand - served, stock - used - reserved)
    total = sum(served.values())
    assert report.startswith(f"This plan serves {total:,} of {sum(demand.values()):,} ")

    pulled = Counter()
    for row in sections(report, "Packages to pull")[0][1]:
        pulled[row[0]] += whole(row[2])
    assert +pulled == used

    order = sections(report, "To .*, buy:")
    if not order:
        return total, total
    new_boxes = sections(report, "New box ")
    used, served = audit_boxes(folder, new_boxes, limit)
    assert len(new_boxes) <= designs and not served - demand
    assert used - stock == {name: whole(packages) for packages, name, _ in order[0][1]}
    audit_waiting(folder, new_boxes, [], limit, demand - served, stock - used)
    assert ("To close the shortfall" in report) == (served == demand)
    return total, sum(served.values())
