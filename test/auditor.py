"""Checks a report of the built program against its input files, with exact fractions.

This shares no code with the program, so it covers the reading and printing that the proofs don't.
"""
import csv
import math
import os
import re
import subprocess
from collections import Counter, namedtuple
from fractions import Fraction

# In grams and milliliters, from the legal definitions. A gallon is 231 cubic inches.
POUND, GALLON = Fraction("453.59237"), 231 * Fraction("2.54") ** 3
WEIGHTS = {"g": 1, "Grams": 1, "kg": 1000, "kilogram": 1000, "oz": POUND / 16,
           "ounces": POUND / 16, "lb": POUND, "LBS.": POUND, "pounds": POUND}
VOLUMES = {"ml": 1, "milliliters": 1, "L": 1000, "liter": 1000, "fl oz": GALLON / 128,
           "fl. oz.": GALLON / 128, "fluid ounces": GALLON / 128, "cups": GALLON / 16,
           "pt": GALLON / 8, "pints": GALLON / 8, "qt": GALLON / 4, "quart": GALLON / 4,
           "gal": GALLON, "gallons": GALLON}
SERVINGS = {"serving": 1, "Servings": 1}
UNITS = WEIGHTS | VOLUMES | SERVINGS

Line = namedtuple("Line", "designs limit empty_box", defaults=["0 lb"])

# The households that are served now and after buying, the weight of today's heaviest box, and the
# households of each restricted diet that have a box or reserved food today.
Findings = namedtuple("Findings", "now later heaviest with_food")


def amount(text):
    number, unit = text.split(" ", 1)
    return Fraction(number) * UNITS[unit]


def is_shown(text, exact):
    """Whether a printed amount is the exact one, to two decimals."""
    return abs(amount(text) - exact) <= amount("0.005 " + text.split(" ", 1)[1])


def whole(text):
    return int(text.replace(",", ""))


def read(folder, name):
    with open(f"{folder}/{name}.csv") as file:
        return list(csv.DictReader(file))


def write(folder, name, header, rows):
    os.makedirs(folder, exist_ok=True)
    with open(f"{folder}/{name}.csv", "w") as file:
        csv.writer(file).writerows([header.split(","), *rows])


def labels(text):
    return {label.strip().lower() for label in re.split("[;,]", text)} - {"", "general"}


def sections(report, title):
    """Returns the heading and the rows of cells of each table whose heading starts with title."""
    found = re.findall(rf"^({title}.*)\n.*\n((?:  .*\n)*)", report, re.MULTILINE)
    return [(heading, [re.split(r"  +", row)[1:] for row in rows.splitlines()])
            for heading, rows in found]


def recipients(heading):
    return {diet: whole(n) for n, diet in re.findall(r"([\d,]+) for ([^,)]+)", heading)}


def contents(rows):
    """Returns the packages of each item in one box."""
    packages = Counter()
    for row in rows:
        count, name = row[:2] if len(row) == 3 else row[1:3]
        packages[name] += whole(count)
    return packages


def weigh(folder, rows, line):
    weights = {row["item"]: amount(row["weight"]) for row in read(folder, "inventory")}
    return amount(line.empty_box) + sum(n * weights[item] for item, n in contents(rows).items())


def audit_boxes(folder, boxes, line):
    """Checks each box, and returns the packages used by item and the households by diet."""
    items = {row["item"]: row for row in read(folder, "inventory")}
    rates = {(row["food"], row["category"]): amount(row["counts_as"]) / amount(row["amount"])
             for row in read(folder, "equivalents")}
    minimums = {row["category"]: amount(row["minimum"]) for row in read(folder, "requirements")}
    used, served = Counter(), Counter()
    for heading, rows in boxes:
        groups = recipients(heading)
        count = sum(groups.values())
        assert "is set aside" in heading or f": pack {count:,} (" in heading, heading
        served.update(groups)
        provided, shown, weight = Counter(), {}, weigh(folder, rows, line)
        for row in rows:
            if row[0] in minimums:
                category, *row, provides, minimum = row
                assert category not in shown and amount(minimum) == minimums[category], heading
                shown[category] = provides
            packages, name, size = row
            packages, item = whole(packages), items[name]
            assert packages > 0 and amount(size) == amount(item["size"]), (heading, row)
            assert all(labels(diet) <= labels(item["suits"]) for diet in groups), (heading, row)
            provided[category] += packages * amount(item["size"]) * rates[item["food"], category]
            used[item["item"]] += packages * count
        assert all(provided[name] >= minimum for name, minimum in minimums.items()), heading
        for name, provides in shown.items():
            assert is_shown(provides, provided[name]), (heading, provides)
            assert amount(provides) >= minimums[name], (heading, provides)
        assert weight < amount(line.limit), heading
        if "is set aside" not in heading:
            weighs = re.search(r"Each weighs (.*)\.$", heading)[1]
            assert is_shown(weighs, weight) and amount(weighs) < amount(line.limit), (heading, line)
    return used, served


def audit_waiting(folder, boxes, reserves, line, short, left):
    """Checks that no restricted household in short could have had one of the boxes."""
    suits = {row["item"]: labels(row["suits"]) for row in read(folder, "inventory")}

    def one_of(box):
        used, served = audit_boxes(folder, [box], line)
        return Counter({item: n // sum(served.values()) for item, n in used.items()}), served

    for diet in filter(labels, short):
        set_aside = [food for food, owners in map(one_of, reserves) if diet in owners]
        for needed, served in map(one_of, boxes):
            if all(labels(diet) <= suits[item] for item in needed):
                assert all(map(labels, served)), (folder, diet, served)
                assert all(needed - left - food for food in [Counter(), *set_aside]), (folder, diet)


def lightest_plain_box(folder, diet, stock):
    """Returns the weight of the food in a diet's lightest plain box, or infinity if it has none."""
    rates = {(row["food"], row["category"]): amount(row["counts_as"]) / amount(row["amount"])
             for row in read(folder, "equivalents")}
    minimums = {row["category"]: amount(row["minimum"]) for row in read(folder, "requirements")}
    lightest = dict.fromkeys(minimums, math.inf)
    for item in read(folder, "inventory"):
        category = next((name for name in minimums if (item["food"], name) in rates), None)
        if category is None or not labels(diet) <= labels(item["suits"]):
            continue
        worth = amount(item["size"]) * rates[item["food"], category]
        packages = math.ceil(minimums[category] / worth)
        if packages <= stock[item["item"]]:
            lightest[category] = min(lightest[category], packages * amount(item["weight"]))
    return sum(lightest.values())


def audit_priority(folder, boxes, reserves, line, with_nothing, stock):
    """Checks that general boxes don't hold the food for a box that someone restricted needs."""
    suits = {row["item"]: labels(row["suits"]) for row in read(folder, "inventory")}
    unclaimed = stock.copy()
    for heading, rows in boxes + reserves:
        restricted = sum(count for diet, count in recipients(heading).items() if labels(diet))
        unclaimed.subtract({item: count * restricted for item, count in contents(rows).items()})

    for diet in filter(labels, with_nothing):
        plain = lightest_plain_box(folder, diet, unclaimed)
        assert amount(line.empty_box) + plain >= amount(line.limit), (folder, diet)
        for heading, rows in boxes:
            if all(labels(diet) <= suits[item] for item in contents(rows)):
                assert contents(rows) - unclaimed, (folder, diet, heading)


def audit_kept(today, losing, left):
    """Checks that the new boxes leave today's food for the restricted households in losing."""
    for diet, households in losing.items():
        could_have = sum(min(recipients(heading).get(diet, 0),
                             *(left[item] // count for item, count in contents(rows).items()))
                         for heading, rows in today)
        assert could_have >= households, (diet, households, left)


def audit_diets(report, demand, served):
    """Checks the first line and the table of diets."""
    assert report.startswith(f"This plan serves {served.total():,} of {demand.total():,} ")
    rows = [re.split(r"  +", row)[1:] for row in report.split("\n\n")[1].splitlines()]
    assert rows == [["Diet", "Households", "Served", "Short"],
                    *([diet, f"{count:,}", f"{served[diet]:,}", f"{count - served[diet]:,}"]
                      for diet, count in demand.items())], rows


def audit_lots(folder, report, title, used, reserved, bought):
    """Checks that the oldest packages are pulled, the next are reserved and the rest are left."""
    lots = {}
    for row in read(folder, "inventory"):
        lots.setdefault(row["item"], []).append((row["received"], int(row["packages"])))
    for item in lots:
        lots[item].sort(key=lambda lot: lot[0])
        lots[item].append(("to buy", bought[item]))

    columns = ["Pull", "Reserve", "Left"] if reserved else ["Pull", "Left"]
    expected = []
    for item in lots:
        to_pull, to_reserve = used[item], reserved[item]
        for received, packages in lots[item]:
            pull = min(packages, to_pull)
            reserve = min(packages - pull, to_reserve)
            to_pull, to_reserve = to_pull - pull, to_reserve - reserve
            counts = {"Pull": pull, "Reserve": reserve, "Left": packages - pull - reserve}
            if packages:
                expected.append([item, received, *(f"{counts[name]:,}" for name in columns)])
        assert to_pull == to_reserve == 0, (folder, item)

    assert re.search(rf"\n\n{title}\n(.*)", report)[1].split() == ["Item", "Received", *columns]
    assert sections(report, title)[0][1] == expected, (folder, expected)


def audit_unserved(report, short):
    """Checks that the report ends with exactly the households that no box is shown for."""
    ending = report.partition("Buying the listed items won't serve these:\n")[2]
    listed = re.findall(r"^  (.*) \(([\d,]+) households?\): ", ending, re.MULTILINE)
    assert [(diet, whole(count)) for diet, count in listed] == list(short.items()), ending

    # Any box suits a general household, and more of its food can always be bought.
    assert all(map(labels, short)) or ": pack " not in report, ending


def audit(folder, line):
    command = [os.environ["PROGRAM"], folder, "--boxes", str(line.designs), "--limit", line.limit,
               "--empty-box", line.empty_box]
    report = subprocess.run(command, check=True, capture_output=True, text=True).stdout
    demand = Counter({row["diet"]: int(row["households"]) for row in read(folder, "households")})
    stock = Counter()
    for row in read(folder, "inventory"):
        stock[row["item"]] += int(row["packages"])

    boxes, reserves = sections(report, "Box "), sections(report, "Reserved")
    used, served = audit_boxes(folder, boxes, line)
    reserved, waiting = audit_boxes(folder, reserves, line)
    assert len(boxes) <= line.designs
    assert not reserves or (len(boxes) == line.designs and all(map(labels, waiting))), folder
    assert not used + reserved - stock and not served + waiting - demand
    audit_waiting(folder, boxes, reserves, line, demand - served, stock - used - reserved)
    audit_priority(folder, boxes, reserves, line, demand - served - waiting, stock)
    audit_diets(report, demand, served)
    audit_lots(folder, report, "Packages to pull from each lot:", used, reserved, Counter())

    now = served.total()
    heaviest = max((weigh(folder, rows, line) for _, rows in boxes), default=None)
    with_food = {diet: served[diet] + waiting[diet] for diet in demand if labels(diet)}
    order = sections(report, "To .*, buy:")
    if not order:
        assert "New box" not in report and "after buying" not in report
        audit_unserved(report, demand - served)
        return Findings(now, now, heaviest, with_food)
    new_boxes, kept = sections(report, "New box "), sections(report, "After buying")
    used, served = audit_boxes(folder, new_boxes, line)
    reserved, waiting = audit_boxes(folder, kept, line)
    assert len(new_boxes) <= line.designs and not served - demand
    assert waiting == Counter(with_food) - served, folder
    assert not kept or len(new_boxes) == line.designs, folder
    bought = Counter({name: whole(packages) for packages, name, _ in order[0][1]})
    assert used + reserved - stock == bought and not bought - used
    audit_lots(folder, report, "Packages to pull from each lot after buying:", used, reserved, bought)
    audit_kept(boxes + reserves, waiting, stock + bought - used)
    sizes = {row["item"]: amount(row["size"]) for row in read(folder, "inventory")}
    assert all(amount(size) == sizes[name] for _, name, size in order[0][1])
    audit_unserved(report, demand - served)
    audit_waiting(folder, new_boxes, kept, line, demand - served, stock - used - reserved)
    assert ("To close the shortfall" in report) == (served == demand)
    return Findings(now, served.total(), heaviest, with_food)
