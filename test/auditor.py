"""Checks a report of the built program against its input files, with exact fractions.

This shares no code with the program, so it covers the reading and printing that the proofs don't.
"""
import csv
import functools
import itertools
import math
import os
import re
import subprocess
from collections import Counter, namedtuple
from fractions import Fraction

# In grams and milliliters, from the legal definitions. A gallon is 231 cubic inches.
POUND, GALLON = Fraction("453.59237"), 231 * Fraction("2.54") ** 3
WEIGHTS = {"g": 1, "Grams": 1, "kg": 1000, "kilogram": 1000, "oz": POUND / 16,
           "ounces": POUND / 16, "lb": POUND, "LBS.": POUND, "pounds": POUND}
VOLUMES = {"ml": 1, "milliliters": 1, "L": 1000, "liter": 1000, "fl oz": GALLON / 128,
           "fl. oz.": GALLON / 128, "fluid ounces": GALLON / 128, "cups": GALLON / 16,
           "pt": GALLON / 8, "pints": GALLON / 8, "qt": GALLON / 4, "quart": GALLON / 4,
           "gal": GALLON, "gallons": GALLON}
SERVINGS = {"serving": 1, "Servings": 1}
UNITS = WEIGHTS | VOLUMES | SERVINGS

ORDER = "To .*, buy:"  # The heading of the purchases.

Line = namedtuple("Line", "designs limit empty_box swaps", defaults=["0 lb", 0])
Choice = namedtuple("Choice", "item packages boxes size")
Slot = namedtuple("Slot", "category choices")

# One of a report's two plans: its tables, the packages by item that are packed and reserved, and
# the households by diet that get a box or wait with their food reserved.
Plan = namedtuple("Plan", "boxes reserves used reserved served waiting")

# The households that are served now and after buying, the weight of today's heaviest box, and the
# households of each restricted diet that have a box or reserved food today.
Findings = namedtuple("Findings", "now later heaviest with_food")


def amount(text):
    number, unit = text.split(" ", 1)
    return Fraction(number) * UNITS[unit]


def is_shown(text, exact):
    """Whether a printed amount is the exact one, to two decimals."""
    return abs(amount(text) - exact) <= amount("0.005 " + text.split(" ", 1)[1])


def whole(text):
    return int(text.replace(",", ""))


def read(folder, name):
    with open(f"{folder}/{name}.csv") as file:
        return list(csv.DictReader(file))


def read_rates(folder):
    """Returns what one gram, milliliter or serving counts for, by its food and category."""
    return {(row["food"], row["category"]): amount(row["counts_as"]) / amount(row["amount"])
            for row in read(folder, "equivalents")}


def read_minimums(folder):
    return {row["category"]: amount(row["minimum"]) for row in read(folder, "requirements")}


def labels(text):
    return {label.strip().lower() for label in re.split("[;,]", text)} - {"", "general"}


def sections(report, title):
    """Returns the heading and the rows of cells of each table whose heading starts with title."""
    found = re.findall(rf"^({title}.*)\n(.*)\n((?:  .*\n)*)", report, re.MULTILINE)
    for heading, columns, rows in found:
        if "  Extra: " not in rows:  # With one, audit_extra checks the heading and the columns.
            assert (columns.split()[3:5] == ["Size", "Boxes"]) == has_swaps(heading), heading
    return [(heading, [re.split(r"  +", row)[1:] for row in rows.splitlines()])
            for heading, _, rows in found]


def has_swaps(heading):
    return "Each weighs at most" in heading


def recipients(heading):
    return {diet: whole(n) for n, diet in re.findall(r"([\d,]+) for ([^,)]+)", heading)}


def read_box(heading, rows):
    """Returns a table's slots, and what it shows as provided and required of each category."""
    count, width = sum(recipients(heading).values()), 4 if has_swaps(heading) else 3
    slots, totals = [], {}
    for row in rows:
        if len(row) > width:
            category, *row, provides, minimum = row
            assert category not in totals and not row[0].startswith("or "), heading
            totals[category] = provides, minimum
        packages, item, size, *boxes = row
        if not packages.startswith("or "):
            slots.append(Slot(category, []))
        slots[-1].choices.append(Choice(item, whole(packages.removeprefix("or ")),
                                        whole(boxes[0]) if boxes else count, size))
    return slots, totals


def slots_of(box):
    return read_box(*box)[0]


def choices_of(box):
    return [choice for slot in slots_of(box) for choice in slot.choices]


def contents(choices):
    """Returns the packages of each item in a box that has all of these choices."""
    packages = Counter()
    for choice in choices:
        packages[choice.item] += choice.packages
    return packages


def could_pack(box, shelf):
    """Whether the shelf has the food for one box, with any mix of its choices."""
    in_stock = [[choice for choice in slot.choices if choice.packages <= shelf[choice.item]]
                for slot in slots_of(box)]
    return any(not contents(mix) - shelf for mix in itertools.product(*in_stock))


def weigh(folder, box, line):
    """Returns the weight of the heaviest mix."""
    weights = {row["item"]: amount(row["weight"]) for row in read(folder, "inventory")}
    return amount(line.empty_box) + sum(
        max(choice.packages * weights[choice.item] for choice in slot.choices)
        for slot in slots_of(box))


def audit_slots(box, line, inventory):
    """Checks the number of swaps, the boxes that get each choice, and the order of the rows."""
    heading, slots = box[0], slots_of(box)
    swaps = sum(len(slot.choices) - 1 for slot in slots)
    assert swaps <= line.swaps and (swaps > 0) == has_swaps(heading), heading
    for _, in_category in itertools.groupby(slots, lambda slot: slot.category):
        places = [[inventory.index(choice.item) for choice in slot.choices] for slot in in_category]
        assert places == sorted(map(sorted, places)), heading
        assert max(Counter(itertools.chain(*places)).values()) == 1, heading
    for slot in slots:
        boxes = [choice.boxes for choice in slot.choices]
        assert min(boxes) > 0 and sum(boxes) == sum(recipients(heading).values()), heading


def audit_boxes(folder, boxes, line):
    """Checks each box, and returns the packages used by item and the households by diet."""
    items = {row["item"]: row for row in read(folder, "inventory")}
    rates = read_rates(folder)
    minimums = read_minimums(folder)
    used, served = Counter(), Counter()
    for box in boxes:
        heading, groups = box[0], recipients(box[0])
        count = sum(groups.values())
        assert "is set aside" in heading or f": pack {count:,} (" in heading, heading
        served.update(groups)
        audit_slots(box, line, list(items))
        (slots, totals), provided, weight = read_box(*box), Counter(), weigh(folder, box, line)
        for category, choices in slots:
            worth = []
            for name, packages, in_boxes, size in choices:
                item = items[name]
                assert packages > 0 and amount(size) == amount(item["size"]), (heading, name)
                assert all(labels(diet) <= labels(item["suits"]) for diet in groups), heading
                worth.append(packages * amount(item["size"]) * rates[item["food"], category])
                used[name] += packages * in_boxes
            provided[category] += min(worth)
        assert all(provided[name] >= minimum for name, minimum in minimums.items()), heading
        for name, (provides, minimum) in totals.items():
            assert is_shown(provides, provided[name]), (heading, provides)
            assert amount(provides) >= amount(minimum) == minimums[name], (heading, provides)
        assert weight < amount(line.limit), heading
        if "is set aside" not in heading:
            weighs = re.search(r"Each weighs (?:at most )?(.*)\.$", heading)[1]
            assert is_shown(weighs, weight) and amount(weighs) < amount(line.limit), (heading, line)
    return used, served


def boxes_that_suit(folder, boxes, diet):
    suits = {row["item"]: labels(row["suits"]) for row in read(folder, "inventory")}
    return [box for box in boxes
            if all(labels(diet) <= suits[choice.item] for choice in choices_of(box))]


def audit_waiting(folder, boxes, reserves, short, left):
    """Checks that no restricted household in short could have had one of the boxes."""
    for diet in filter(labels, short):
        set_aside = [contents(choices_of(box)) for box in reserves if diet in recipients(box[0])]
        for box in boxes_that_suit(folder, boxes, diet):
            assert all(map(labels, recipients(box[0]))), (folder, diet, box[0])
            assert not any(could_pack(box, left + food) for food in [Counter(), *set_aside]), (
                folder, diet)


def lightest_plain_box(folder, diet, stock):
    """Returns the weight of the food in a diet's lightest plain box, or infinity if it has none."""
    rates = read_rates(folder)
    minimums = read_minimums(folder)
    lightest = dict.fromkeys(minimums, math.inf)
    for item in read(folder, "inventory"):
        category = next((name for name in minimums if (item["food"], name) in rates), None)
        if category is None or not labels(diet) <= labels(item["suits"]):
            continue
        worth = amount(item["size"]) * rates[item["food"], category]
        packages = math.ceil(minimums[category] / worth)
        if packages <= stock[item["item"]]:
            lightest[category] = min(lightest[category], packages * amount(item["weight"]))
    return sum(lightest.values())


def audit_priority(folder, boxes, reserves, line, with_nothing, stock):
    """Checks that general boxes don't hold the food for a box that someone restricted needs."""
    unclaimed = stock.copy()
    for box in boxes + reserves:
        general = sum(count for diet, count in recipients(box[0]).items() if not labels(diet))
        for choice in choices_of(box):
            unclaimed[choice.item] -= choice.packages * max(choice.boxes - general, 0)

    for diet in filter(labels, with_nothing):
        plain = lightest_plain_box(folder, diet, unclaimed)
        assert amount(line.empty_box) + plain >= amount(line.limit), (folder, diet)
        for box in boxes_that_suit(folder, boxes, diet):
            assert not could_pack(box, unclaimed), (folder, diet, box[0])


def audit_kept(today, losing, left):
    """Checks that the new boxes leave today's food for the restricted households in losing."""
    def could_make(box):
        in_every_box = contents(slot.choices[0] for slot in slots_of(box) if len(slot.choices) == 1)
        return min([*(left[item] // count for item, count in in_every_box.items()),
                    *(sum(min(choice.boxes, left[choice.item] // choice.packages)
                          for choice in slot.choices) for slot in slots_of(box))])

    for diet, households in losing.items():
        could_have = sum(min(recipients(box[0]).get(diet, 0), could_make(box)) for box in today)
        assert could_have >= households, (diet, households, left)


def audit_ages(folder, boxes, taken, bought):
    """Checks that no choice could take over another's boxes, with stock that's left on the shelf.

    It mustn't be possible to move one box to older stock, or all of them to stock that's as old.
    """
    lots = {}
    for row in sorted(read(folder, "inventory"), key=lambda row: row["received"]):
        lots.setdefault(row["item"], []).append((row["received"], int(row["packages"])))

    def date(item, position):
        for received, packages in lots[item] + [("to buy", bought[item])]:
            position -= packages
            if position < 0:
                return received
        return "too few"

    for box in boxes:
        for slot in slots_of(box):
            for one, other in itertools.permutations(slot.choices, 2):
                for moved in {1, one.boxes}:
                    freed = date(one.item, taken[one.item] - moved * one.packages)
                    needed = date(other.item, taken[other.item] + moved * other.packages - 1)
                    assert needed > freed or (needed == freed and moved < one.boxes), (
                        folder, box[0], one, other)


def audit_diets(report, demand, served):
    """Checks the first line and the table of diets."""
    assert report.startswith(f"This plan serves {served.total():,} of {demand.total():,} ")
    rows = [re.split(r"  +", row)[1:] for row in report.split("\n\n")[1].splitlines()]
    assert rows == [["Diet", "Households", "Served", "Short"],
                    *([diet, f"{count:,}", f"{served[diet]:,}", f"{count - served[diet]:,}"]
                      for diet, count in demand.items())], rows


def audit_lots(folder, report, title, used, reserved, bought):
    """Checks that the oldest packages are pulled, the next are reserved and the rest are left."""
    lots = {}
    for row in read(folder, "inventory"):
        lots.setdefault(row["item"], []).append((row["received"], int(row["packages"])))
    for item in lots:
        lots[item].sort(key=lambda lot: lot[0])
        lots[item].append(("to buy", bought[item]))

    columns = ["Pull", "Reserve", "Left"] if reserved else ["Pull", "Left"]
    expected = []
    for item in lots:
        to_pull, to_reserve = used[item], reserved[item]
        for received, packages in lots[item]:
            pull = min(packages, to_pull)
            reserve = min(packages - pull, to_reserve)
            to_pull, to_reserve = to_pull - pull, to_reserve - reserve
            counts = {"Pull": pull, "Reserve": reserve, "Left": packages - pull - reserve}
            if packages:
                expected.append([item, received, *(f"{counts[name]:,}" for name in columns)])
        assert to_pull == to_reserve == 0, (folder, item)

    assert re.search(rf"\n\n{title}\n(.*)", report)[1].split() == ["Item", "Received", *columns]
    assert sections(report, title)[0][1] == expected, (folder, expected)


def audit_unserved(report, short):
    """Checks that the report ends with exactly the households that no box is shown for."""
    ending = report.partition("Buying the listed items won't serve these:\n")[2]
    listed = re.findall(r"^  (.*) \(([\d,]+) households?\): ", ending, re.MULTILINE)
    assert [(diet, whole(count)) for diet, count in listed] == list(short.items()), ending

    # Any box suits a general household, and more of its food can always be bought.
    assert all(map(labels, short)) or ": pack " not in report, ending


def has_box(folder, line, diets):
    """Whether some box suits all of these diets and can be lifted, whatever is bought for it."""
    rates = read_rates(folder)
    items = [row for row in read(folder, "inventory")
             if all(labels(diet) <= labels(row["suits"]) for diet in diets)]

    @functools.cache
    def lightest(offers, missing):
        return 0 if missing <= 0 else min((weight + lightest(offers, missing - worth)
                                           for worth, weight in offers), default=math.inf)

    def offers(category):
        return frozenset((amount(item["size"]) * rates[item["food"], category],
                          amount(item["weight"]))
                         for item in items if (item["food"], category) in rates)

    food = sum(lightest(offers(row["category"]), amount(row["minimum"]))
               for row in read(folder, "requirements"))
    return amount(line.empty_box) + food < amount(line.limit)


def audit_purchase(folder, report, line, demand, served):
    """Checks that no purchase would serve more, and what's said of diets that have no box."""
    if served == demand:
        return
    groups = [frozenset(diets) for size in range(len(demand) + 1)
              for diets in itertools.combinations(demand, size) if has_box(folder, line, diets)]
    reached = {frozenset()}
    for _ in range(line.designs):
        reached |= {diets | group for diets in reached for group in groups}
    assert served.total() == max(sum(demand[diet] for diet in diets) for diets in reached), folder
    for diet in demand - served:
        reason = re.search(rf"(?m)^  {re.escape(diet)} \(.* households?\): (.*)", report)[1]
        assert reason.startswith("no way was found") == ({diet} in groups), (folder, diet)


def audit_labels(folder, report):
    """Checks that the report ends with exactly the labels that no diet has."""
    known = set().union(*(labels(row["diet"]) for row in read(folder, "households")))
    first = {label: row["item"] for row in reversed(read(folder, "inventory"))
             for label in labels(row["suits"]) - known}
    _, heading, ending = report.partition("\n\nThese labels in inventory.csv match no diet in "
                                          "households.csv, so check their spelling:\n")
    assert ending == "".join(f"  {label} (first on {first[label]})\n" for label in sorted(first))
    assert bool(heading) == bool(first), folder


def run(folder, line, *options):
    command = [os.environ["PROGRAM"], folder, "--boxes", str(line.designs), "--limit", line.limit,
               "--empty-box", line.empty_box, "--swaps", str(line.swaps), *options]
    return subprocess.run(command, check=True, capture_output=True, text=True).stdout


def audit_tables(folder, report, line, box_title, reserve_title):
    """Checks each table of one plan, and returns the plan."""
    boxes, reserves = sections(report, box_title), sections(report, reserve_title)
    used, served = audit_boxes(folder, boxes, line)
    reserved, waiting = audit_boxes(folder, reserves, line)
    assert len(boxes) <= line.designs, folder
    assert not reserves or len(boxes) == line.designs, folder
    return Plan(boxes, reserves, used, reserved, served, waiting)


def restricted_with_food(plan, demand):
    return {diet: plan.served[diet] + plan.waiting[diet] for diet in demand if labels(diet)}


def audit_today(folder, report, line, demand, stock):
    """Checks today's plan, and returns it."""
    today = audit_tables(folder, report, line, "Box ", "Reserved")
    boxes, reserves, used, reserved, served, waiting = today
    assert all(map(labels, waiting)), folder
    assert not used + reserved - stock and not served + waiting - demand
    audit_waiting(folder, boxes, reserves, demand - served, stock - used - reserved)
    audit_priority(folder, boxes, reserves, line, demand - served - waiting, stock)
    audit_diets(report, demand, served)
    audit_lots(folder, report, "Packages to pull from each lot:", used, reserved, Counter())

    with_food = restricted_with_food(today, demand)
    all_have_food = sum(with_food.values()) == sum(demand[diet] for diet in with_food)
    if all_have_food or not sections(report, ORDER):
        audit_ages(folder, boxes, used + reserved, Counter())  # No stock is left for anyone.
    return today


def audit_after_buying(folder, report, line, demand, stock, today):
    """Checks the order and the plan after buying, and returns that plan."""
    after = audit_tables(folder, report, line, "New box ", "After buying")
    boxes, reserves, used, reserved, served, waiting = after
    assert not served - demand
    assert waiting == Counter(restricted_with_food(today, demand)) - served, folder
    assert ("To close the shortfall" in report) == (served == demand)

    _, order = sections(report, ORDER)[0]
    bought = Counter({name: whole(packages) for packages, name, _ in order})
    sizes = {row["item"]: amount(row["size"]) for row in read(folder, "inventory")}
    assert all(amount(size) == sizes[name] for _, name, size in order)
    assert used + reserved - stock == bought and not bought - used

    title = "Packages to pull from each lot after buying:"
    audit_lots(folder, report, title, used, reserved, bought)
    audit_ages(folder, boxes, used + reserved, bought)
    audit_kept(today.boxes + today.reserves, waiting, stock + bought - used)
    audit_waiting(folder, boxes, reserves, demand - served, stock - used - reserved)
    return after


def audit(folder, line):
    """Runs the program on a month, and checks its whole report."""
    report = run(folder, line)
    demand = Counter({row["diet"]: int(row["households"]) for row in read(folder, "households")})
    stock = Counter()
    for row in read(folder, "inventory"):
        stock[row["item"]] += int(row["packages"])

    fullest = today = audit_today(folder, report, line, demand, stock)
    if sections(report, ORDER):
        fullest = audit_after_buying(folder, report, line, demand, stock, today)
    else:
        assert "New box" not in report and "after buying" not in report
    audit_unserved(report, demand - fullest.served)
    audit_purchase(folder, report, line, demand, fullest.served)
    audit_labels(folder, report)

    heaviest = max((weigh(folder, box, line) for box in today.boxes), default=None)
    return Findings(today.served.total(), fullest.served.total(), heaviest,
                    restricted_with_food(today, demand))


def audit_swaps(folder, line):
    """Audits a month with and without swaps, and checks that they never make today's plan worse."""
    without, found = audit(folder, line._replace(swaps=0)), audit(folder, line)
    reach = [(sum(plan.with_food.values()), plan.now) for plan in [without, found]]
    assert reach[0] <= reach[1], (folder, reach)
    return found


def audit_extra_boxes(folder, plain, report, title, line, item, left):
    """Checks the extras and the weights of the boxes under title, and returns how many get one."""
    given_out = 0
    for box, (heading, rows) in zip(sections(plain, title), sections(report, title), strict=True):
        groups, weight = recipients(heading), weigh(folder, box, line) + amount(item["weight"])
        suits_all = all(labels(diet) <= labels(item["suits"]) for diet in groups)
        can_take = sum(groups.values()) if suits_all and weight < amount(line.limit) else 0
        count = min(can_take, left - given_out)
        given_out += count
        if count == 0:
            assert (heading, rows) == box, (folder, heading)
            continue
        size = re.fullmatch(rf"Extra: 1 {re.escape(item['item'])} \((.*)\) in {count:,} of these "
                            r"boxes\.", rows[-1][0])[1]
        assert rows[:-1] == box[1] and amount(size) == amount(item["size"]), (folder, heading)
        at_most, weighs = re.search(r"Each weighs (at most )?(.*)\.$", heading).groups()
        assert bool(at_most) == (has_swaps(box[0]) or count < can_take), (folder, heading)
        assert is_shown(weighs, weight) and amount(weighs) < amount(line.limit), (folder, heading)
    return given_out


def audit_extra(folder, line, name):
    """Checks that an extra goes wherever it can, and changes nothing else in the report.

    Returns how many boxes get one, today and after buying.
    """
    plain, report = run(folder, line), run(folder, line, "--extra", name.upper())
    lots = [row for row in read(folder, "inventory") if row["item"] == name]
    order = Counter({item: whole(packages) for _, rows in sections(plain, ORDER)
                     for packages, item, _ in rows})
    plans, counts = [("Box ", "Reserved", "", Counter())], []
    if order:
        plans.append(("New box ", "After buying", " after buying", order))
    for title, reserves, when, bought in plans:
        used, _ = audit_boxes(folder, sections(plain, title), line)
        reserved, _ = audit_boxes(folder, sections(plain, reserves), line)
        left = sum(int(lot["packages"]) for lot in lots) + bought[name] - (used + reserved)[name]
        counts.append(audit_extra_boxes(folder, plain, report, title, line, lots[0], left))
        used[name] += counts[-1]
        audit_lots(folder, report, f"Packages to pull from each lot{when}:", used, reserved, bought)

    def the_rest(text):
        text = re.sub(r"(?m)^(Packages to pull.*\n)(  .*\n)*", r"\1", text)
        return re.sub(r"(?m) Each weighs .*(\n.*\n)(  .*\n)*", r"\1", text)

    if any(counts):
        plain = plain.replace(f"\n  {name}\n", "\n")
        plain = re.sub(r"\nThese weren't used.*\n(?!  )", "", plain)
    assert the_rest(report) == the_rest(plain), folder
    return counts
