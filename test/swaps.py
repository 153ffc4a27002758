#!/usr/bin/env python3
"""Audits the reports for the example and for small months, with swaps."""
import random

from auditor import Line, audit
from months import EXAMPLE, uneven_month

now, later, _, with_food = audit(EXAMPLE, Line(2, "25 lb", swaps=4))
assert now >= 1080 and later == 1255, (now, later)
assert with_food == {"vegetarian": 120, "gluten-free": 75, "dairy-free": 46}, with_food

for seed in range(2, 8):
    folder = f"month {seed}"
    audit(folder, uneven_month(folder, random.Random(seed)))
