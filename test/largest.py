#!/usr/bin/env python3
"""Audits the report for the largest input."""
from auditor import Line, audit
from months import largest_month

everyone = largest_month("largest")
now, later, _, with_food = audit("largest", Line(8, "40 lb"))
assert now >= everyone * 0.7 and later == everyone, (now, later)
assert sum(with_food.values()) == everyone - 100_000_000, with_food
