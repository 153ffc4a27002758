#!/usr/bin/env python3
"""Audits swaps on the largest input and on many small months, against the same with no swaps.

It takes several minutes. Run it in an empty folder, with the built program's path in PROGRAM.
"""
import os
import random
import sys

sys.path.insert(0, os.path.join(os.path.dirname(os.path.abspath(__file__)), "..", "test"))

from auditor import Line, audit_swaps
from months import largest_month, uneven_month

everyone = largest_month("largest")
now, later, _, _ = audit_swaps("largest", Line(8, "40 lb", swaps=4))
assert now >= everyone * 0.75 and later == everyone, (now, later)

for seed in range(40):
    folder = f"month {seed}"
    audit_swaps(folder, uneven_month(folder, random.Random(seed)))
