#!/usr/bin/env python3
"""Audits the extras in the example and in the largest input, against the same without them.

It takes a minute or two. Run it in an empty folder, with the built program's path in PROGRAM.
"""
import os
import sys

sys.path.insert(0, os.path.join(os.path.dirname(os.path.abspath(__file__)), "..", "test"))

from auditor import Line, audit_extra
from months import EXAMPLE, largest_month

# The stew doesn't suit every diet, so some designs are passed over.
assert all(audit_extra(EXAMPLE, Line(4, "25 lb"), "Beef stew"))

largest_month("largest")
with open("largest/inventory.csv", "a") as file:
    file.write("coffee,coffee,8 oz,9 oz,a; b,100000000,2026-01-01\n")
assert all(audit_extra("largest", Line(8, "40 lb"), "coffee"))
