#!/usr/bin/env python3
"""Audits the reports for months in which the diets compete for the line."""
from auditor import Line, audit
from months import crowded_month, rival_month

for seed in range(40):
    crowded_month(f"month {seed}", seed)
    audit(f"month {seed}", Line(1 + seed % 3, "5 lb"))
    rival_month(f"rivals {seed}", seed)
    audit(f"rivals {seed}", Line(1 + seed % 2, "5 lb"))
