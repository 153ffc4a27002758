#!/usr/bin/env python3
"""Audits the reports for the example."""
from auditor import Line, audit
from months import EXAMPLE

# `least` is 1% under what the search reaches, so that a change can't quietly make it worse.
for designs, limit, least in [(1, "25 lb", 626), (4, "25 lb", 1141), (6, "17 lb", 599)]:
    now, later, _, with_food = audit(EXAMPLE, Line(designs, limit))
    assert now >= least and later == 1255, (designs, now, later)

    # No plan does better, since the soy milk makes only 46 boxes.
    assert with_food == {"vegetarian": 120, "gluten-free": 75, "dairy-free": 46}, with_food
