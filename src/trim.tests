import ./planner
import ./samples { box, describe, lot, warehouse }

const limits = planner.search_limits(1)

test "it leaves the food that's kept for a restricted household on the shelf" {
  stock = [lot("rice", 12, 10), lot("oats", 12, 8), lot("pasta", 12, 0), lot("tuna", 12, 99)]
  given = warehouse(stock, "general,10 gf,5", 1)
  var boxes = Draft.of(given, [box([10, 0], 2, 3)])
  expect trim(edit boxes, [box([0, 5], 0, 3, false)], limits)
  expect describe(given, boxes.designs) == ["[10, 0]: 1 oats 12, 1 tuna 12"]
  expect not trim(edit boxes, [box([0, 5], 0, 3, false)], limits)
}

test "a category is reworked again once another has freed some weight" {
  stock = [
    lot("rice", 12, 0),
    lot("oats", 16, 10),
    lot("beef", 12, 0, weight: 17),
    lot("tuna", 12, 10),
  ]
  given = warehouse(stock, "general,10", 1, 30)
  var boxes = Draft.of(given, [box([10], 0, 2)])
  expect trim(edit boxes, [], limits)
  expect describe(given, boxes.designs) == ["[10]: 1 oats 16, 1 tuna 12"]
}

test "each design is reworked, with only what suits its households" {
  stock = [lot("rice", 12, 0), lot("pasta", 12, 99, ""), lot("oats", 12, 4), lot("tuna", 12, 99)]
  given = warehouse(stock, "general,10 gf,5", 2)
  var boxes = Draft.of(given, [box([0, 5], 0, 3), box([10, 0], 0, 3)])
  expect trim(edit boxes, [], limits)
  expect describe(given, boxes.designs)
    == ["[0, 5]: 1 oats 12, 1 tuna 12", "[10, 0]: 1 pasta 12, 1 tuna 12"]
}

test "a slot takes as many choices as the design has swaps for" {
  stock = [lot("rice", 12, 0), lot("oats", 8, 7), lot("pasta", 16, 4), lot("tuna", 12, 99)]
  (max_swaps, grains) = each(
    (1, "2 oats 8 in 6 or 1 pasta 16 in 4"),
    (2, "1 rice 12 in 2 or 2 oats 8 in 4 or 1 pasta 16 in 4"),
  )
  given = warehouse(stock, "general,10", 1, max_swaps: max_swaps)
  var boxes = Draft.of(given, [box([10], 0, 3)])
  expect trim(edit boxes, [], limits)
  expect describe(given, boxes.designs) == ["[10]: {grains}, 1 tuna 12"]
}

expect [0, 1, 2, 5].map(swaps => layouts([0, 1, 2, 3, 4, 5], swaps).size) == [1, 16, 81, 203]
