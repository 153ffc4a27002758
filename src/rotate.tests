import ./plan { Design }
import ./samples { describe, lot, swapping_box, warehouse }

fn dated(food: Str, ounces: Int, packages: Int, month: Int) -> Text {
  lot(food, ounces, packages, received: "2026-0{month}-01")
}

// Ten households get these grains, and tuna, which is put last in the inventory.
fn rotated(grains: [Text], choices: [(Size, Size)], max_swaps: Size, to_leave: [Int] = []) -> Text {
  stock = grains + [lot("tuna", 12, 10)]
  given = warehouse(stock.map(row => row[..]), "general,10", 1, 60, max_swaps)
  var boxes = Draft.of(given, [swapping_box([10], choices, [(given.items.size - 1, 10)])])
  wanted = List.filled_by(given.items.size, item => to_leave.get(item) else 0)
  rotate(edit boxes, wanted, Limits { patience: 0, max_steps: 1_000_000 })
  expect plan.is_valid(given, boxes.designs)
  copy describe(given, boxes.designs)[0].trim_prefix("[10]: ").trim_suffix(", 1 tuna 12")
}

test "a slot's older stock goes first, lot by lot, even if its packages are larger" {
  grains = [dated("rice", 20, 3, 1), dated("rice", 20, 9, 3), dated("oats", 12, 5, 2)]
  expect rotated(grains, [(0, 9), (1, 1)], 1) == "1 rice 20 in 5 or 1 oats 12 in 5"

  plenty = [dated("rice", 20, 3, 1), dated("rice", 20, 9, 3), dated("oats", 12, 9, 2)]
  expect rotated(plenty, [(0, 1), (1, 9)], 1) == "1 rice 20 in 3 or 1 oats 12 in 7"
}

test "a swap is dropped unless it brings up older stock" {
  grains = [dated("rice", 16, 10, 2), dated("oats", 12, 4, each(2, 3))]
  expect rotated(grains, [(0, 6), (1, 4)], 1) == "1 rice 16"
}

test "a spare swap goes to the older stock that does most good" {
  grains = [dated("rice", 12, 10, 3), dated("oats", 12, 2, 1), dated("pasta", 6, 10, 1)]
  expect rotated(grains, [(0, 10)], 0) == "1 rice 12"
  expect rotated(grains, [(0, 10)], 1) == "1 rice 12 in 5 or 2 pasta 6 in 5"
  expect rotated(grains, [(0, 10)], 2) == "1 rice 12 in 3 or 1 oats 12 in 2 or 2 pasta 6 in 5"
}

test "a swap isn't added just to waste less, nor to waste an old sack" {
  expect rotated([dated("rice", 20, 10, 2), dated("oats", 12, 4, 2)], [(0, 10)], 1) == "1 rice 20"
  expect rotated([dated("rice", 12, 10, 2), dated("oats", 40, 4, 1)], [(0, 10)], 1) == "1 rice 12"
}

test "leaving stock comes ahead of age and waste, but not of the lifting limit" {
  (ounces, expected) = each((40, "1 rice 12 in 7 or 1 oats 40 in 3"), (49, "1 rice 12"))
  grains = [dated("rice", 12, 10, 1), dated("oats", ounces, 4, 2)]
  expect rotated(grains, [(0, 10)], 1, [3]) == expected
}

test "a slot with thousands of choices is cut down to the oldest that it needs" {
  packets = List.filled_by(3000, at => "packet {at},rice,12 oz,12 oz,,2,2026-0{1 + at % 2}-01")
  stock = packets + [lot("tuna", 12, 3000)]
  given = warehouse(stock.map(row => row[..]), "general,3000", 1, max_swaps: 9999)
  choices = List<(Size, Size)>.filled_by(3000, at => (at, 1))
  var boxes = Draft.of(given, [swapping_box([3000], choices, [(3000, 3000)])])
  rotate(edit boxes, List.filled(3001, 0), Limits { patience: 0, max_steps: 0 })
  expect boxes.swaps() == 1499 and boxes.designs[0].slots[0].choices.all(one => one.item % 2 == 0)
}
