import ./samples { box, lot, swapping_box, warehouse }

// Every box has 12 oz of grains and 12 oz of protein. Only the tuna's can weighs anything.
fn month(extra: Str, max_designs: Size, limit_oz: Size = 1000) -> Problem {
  stock = [
    lot("rice", 12, 20),
    lot("tofu", 12, 20),
    lot("tuna", 12, 20, "gf", weight: 14),
    copy extra,
  ]
  warehouse(stock, "general,6 veg,4", max_designs, limit_oz, max_swaps: 1)
}

fn boxes_with(item: Size, given: Problem, designs: [Design]) -> List<Size> {
  Extra(Plan.checked(given, copy designs), item).boxes
}

test "the first design's boxes get an extra first, and no box gets two" {
  designs = [box([6, 0], 0, 2), box([0, 4], 0, 1)]
  (packages, first, second) = each((0, 0, 0), (5, 5, 0), (6, 6, 0), (7, 6, 1), (99, 6, 4))
  expect boxes_with(3, month(lot("coffee", 8, packages), 2), designs).map(n => Int(n))
    == [first, second]
}

test "an extra is never taken from a box or from reserved food" {
  given = warehouse(
    [lot("rice", 12, 13), lot("tofu", 12, 4), lot("tuna", 12, 6, "gf")],
    "general,6 veg,4",
    1,
  )
  designs = [box([0, 4], 0, 1, is_packed: false), box([6, 0], 0, 2)]
  expect boxes_with(0, given, designs) == [3]
  expect boxes_with(each(1, 2), given, designs) == [0]
}

test "a design gets no extra that any of its households can't eat" {
  given = month(lot("stew", 8, 99, ""), 2)
  expect boxes_with(3, given, [box([0, 4], 0, 1), box([6, 0], 0, 2)]) == [0, 6]
  expect boxes_with(3, given, [box([6, 4], 0, 1)]) == [0]
}

test "an extra never brings a box to the lifting limit" {
  designs = [box([6, 0], 0, 2), box([0, 4], 0, 1)]
  var given = month(lot("coffee", 8, 5), 2)
  full = designs[0].weight(given) + given.items[3].weight
  given.line.lifting_limit = full
  expect boxes_with(3, given, designs) == [0, 4]
  given.line.lifting_limit = full + 1
  expect boxes_with(3, given, designs) == [5, 0]
  given.line.empty_box = 1
  expect boxes_with(3, given, designs) == [0, 4]
}

test "a design with swaps gets an extra only if its heaviest mix can take one" {
  designs = [swapping_box([6, 0], [(0, 6)], [(1, 5), (2, 1)]), box([0, 4], 0, 1)]
  expect boxes_with(3, month(lot("coffee", 8, 99), 2, limit_oz: 34), designs) == [0, 4]
  expect boxes_with(3, month(lot("coffee", 8, 99), 2, limit_oz: 35), designs) == [6, 4]
}
