import ./samples { box, lot, swapping_box, warehouse }

test "the stock that's awaited is for restricted households with nothing today" {
  stock = [lot("rice", 12, 99), lot("oats", 12, 99), lot("tuna", 12, 4), lot("tofu", 12, 0)]
  given = warehouse(stock, "general,9 gf,10", 2)
  today = [box([0, 4], 0, 2, each(true, false))]
  expect awaited(given, today, [box([0, 4], 0, 2), box([9, 6], 1, 3)]) == [0, 6, 0, 6]
  expect awaited(given, today, [box([9, 4], 1, 3)]) == [0, 0, 0, 0]
}

test "households that wait are counted as getting the choice that's bought" {
  stock = [lot("rice", 12, 6), lot("oats", 12, 0), lot("tuna", 12, 99)]
  given = warehouse(stock, "gf,10", 1, max_swaps: 1)
  after = [swapping_box([10], [(0, 6), (1, 4)], [(2, 10)])]
  expect awaited(given, [box([5], 0, 2)], after) == [1, 4, 5]
}
