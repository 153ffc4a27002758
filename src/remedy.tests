import ./samples { box, lot, warehouse }

test "the stock that's awaited is for restricted households with nothing today" {
  stock = [lot("rice", 12, 99), lot("oats", 12, 99), lot("tuna", 12, 4), lot("tofu", 12, 0)]
  given = warehouse(stock, "general,9 gf,10", 2)
  today = [box([0, 4], 0, 2, each(true, false))]
  expect awaited(given, today, [box([0, 4], 0, 2), box([9, 6], 1, 3)]) == [0, 6, 0, 6]
  expect awaited(given, today, [box([9, 4], 1, 3)]) == [0, 0, 0, 0]
}
