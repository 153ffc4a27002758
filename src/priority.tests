import ./samples { box, lot, swapping_box, warehouse }

fn month() -> Problem {
  stock = [
    lot("rice", 12, 5),
    lot("pasta", 12, 99, "veg"),
    lot("tuna", 12, 99, "gf"),
    lot("tofu", 12, 99, "veg"),
    lot("beef", 12, 99, ""),
  ]
  warehouse(stock, "general,9 gf,4 veg,4", 2)
}

// Returns the diet, and how many of its households are owed food.
fn owed(promised: [Design], designs: [Design]) -> (Size, Size)? {
  find_debt(month(), promised, designs).map(debt => (debt.diet, debt.households))
}

test "a diet is owed the food in general boxes that would make more of a box on the line" {
  expect owed([], [box([0, 2, 0], 0, 2), box([3, 0, 0], 0, 4)]) == (1, 2)

  vegetarian = box([0, 0, 4], 1, 3, false)
  expect owed([], [box([0, 4, 0], 0, 2), box([1, 0, 0], 0, 4), vegetarian]) is none
  expect owed([], [box([0, 2, 0], 0, 2), box([0, 0, 3], 0, 3), box([0, 0, 1], 1, 3, false)]) is none
}

test "a diet is owed a plain box that was never promised, and isn't on the line" {
  expect owed([], [box([5, 0, 0], 0, 4)]) == (1, 4)
  expect owed([], [box([0, 2, 0], 0, 2), box([0, 0, 3], 0, 3)]) == (2, 1)
}

test "a diet that lost its food to general boxes is owed it, even if another diet gained" {
  expect owed([box([0, 4, 0], 0, 2)], [box([0, 0, 4], 1, 3), box([5, 0, 0], 0, 4)]) == (1, 4)
}

test "a diet isn't owed the food that another restricted diet has" {
  promised = [box([0, 4, 0], 0, 2)]
  vegetarian = box([0, 0, 4], 0, 3, each(true, false))
  expect owed(promised, [vegetarian]) == (1, 1)
  expect owed(promised, [vegetarian, box([0, 1, 0], 0, 2, false)]) is none
}

test "sharing a design doesn't keep a scarce choice from a diet that has nothing" {
  expect owed([], [swapping_box([3, 0, 4], [(0, 5), (1, 2)], [(3, 7)])]) == (1, 3)
  expect owed([], [swapping_box([0, 0, 4], [(0, 3), (1, 1)], [(3, 4)])]) == (1, 2)
}

test "a diet is owed any mix of a box on the line" {
  stock = [lot("rice", 12, 1), lot("tuna", 12, 9), lot("beans", 12, 9), lot("beef", 12, 9, "")]
  given = warehouse(stock, "general,9 gf,9", 2, max_swaps: 1)
  debt = find_debt(given, [], [swapping_box([0, 2], [(0, 1), (2, 1)], [(1, 2)])])
  expect debt?.households == 7 and debt?.entries == box([], 2, 1).entries.reversed()
}
