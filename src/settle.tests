import ./plan
import ./problem { Problem }
import ./samples { describe, lot, swapping_box, warehouse }

// Adds a design for each diet and count in turn, and describes the result.
fn settled(given: Problem, wanted: [(Size, Int)]) -> List<Text>? {
  var boxes = Draft.new(given), effort = Effort {}
  for (diet, count) in wanted {
    at = boxes.open()
    boxes.adjust(at, diet, count)
    if not settle(edit boxes, at, edit effort) { return none }
  }

  expect plan.is_valid(given, boxes.designs)
  for index, item in given.items {
    expect boxes.left[index] == item.stock() - plan.packages_used(boxes.designs, index)
  }

  describe(given, boxes.designs)
}

test "odd sizes are combined" {
  given = warehouse([lot("rice", 7, 5), lot("oats", 5, 5), lot("tuna", 12, 9)], "general,9", 1)
  expect settled(given, [(0, 5)]) == ["[5]: 1 rice 7, 1 oats 5, 1 tuna 12"]
  expect settled(given, [(0, 6)]) is none
}

test "a box gives up the food that another has to have" {
  stock = [lot("rice", 12, 4), lot("pasta", 16, 4, "veg"), lot("tuna", 12, 8)]
  expect settled(warehouse(stock, "general,4 gf,4", 2), [(0, 4), (1, 4)])
    == ["[0, 4]: 1 rice 12, 1 tuna 12", "[4, 0]: 1 pasta 16, 1 tuna 12"]
}

test "a box takes more food than it needs if that's lighter" {
  stock = [lot("rice", 12, 4), lot("tuna", 12, 4, weight: 20), lot("beef", 16, 4)]
  expect settled(warehouse(stock, "general,4", 1, 29), [(0, 4)]) == ["[4]: 1 rice 12, 1 beef 16"]
  expect settled(warehouse(stock, "general,4", 1, 28), [(0, 4)]) is none
}

test "a food that's approved for two categories is counted once" {
  given = warehouse([lot("beans", 12, 5)], "general,3", 1)
  expect settled(given, [(0, 2)]) == ["[2]: 1 beans 12, 1 beans 12"]
  expect settled(given, [(0, 3)]) is none
}

test "a design does without the swaps that are withheld from it" {
  stock = [lot("rice", 12, 5), lot("oats", 12, 9), lot("tuna", 12, 9)]
  given = warehouse(stock, "general,9", 1, max_swaps: 1)
  (withheld, grains) = each((0, "1 rice 12 in 5 or 1 oats 12 in 4"), (1, "1 oats 12"))
  var boxes = Draft.of(given, [swapping_box([9], [(0, 5), (1, 4)], [(2, 9)])]), effort = Effort {}
  expect settle(edit boxes, 0, edit effort, withheld)
  expect describe(given, boxes.designs) == ["[9]: {grains}, 1 tuna 12"]
}
