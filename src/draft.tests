import ./samples { describe, swapping_box, swapping_month }

test "a choice that no box gets any more drops out" {
  given = swapping_month("general,20")
  var boxes = Draft.of(given, [swapping_box([7], [(0, 2), (1, 5)], [(2, 7)])])
  boxes.adjust(0, 0, -3)
  expect describe(given, boxes.designs) == ["[4]: 1 oats 12, 1 tuna 12"]
  expect boxes.left == [5, 1, 3, 2]
}

test "a design that leaves the line is reserved without swaps" {
  given = swapping_month("general,1 gf,3 veg,4")
  var boxes = Draft.of(given, [swapping_box([1, 3, 4], [(0, 5), (1, 3)], [(2, 6), (3, 2)])])
  boxes.reserve(0)
  expect plan.is_valid(given, boxes.designs) and boxes.served() == 0
  expect describe(given, boxes.designs) == [
    "[0, 0, 1]: 1 oats 12, 1 tofu 12",
    "[0, 0, 1]: 1 oats 12, 1 tuna 12",
    "[0, 3, 2]: 1 rice 12, 1 tuna 12",
  ]
}
