import ./samples { box, describe, lot, warehouse }
import ./serve { Scope, serve }

fn refined(given: Problem) -> List<Text> {
  var effort = Effort {}
  limits = Limits { patience: 300, max_steps: 10_000_000 }
  boxes = refine(serve(Draft.new(given), Scope {}, limits, edit effort), limits, edit effort)
  expect plan.is_valid(given, boxes.designs)
  describe(given, boxes.designs)
}

fn old_lot(food: Str, ounces: Int, packages: Int) -> Text {
  lot(food, ounces, packages, received: "2025-01-01")
}

test "a category is filled with different foods" {
  stock = [lot("rice", 4, 99), lot("oats", 4, 99), lot("pasta", 4, 99), lot("tuna", 12, 99)]
  expect refined(warehouse(stock, "general,10", 3))
    == ["[10]: 1 rice 4, 1 oats 4, 1 pasta 4, 1 tuna 12"]
}

test "two sizes of one food aren't variety" {
  stock = [lot("rice", 7, 99), lot("rice", 5, 99), lot("oats", 5, 99), lot("tuna", 12, 99)]
  expect refined(warehouse(stock, "general,10", 1)) == ["[10]: 1 rice 7, 1 oats 5, 1 tuna 12"]
}

test "older stock goes first" {
  stock = [
    lot("rice", 12, 99),
    old_lot("oats", 12, 99),
    old_lot("tuna", 12, 99),
    lot("beef", 12, 99),
  ]
  expect refined(warehouse(stock, "general,10", 3)) == ["[10]: 1 oats 12, 1 tuna 12"]
}

test "a spare design clears an old lot that's too small for the main box" {
  stock = [lot("rice", 12, 999), old_lot("oats", 12, 137), lot("tuna", 12, 999)]
  expect refined(warehouse(stock, "general,500", 2))
    == ["[137]: 1 oats 12, 1 tuna 12", "[363]: 1 rice 12, 1 tuna 12"]
}

test "an old sack isn't wasted on a small need" {
  stock = [lot("rice", 12, 99), old_lot("oats", 48, 99), lot("tuna", 12, 99)]
  expect refined(warehouse(stock, "general,10", 2)) == ["[10]: 1 rice 12, 1 tuna 12"]
}

test "no household is given up for older stock" {
  stock = [lot("rice", 12, 10), old_lot("oats", 12, 9), lot("tuna", 12, 99)]
  expect refined(warehouse(stock, "general,10", 1)) == ["[10]: 1 rice 12, 1 tuna 12"]
}

test "boxes that become the same make room for a reserved one, even if the search has no time" {
  stock = [
    lot("pasta", 12, 99, "", received: "2025-01-01"),
    lot("oats", 12, 99, ""),
    lot("rice", 12, 2),
    lot("tuna", 12, 99),
  ]
  given = warehouse(stock, "general,10 gf,2", 2)
  start = Draft.of(given, [box([5, 0], 0, 3), box([5, 0], 1, 3), box([0, 2], 2, 3, false)])
  var effort = Effort {}
  designs = refine(start, Limits { patience: 0, max_steps: 0 }, edit effort).designs
  expect describe(given, plan.packed(designs))
    == ["[0, 2]: 1 rice 12, 1 tuna 12", "[10, 0]: 1 pasta 12, 1 tuna 12"]
}

test "a swap isn't used for variety, to waste less or to save a design" {
  varied = [lot("rice", 6, 99), lot("oats", 6, 5), lot("pasta", 6, 5), lot("tuna", 12, 99)]
  expect refined(warehouse(varied, "general,10", 1, max_swaps: 3)) == ["[10]: 2 rice 6, 1 tuna 12"]

  uneven = [lot("rice", 12, 6), lot("oats", 20, each(4, 10)), lot("tuna", 12, 99)]
  expect refined(warehouse(uneven, "general,10", 2, max_swaps: 3))
    == ["[4]: 1 oats 20, 1 tuna 12", "[6]: 1 rice 12, 1 tuna 12"]
}

test "no more swaps are kept than it takes to feed as many" {
  stock = [lot("rice", 12, 3), lot("oats", 12, 4), lot("pasta", 20, 6), lot("tuna", 12, 10)]
  expect refined(warehouse(stock, "general,20", 1, max_swaps: 3))
    == ["[10]: 1 oats 12 in 4 or 1 pasta 20 in 6, 1 tuna 12"]
}
