import ./every_plan_model { Tiny }
import ./samples { describe, lot, warehouse }

fn best(given: Problem) -> Text { describe(given, [best_design(given)])[0] }

test "the plain box is the one that serves the most of one restricted diet" {
  stock = [
    lot("rice", 12, 3),
    lot("oats", 8, 15, "veg"),
    lot("pasta", 12, 99, ""),
    lot("tofu", 12, 99),
  ]
  expect best(warehouse(stock, "general,50 gf,9 veg,9", 1)) == "[0, 0, 7]: 2 oats 8, 1 tofu 12"
  expect best(warehouse(stock, "general,50 gf,9 veg,5", 1)) == "[0, 0, 5]: 2 oats 8, 1 tofu 12"
  expect best(warehouse(stock, "general,50 gf,9 veg,9", 1, 28)) == "[0, 3, 0]: 1 rice 12, 1 tofu 12"
  expect best(warehouse(stock, "general,50 gf,0 halal,9", 1)) == "[0, 0, 0]: "
}

test "the plain box follows the rules" {
  given = Tiny.with_diets(each(0..300), 1).problem()
  design = best_design(given)
  expect design.count() == 0 or plan.is_valid(given, [design])
}
