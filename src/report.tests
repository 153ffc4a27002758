import ./by_ounce_model { Month }
import ./planner
import ./samples { lot, swapping_box, warehouse }
import ./search { Limits }

fn read(text: Str) -> Quantity { Quantity.read(text) else panic("{text} is a quantity") }

test "a box is never shown as weighing the lifting limit" {
  expect box_weight(read("25 lb"), 0.9997) == "24.99 lb"
  expect box_weight(read("25 lb"), 0.9999) == "24.9975 lb"
  expect box_weight(read("25 lb"), 0.999_999_999) == "24.9999 lb"
}

test "a box is never shown as providing less than the minimum" {
  expect amount_provided(read("0.454 kg"), 1.0) == "0.454 kg"
  expect amount_provided(read("0.454 kg"), 1.01) == "0.46 kg"
  expect amount_provided(read("12 oz"), 0.7 + 0.2 + 0.1) == "12 oz"  // That sum is just under 1.
}

test "choices are in inventory order, with the least that they provide and the most they weigh" {
  stock = [lot("rice", 5, 2000), lot("pasta", 8, 2000), lot("oats", 4, 2000), lot("tuna", 12, 2000)]
  given = warehouse(stock, "general,1500", 1, 100, max_swaps: 1)
  var design = swapping_box([1500], [(2, 1200), (0, 300)], [(3, 1500)])
  design.entries.push(plan.Entry { item: 1, category: 0, packages: 1 })
  expected = """

    Box 1: pack 1,500 (1,500 for general). Each weighs at most 25 oz.
      Category  Packages  Item      Size  Boxes  Provides  Minimum
      grains           1  rice 5    5 oz    300     12 oz    12 oz
                    or 1  oats 4    4 oz  1,200
                       1  pasta 8   8 oz  1,500
      protein          1  tuna 12  12 oz  1,500     12 oz    12 oz

    """
  expect boxes(Plan.checked(given, [design]), "Box", read("100 oz"), none) == expected
}

test "it says that no box stays under the limit only if that's so, and otherwise serves everyone" {
  set_time_limit(120s)
  month = Month.tight(each(200..400))
  outcome = planner.make_plans(month.problem(), Limits { patience: 10, max_steps: 100_000 })
  has_box = month.has_box(0)
  expect (outcome.remedy?.plan else outcome.plan).served()
    == if has_box { month.households[0] } else { 0 }
  expect report(outcome, read("{month.limit} oz"), none).contains("no box was found") == not has_box
}

test "it doesn't say that there's no box if the search gave up" {
  set_time_limit(120s)

  // Every package is an even number of ounces, and the limit only allows an odd number.
  var stock = List.filled_by(20, at => lot("rice", 1000 + 2 * at * at, 0))
  stock.push(lot("tuna", 600_001, 0))
  given = warehouse(stock.map(row => row[..]), "general,1", 1, 1_200_003, minimum_oz: 600_001)
  expect obstacle(given, 0).starts_with("there may be a box for them")
}
