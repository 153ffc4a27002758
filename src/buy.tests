import ./every_plan_model { Tiny }
import ./planner
import ./samples { lot, warehouse }

const limits = planner.search_limits(1)

// Returns how many households are served, and what's bought for them.
fn bought(given: Problem) -> (Int, List<Text>) {
  var effort = Effort {}, order = List<Text>()
  boxes = serve_by_buying(Draft.new(given), limits, edit effort)
  for item, left in boxes.left {
    if left < 0 { order.push("{-left} {given.items[item].name}") }
  }

  (boxes.served(), order)
}

test "it buys what completes the odd packages in stock" {
  stock = [lot("rice", 8, 100), lot("oats", 4, 0), lot("pasta", 12, 0), lot("tuna", 12, 100)]
  expect bought(warehouse(stock, "general,100", 1)) == (100, ["100 oats 4"])
}

test "it spreads households over the designs to use up the stock" {
  stock = [lot("rice", 12, 613), lot("oats", 16, 251), lot("tuna", 12, 1000)]
  expect bought(warehouse(stock, "general,1000", 2)) == (1000, ["136 rice 12"])
}

test "it buys only food that suits, and that can be lifted" {
  stock = [
    lot("pasta", 12, 50, ""),
    lot("rice", 12, 0, weight: 30),
    lot("oats", 16, 0),
    lot("tuna", 12, 50),
  ]
  expect bought(warehouse(stock, "gf,10", 1, 40)) == (10, ["10 oats 16"])
}

test "a diet that no listed item suits stays short" {
  stock = [lot("pasta", 12, 0, ""), lot("tuna", 12, 50)]
  expect bought(warehouse(stock, "general,7 gf,10", 2)) == (7, ["7 pasta 12"])
}

test "if two diets can't share the only box, the larger gets it" {
  stock = [lot("pasta", 12, 0, "veg"), lot("rice", 12, 0, "gf"), lot("tofu", 12, 50)]
  expect bought(warehouse(stock, "veg,7 gf,10", 1)) == (10, ["10 rice 12"])
}

test "in a tiny warehouse, no smaller purchase serves everyone" {
  set_time_limit(120s)
  expect_least_purchase(Tiny.new(each(0..200)))
}

test "when diets overlap and compete, no smaller purchase serves everyone" {
  set_time_limit(120s)
  expect_least_purchase(Tiny.with_diets(each(0..40), each(1, 2, 3)))
}

fn expect_least_purchase(tiny: Tiny) {
  given = tiny.problem()
  var effort = Effort {}
  boxes = serve_by_buying(Draft.new(given), limits, edit effort)
  var ounces = 0
  for item, left in boxes.left { ounces += max(-left, 0) * tiny.ounces(item) }
  is_closed = boxes.served() == given.households()
  expect (if is_closed { ounces } else { none }) == tiny.least_purchase()
}

test "it swaps in the stock that's there before buying more" {
  stock = [lot("rice", 16, 30), lot("oats", 12, 20), lot("pasta", 20, 25), lot("tuna", 12, 100)]
  (max_swaps, order) =
    each((0, "80 oats 12"), (1, "50 oats 12"), (2, "25 oats 12"), (9, "25 oats 12"))
  expect bought(warehouse(stock, "general,100", 1, max_swaps: max_swaps)) == (100, [order])
}

test "a swap goes to the category in which it saves the most" {
  stock = [lot("rice", 12, 70), lot("oats", 12, 30), lot("tuna", 12, 60), lot("beef", 12, 40)]
  expect bought(warehouse(stock, "general,100", 1, max_swaps: 1)) == (100, ["30 rice 12"])
}
