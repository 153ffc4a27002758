// Rules 11 and 12, in generated months.
import time
import ../every_plan_model { Tiny }
import ../months { uneven_month }
import ../plan { Design, restricted_households }
import ../planner { make_plans, search_limits }
import ../planning { quick }
import ../problem { Lot, Problem }
import ../search { Limits }

fn swaps_in(designs: [Design]) -> Int { designs.sum(design => design.swaps()) }

test "with swaps, no design serves more or needs a smaller order, nor does so with fewer swaps" {
  set_time_limit(120s)
  expect_best_swaps(Tiny.with_swaps(each(0..80), each(1, 2, 4)), quick)
}

test "swaps are found that need two categories to change together" {
  set_time_limit(120s)
  expect_best_swaps(Tiny.with_swaps(each(84, 145, 216, 355, 386, 532), 2), search_limits(1))
}

fn expect_best_swaps(tiny: Tiny, limits: Limits) {
  // With the stock all of one age, no swap can be for older stock.
  var given = tiny.problem()
  for edit item in given.items {
    item.lots =
      item.lots.map(one => Lot { ..one, received: time.Date { year: 2026, month: 1, day: 1 } })
  }

  outcome = make_plans(given, limits)
  served = outcome.plan.served()
  expect served == 0 or tiny.least_with_swaps(served) == (0, swaps_in(outcome.plan.designs))
  if served == given.households() { return }
  expect tiny.least_with_swaps(served + 1)?.0 != 0

  order = outcome.remedy.map(found => {
    ([0, 1, 2, 3, 4].sum(at => found.purchases[at] * tiny.ounces(at)), swaps_in(found.plan.designs))
  })

  expect order == tiny.least_with_swaps(given.households())
}

// `make_plans` panics if one of its plans breaks a rule, so this tests all of those too.
fn expect_swaps_help(given: Problem, limits: Limits) {
  (outcome, unswapped) = (make_plans(given, limits), make_plans(given.without_swaps(), limits))
  expect (restricted_households(given, outcome.plan.designs), outcome.plan.served())
    >= (restricted_households(given, unswapped.plan.designs), unswapped.plan.served())

  fullest = plan.packed((outcome.remedy?.plan else outcome.plan).designs)
  expect fullest.is_empty() or plan.households_of_diet(fullest, 0) == given.diets[0].households
  if outcome.remedy is some(found) {
    expect found.plan.served() > outcome.plan.served() and found.purchases.sum() > 0
  }
}

test "swaps never make today's plan worse, and buying still serves every general household" {
  set_time_limit(120s)
  expect_swaps_help(uneven_month(each(0..600)), Limits { ..quick, patience: each(0, 10) })
}
