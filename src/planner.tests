import time
import ./by_ounce_model { Month }
import ./every_plan_model { Tiny }
import ./input
import ./months { uneven_month }
import ./planning { hasty, planned, quick, remedied }
import ./problem { Lot, PackingLine, Problem }
import ./samples { lot }

fn swaps_in(designs: [Design]) -> Int { designs.sum(design => design.swaps()) }

test "with swaps, no design serves more or needs a smaller order, nor does so with fewer swaps" {
  set_time_limit(120s)
  expect_best_swaps(Tiny.with_swaps(each(0..80), each(1, 2, 4)), quick)
}

test "swaps are found that need two categories to change together" {
  set_time_limit(120s)
  expect_best_swaps(Tiny.with_swaps(each(84, 145, 216, 355, 386, 532), 2), search_limits(1))
}

fn expect_best_swaps(tiny: Tiny, limits: Limits) {
  // With the stock all of one age, no swap can be for older stock.
  var given = tiny.problem()
  for edit item in given.items {
    item.lots =
      item.lots.map(one => Lot { ..one, received: time.Date { year: 2026, month: 1, day: 1 } })
  }

  outcome = make_plans(given, limits)
  served = outcome.plan.served()
  expect served == 0 or tiny.least_with_swaps(served) == (0, swaps_in(outcome.plan.designs))
  if served == given.households() { return }
  expect tiny.least_with_swaps(served + 1)?.0 != 0

  order = outcome.remedy.map(found => {
    ([0, 1, 2, 3, 4].sum(at => found.purchases[at] * tiny.ounces(at)), swaps_in(found.plan.designs))
  })

  expect order == tiny.least_with_swaps(given.households())
}

// `make_plans` panics if one of its plans breaks a rule, so this tests all of those too.
fn expect_swaps_help(given: Problem, limits: Limits) {
  (outcome, unswapped) = (make_plans(given, limits), make_plans(given.without_swaps(), limits))
  expect (restricted_households(given, outcome.plan.designs), outcome.plan.served())
    >= (restricted_households(given, unswapped.plan.designs), unswapped.plan.served())

  fullest = plan.packed((outcome.remedy?.plan else outcome.plan).designs)
  expect fullest.is_empty() or plan.households_of_diet(fullest, 0) == given.diets[0].households
  if outcome.remedy is some(found) {
    expect found.plan.served() > outcome.plan.served() and found.purchases.sum() > 0
  }
}

test "swaps never make today's plan worse, and buying still serves every general household" {
  set_time_limit(120s)
  expect_swaps_help(uneven_month(each(0..600)), Limits { ..quick, patience: each(0, 10) })
}

test "a swap isn't used if rule 6 would count both of its choices as in one general box" {
  // With the tofu in a general box, so is one of the beans, and the two make a gluten-free box.
  stock = [
    lot("rice", 12, 9, "veg"),
    lot("beans", 12, 2),
    lot("tofu", 12, 1, weight: 13),
    lot("apples", 12, 9, "veg"),
    lot("pears", 12, 9, "gf"),
  ]
  rates = [
    "rice,grains", "beans,grains", "beans,protein", "tofu,protein", "apples,fruit", "pears,fruit",
  ]
  files = input.Files {
    requirements: "category,minimum\ngrains,12 oz\nprotein,12 oz\nfruit,12 oz",
    equivalents: "food,category,amount,counts_as\n"
      + rates.map(row => "{row},1 oz,1 oz").join("\n"),
    inventory: "item,food,size,weight,suits,packages,received\n" + stock.join("\n"),
    households: "diet,households\ngeneral,1\nveg,2\ngf,1",
  }

  line = PackingLine { max_designs: 1, max_swaps: 1, lifting_limit: 2_000_000_000, empty_box: 0 }
  given = input.read_input(files, line).problem
  expect planned(given) == (["[0, 2, 0]: 1 rice 12, 1 beans 12, 1 apples 12"], [])
  expect remedied(given)?.0 == [0, 1, 0, 0, 0]
}

test "however tight the limit, one design serves as many as any box could" {
  set_time_limit(120s)
  month = Month.tight_today(each(0..150))
  expect make_plans(month.problem(), hasty).plan.served() == month.most_today(0)
}

test "however tight the limit, a restricted diet gets its boxes ahead of general households" {
  set_time_limit(120s)
  var month = Month.tight_today(each(150..250))
  month.households = [5, month.households[0]]
  for edit product in month.products { product.marks = 1 }
  designs = make_plans(month.problem(), hasty).plan.designs
  expect plan.households_of_diet(plan.packed(designs), 1) == month.most_today(1)
}
