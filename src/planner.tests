import time
import ./by_ounce_model { Gap, Month }
import ./every_plan_model { Product, Tiny }
import ./input
import ./months { rival_diets, uneven_month }
import ./planning { hasty, planned, quick, remedied }
import ./problem { Lot, PackingLine, Problem }
import ./samples { lot, warehouse }

test "reserved food stays reserved after buying, if its households still have no box" {
  stock = [lot("rice", 12, 50), lot("tofu", 12, 99, "veg"), lot("tuna", 12, 10, "gf")]
  given = warehouse(stock, "general,50 gf,10 veg,10", 1)
  reserved: List<Text> = ["[0, 10, 0]: 1 rice 12, 1 tuna 12"]
  expect planned(given) == (["[30, 0, 10]: 1 rice 12, 1 tofu 12"], reserved)
  expect remedied(given) == ([20, 0, 0], ["[50, 0, 10]: 1 rice 12, 1 tofu 12"], reserved)
}

test "a diet keeps its food if buying gives its place on the line to a larger one" {
  stock = [lot("rice", 12, 30), lot("tofu", 12, 0, "veg"), lot("tuna", 12, 99, "gf")]
  given = warehouse(stock, "general,20 gf,4 veg,10", 1)
  expect planned(given) == (["[20, 4, 0]: 1 rice 12, 1 tuna 12"], [])
  expect remedied(given)
    == ([4, 30, 0], ["[20, 0, 10]: 1 rice 12, 1 tofu 12"], ["[0, 4, 0]: 1 rice 12, 1 tuna 12"])
}

test "leaving a waiting diet's stock comes ahead of age and waste, even if the box must be lightened" {
  stock = [
    lot("rice", 12, 10, "gf", received: "2025-01-01"),
    lot("pasta", 20, 10, ""),
    lot("beef", 12, 10, "", 18, "2025-01-01"),
    lot("tofu", 12, 10, ""),
    lot("tuna", 12, 0, "gf"),
  ]
  expect planned(warehouse(stock, "general,10 gf,10", 2, 35))
    == (["[10, 0]: 1 pasta 20, 1 tofu 12"], [])
}

test "a spare design leaves as much of a waiting diet's stock as it can" {
  rice = lot("rice", 12, 10, "gf", received: "2025-01-01")
  stock = [rice, lot("pasta", 12, 7, ""), lot("beef", 12, 10, ""), lot("tuna", 12, 0, "gf")]
  expect planned(warehouse(stock, "general,10 gf,10", 2))
    == (["[3, 0]: 1 rice 12, 1 beef 12", "[7, 0]: 1 pasta 12, 1 beef 12"], [])
}

test "a swap leaves more of a waiting diet's stock, though that's the oldest" {
  rice = lot("rice", 12, 10, "gf", received: "2025-01-01")
  stock = [
    rice,
    lot("pasta", 12, 4, ""),
    lot("oats", 12, 3, ""),
    lot("beef", 12, 10, ""),
    lot("tuna", 12, 0, "gf"),
  ]
  (max_swaps, rice_used) = each((0, 6), (1, 3))
  given = warehouse(stock, "general,10 gf,10", 2, max_swaps: max_swaps)
  designs = make_plans(given, quick).plan.designs
  expect plan.served(designs) == 10 and plan.packages_used(designs, 0) == rice_used
}

test "a diet whose design had swaps keeps its food after buying, one table for each mix" {
  stock = [
    lot("rice", 12, 3, "gf"),
    lot("oats", 12, 2, "gf"),
    lot("pasta", 12, 9, "veg"),
    lot("tofu", 12, 0, "veg"),
    lot("tuna", 12, 5, "gf"),
  ]
  given = warehouse(stock, "gf,5 veg,9", 1, max_swaps: 1)
  expect planned(given) == (["[5, 0]: 1 rice 12 in 3 or 1 oats 12 in 2, 1 tuna 12"], [])
  expect remedied(given)?.2 == ["[2, 0]: 1 oats 12, 1 tuna 12", "[3, 0]: 1 rice 12, 1 tuna 12"]
}

test "food that's kept after buying is today's, even if that changed for a waiting diet" {
  stock = [
    lot("rice", 12, 10, received: "2025-01-01"),
    lot("oats", 12, 4, "gf"),
    lot("tofu", 12, 0, "veg"),
    lot("tuna", 12, 4, "gf"),
  ]
  given = warehouse(stock, "gf,4 veg,10", 1)
  gluten_free: List<Text> = ["[4, 0]: 1 oats 12, 1 tuna 12"]
  expect planned(given) == (gluten_free, [])
  expect remedied(given) == ([0, 0, 10, 0], ["[0, 10]: 1 rice 12, 1 tofu 12"], gluten_free)
}

test "no plan for the same households leaves more of what the waiting diets' new boxes need" {
  set_time_limit(120s)

  // Gluten-free households have to wait for tuna, so only general households are served today.
  seed = each(0..150)
  var tiny = Tiny.with_diets(seed, each(1, 2))
  tiny.products[2].marks &= 2
  tiny.products[3] = Product { ..tiny.products[3], stock: 0, marks: 1 + 2 * (seed % 2) }
  tiny.products[4].marks &= 2
  tiny.households[2] = 0
  given = tiny.problem()
  outcome = make_plans(given, quick)
  today = outcome.plan.designs
  new_boxes = plan.packed((outcome.remedy else return).plan.designs)
  if plan.served(today) == 0 { return }

  wanted = [0, 1, 2, 3, 4].map(at => {
    new_boxes.sum(box => box.restricted_households(given) * plan.packages_in(box.entries, at))
  })

  left = [0, 1, 2, 3, 4].sum(
    at => min(wanted[at], given.items[at].stock() - plan.packages_used(today, at))
  )
  tiny.households = [plan.served(today), 0, 0, 0]
  expect left == tiny.most_left(wanted)
}

fn swaps_in(designs: [Design]) -> Int { designs.sum(design => design.swaps()) }

test "with swaps, no design serves more or needs a smaller order, nor does so with fewer swaps" {
  set_time_limit(120s)
  expect_best_swaps(Tiny.with_swaps(each(0..80), each(1, 2, 4)), quick)
}

test "swaps are found that need two categories to change together" {
  set_time_limit(120s)
  expect_best_swaps(Tiny.with_swaps(each(84, 145, 216, 355, 386, 532), 2), search_limits(1))
}

fn expect_best_swaps(tiny: Tiny, limits: Limits) {
  // With the stock all of one age, no swap can be for older stock.
  var given = tiny.problem()
  for edit item in given.items {
    item.lots =
      item.lots.map(one => Lot { ..one, received: time.Date { year: 2026, month: 1, day: 1 } })
  }

  outcome = make_plans(given, limits)
  served = outcome.plan.served()
  expect served == 0 or tiny.least_with_swaps(served) == (0, swaps_in(outcome.plan.designs))
  if served == given.households() { return }
  expect tiny.least_with_swaps(served + 1)?.0 != 0

  order = outcome.remedy.map(found => {
    ([0, 1, 2, 3, 4].sum(at => found.purchases[at] * tiny.ounces(at)), swaps_in(found.plan.designs))
  })

  expect order == tiny.least_with_swaps(given.households())
}

// Any box suits a general household, and more of its food can always be bought.
fn expect_general_served(given: Problem, limits: Limits) {
  outcome = make_plans(given, limits)
  fullest = plan.packed((outcome.remedy?.plan else outcome.plan).designs)
  expect fullest.is_empty() or plan.households_of_diet(fullest, 0) == given.diets[0].households
}

test "it says what to buy when only a restricted diet's food would serve the rest" {
  stock = [lot("rice", 12, 50), lot("tofu", 12, 99, "veg"), lot("tuna", 12, 10, "gf")]
  expect remedied(warehouse(stock, "general,40 gf,10 veg,10", 1)) is some(([10, 0, 0], _, _))

  // Here the purchase search finds a better use of the stock, which frees food that a diet is owed.
  expect_general_served(rival_diets(3768), Limits { ..quick, patience: 10 })
}

test "if any box can be packed, buying serves every general household" {
  set_time_limit(120s)
  expect_general_served(rival_diets(each(0..4000)), Limits { ..quick, patience: each(0, 10) })
}

// `make_plans` panics if one of its plans breaks a rule, so this tests all of those too.
fn expect_swaps_help(given: Problem, limits: Limits) {
  (outcome, unswapped) = (make_plans(given, limits), make_plans(given.without_swaps(), limits))
  expect (restricted_households(given, outcome.plan.designs), outcome.plan.served())
    >= (restricted_households(given, unswapped.plan.designs), unswapped.plan.served())

  fullest = plan.packed((outcome.remedy?.plan else outcome.plan).designs)
  expect fullest.is_empty() or plan.households_of_diet(fullest, 0) == given.diets[0].households
  if outcome.remedy is some(found) {
    expect found.plan.served() > outcome.plan.served() and found.purchases.sum() > 0
  }
}

test "swaps never make today's plan worse, and buying still serves every general household" {
  set_time_limit(120s)
  expect_swaps_help(uneven_month(each(0..600)), Limits { ..quick, patience: each(0, 10) })
}

test "a swap isn't used if rule 6 would count both of its choices as in one general box" {
  // With the tofu in a general box, so is one of the beans, and the two make a gluten-free box.
  stock = [
    lot("rice", 12, 9, "veg"),
    lot("beans", 12, 2),
    lot("tofu", 12, 1, weight: 13),
    lot("apples", 12, 9, "veg"),
    lot("pears", 12, 9, "gf"),
  ]
  rates = [
    "rice,grains", "beans,grains", "beans,protein", "tofu,protein", "apples,fruit", "pears,fruit",
  ]
  files = input.Files {
    requirements: "category,minimum\ngrains,12 oz\nprotein,12 oz\nfruit,12 oz",
    equivalents: "food,category,amount,counts_as\n"
      + rates.map(row => "{row},1 oz,1 oz").join("\n"),
    inventory: "item,food,size,weight,suits,packages,received\n" + stock.join("\n"),
    households: "diet,households\ngeneral,1\nveg,2\ngf,1",
  }

  line = PackingLine { max_designs: 1, max_swaps: 1, lifting_limit: 2_000_000_000, empty_box: 0 }
  given = input.read_input(files, line).problem
  expect planned(given) == (["[0, 2, 0]: 1 rice 12, 1 beans 12, 1 apples 12"], [])
  expect remedied(given)?.0 == [0, 1, 0, 0, 0]
}

test "however tight the limit, one design serves as many as any box could" {
  set_time_limit(120s)
  month = Month.tight_today(each(0..150))
  expect make_plans(month.problem(), hasty).plan.served() == month.most_today(0)
}

test "however tight the limit, a restricted diet gets its boxes ahead of general households" {
  set_time_limit(120s)
  var month = Month.tight_today(each(150..250))
  month.households = [5, month.households[0]]
  for edit product in month.products { product.marks = 1 }
  designs = make_plans(month.problem(), hasty).plan.designs
  expect plan.households_of_diet(plan.packed(designs), 1) == month.most_today(1)
}

test "with up to eight restricted diets, no other purchase would serve more" {
  set_time_limit(120s)
  seed = each(0..400)
  month = Month.crowded(seed)
  var given = month.problem()
  if seed % 5 == 0 { given.line.max_swaps = 2 }
  outcome = make_plans(given, hasty)
  expect (outcome.remedy?.plan else outcome.plan).served() == month.most_after_buying()
}

// Returns a design with one category taken out.
fn gap_in(month: Month, box: Design, category: Size) -> Gap {
  var rest = box
  rest.entries.retain(entry => entry.category != category)
  rest.slots.retain(slot => slot.category != category)
  in_every_box = rest.entries.sum(entry => entry.packages * month.products[entry.item].weight)
  in_slots = rest.slots.sum(slot => {
    slot.choices.map(choice => choice.packages * month.products[choice.item].weight).max() else 0
  })

  used = List.filled_by(month.products.size, item => rest.packages_of(item))
  Gap { category, count: box.count(), used, weight: in_every_box + in_slots }
}

fn price_of(month: Month, box: Design) -> Int {
  month.order_price(List.filled_by(month.products.size, item => box.packages_of(item)))
}

test "with one design, reworking one category can't shrink the order" {
  set_time_limit(120s)
  month = Month.short(each(0..100))
  box = (make_plans(month.problem(), hasty).remedy else return).plan.designs[0]
  for category in 0..2 {
    expect month.least_price(gap_in(month, box, category)) == price_of(month, box)
  }
}

test "nor can reworking it with a swap, unless that saves under 2.5% of a minimum" {
  set_time_limit(120s)
  var month = Month.short(each(100..160))

  // This leaves six products at most, with some for each category.
  last = month.products.size - 1
  month.products = month.products[..4] + month.products[max(last - 1, 4)..]
  var given = month.problem()
  given.line.max_swaps = 1
  box = (make_plans(given, hasty).remedy else return).plan.designs[0]
  for category in 0..2 {
    (gap, price) = (gap_in(month, box, category), price_of(month, box))
    if month.least_price(gap) is some(least) { expect price <= least }
    if box.slots.any(slot => slot.category != category) { continue }
    if month.least_price_with_swap(gap) is some(least) {
      expect 2 * price <= 2 * least + 5 * month.minimum
    }
  }
}
