import time
import ./by_ounce_model { Gap, Month }
import ./every_plan_model { Product, Tiny }
import ./input
import ./months { rival_diets, uneven_month }
import ./planning { hasty, planned, quick, remedied }
import ./problem { Lot, PackingLine, Problem }
import ./samples { lot, warehouse }

test "scarce food goes to a restricted diet, even if it would feed more general households" {
  // Ten tofu make five vegetarian boxes, or with the tuna, ten general ones.
  stock = [lot("rice", 12, 99), lot("tofu", 6, 10), lot("tuna", 6, 10, "")]
  expect planned(warehouse(stock, "general,20 veg,5", 2))
    == (["[0, 5]: 1 rice 12, 2 tofu 6", "[5, 0]: 1 rice 12, 2 tuna 6"], [])

  // Two tuna are too heavy for one box, so now the general households get nothing.
  heavy = [lot("rice", 12, 99), lot("tofu", 6, 10), lot("tuna", 6, 10, "", 10)]
  expect planned(warehouse(heavy, "general,20 veg,5", 2, 30))
    == (["[0, 5]: 1 rice 12, 2 tofu 6"], [])
}

test "a diet keeps its food when another, with nothing set aside, joins the general box" {
  stock = [lot("rice", 12, 50), lot("tofu", 12, 10, "veg"), lot("tuna", 12, 99, "gf")]
  expect planned(warehouse(stock, "general,80 gf,4 veg,10", 1))
    == (["[36, 4, 0]: 1 rice 12, 1 tuna 12"], ["[0, 0, 10]: 1 rice 12, 1 tofu 12"])
}

test "a diet keeps its food when another takes its place, though general boxes could use it" {
  // The line takes either diet's box. Only the one with tofu can go to general households too.
  (small, large) = each(("gf", "veg"), ("veg", "gf"))
  stock = [lot("rice", 12, 20), lot("tuna", 12, 4, small), lot("tofu", 12, 50, large)]
  given = warehouse(stock, "general,50 gf,4 veg,4", 1)
  promised = restricted_first(given, quick).designs
  designs = make_plans(given, quick).plan.designs
  for diet in [1, 2] {
    expect plan.households_of_diet(designs, diet) >= plan.households_of_diet(promised, diet)
  }

  expect plan.packages_used(designs, 0) == 20
}

test "a restricted box gives up the food that a diet with no place has to have" {
  rice = lot("rice", 12, 10, received: "2025-01-01")
  stock = [rice, lot("pasta", 12, 99, "veg"), lot("tofu", 12, 99, "veg"), lot("tuna", 12, 9, "gf")]
  expect planned(warehouse(stock, "general,0 gf,6 veg,10", 1))
    == (["[0, 0, 10]: 1 pasta 12, 1 tofu 12"], ["[0, 6, 0]: 1 rice 12, 1 tuna 12"])
}

test "no restricted household loses its box or its food so that more can be set aside" {
  // One box for diet a takes as much rice as two for b or c, which have oats to go with it.
  stock = [
    lot("rice", 6, 10, "a;b;c"),
    lot("oats", 6, 8, "b;c"),
    lot("pasta", 12, 99, ""),
    lot("tuna", 12, 5, "a"),
    lot("tofu", 12, 4, "b"),
    lot("beef", 12, 4, "c"),
    lot("beef", 16, 99, ""),
  ]
  given = warehouse(stock, each("general,0", "general,50") + " a,5 b,4 c,4", 1)
  designs = make_plans(given, quick).plan.designs
  expect plan.households_of_diet(designs, 1) == 5 and restricted_households(given, designs) == 9
}

test "food that's freed goes to a restricted household with nothing" {
  // On the line, the vegetarians need all of the rice. Off it, half of them can have oats.
  stock = [
    lot("rice", 12, 10),
    lot("oats", 12, 5, "veg"),
    lot("pasta", 12, 99, ""),
    lot("tofu", 12, 99, "veg"),
    lot("tuna", 12, 9, "gf"),
  ]
  given = warehouse(stock, "general,50 gf,5 veg,10", 1)
  designs = make_plans(given, quick).plan.designs
  expect restricted_households(given, designs) == 15
}

test "an odd lot is set aside, if that leaves food for a general box" {
  stock = [
    lot("rice", 12, 99, "gf"),
    lot("pasta", 12, 99, "veg"),
    lot("tofu", 12, 12),
    lot("tuna", 12, 1, "gf"),
  ]
  expect planned(warehouse(stock, "general,9 gf,3 veg,4", 1))
    == (
      ["[6, 0, 4]: 1 pasta 12, 1 tofu 12"],
      ["[0, 1, 0]: 1 rice 12, 1 tuna 12", "[0, 2, 0]: 1 rice 12, 1 tofu 12"],
    )
}

test "diets whose reserved food is the same share a table" {
  stock = [lot("rice", 12, 99, "a;b;c"), lot("tuna", 12, 9, "a"), lot("tofu", 12, 9, "b;c")]
  expect planned(warehouse(stock, "a,9 b,3 c,4", 1))
    == (["[9, 0, 0]: 1 rice 12, 1 tuna 12"], ["[0, 3, 4]: 1 rice 12, 1 tofu 12"])
}

test "reserved food stays reserved after buying, if its households still have no box" {
  stock = [lot("rice", 12, 50), lot("tofu", 12, 99, "veg"), lot("tuna", 12, 10, "gf")]
  given = warehouse(stock, "general,50 gf,10 veg,10", 1)
  reserved: List<Text> = ["[0, 10, 0]: 1 rice 12, 1 tuna 12"]
  expect planned(given) == (["[30, 0, 10]: 1 rice 12, 1 tofu 12"], reserved)
  expect remedied(given) == ([20, 0, 0], ["[50, 0, 10]: 1 rice 12, 1 tofu 12"], reserved)
}

test "a diet keeps its food if buying gives its place on the line to a larger one" {
  stock = [lot("rice", 12, 30), lot("tofu", 12, 0, "veg"), lot("tuna", 12, 99, "gf")]
  given = warehouse(stock, "general,20 gf,4 veg,10", 1)
  expect planned(given) == (["[20, 4, 0]: 1 rice 12, 1 tuna 12"], [])
  expect remedied(given)
    == ([4, 30, 0], ["[20, 0, 10]: 1 rice 12, 1 tofu 12"], ["[0, 4, 0]: 1 rice 12, 1 tuna 12"])
}

test "leaving a waiting diet's stock comes ahead of age and waste, even if the box must be lightened" {
  stock = [
    lot("rice", 12, 10, "gf", received: "2025-01-01"),
    lot("pasta", 20, 10, ""),
    lot("beef", 12, 10, "", 18, "2025-01-01"),
    lot("tofu", 12, 10, ""),
    lot("tuna", 12, 0, "gf"),
  ]
  expect planned(warehouse(stock, "general,10 gf,10", 2, 35))
    == (["[10, 0]: 1 pasta 20, 1 tofu 12"], [])
}

test "a spare design leaves as much of a waiting diet's stock as it can" {
  rice = lot("rice", 12, 10, "gf", received: "2025-01-01")
  stock = [rice, lot("pasta", 12, 7, ""), lot("beef", 12, 10, ""), lot("tuna", 12, 0, "gf")]
  expect planned(warehouse(stock, "general,10 gf,10", 2))
    == (["[3, 0]: 1 rice 12, 1 beef 12", "[7, 0]: 1 pasta 12, 1 beef 12"], [])
}

test "a swap leaves more of a waiting diet's stock, though that's the oldest" {
  rice = lot("rice", 12, 10, "gf", received: "2025-01-01")
  stock = [
    rice,
    lot("pasta", 12, 4, ""),
    lot("oats", 12, 3, ""),
    lot("beef", 12, 10, ""),
    lot("tuna", 12, 0, "gf"),
  ]
  (max_swaps, rice_used) = each((0, 6), (1, 3))
  given = warehouse(stock, "general,10 gf,10", 2, max_swaps: max_swaps)
  designs = make_plans(given, quick).plan.designs
  expect plan.served(designs) == 10 and plan.packages_used(designs, 0) == rice_used
}

test "a diet whose design had swaps keeps its food after buying, one table for each mix" {
  stock = [
    lot("rice", 12, 3, "gf"),
    lot("oats", 12, 2, "gf"),
    lot("pasta", 12, 9, "veg"),
    lot("tofu", 12, 0, "veg"),
    lot("tuna", 12, 5, "gf"),
  ]
  given = warehouse(stock, "gf,5 veg,9", 1, max_swaps: 1)
  expect planned(given) == (["[5, 0]: 1 rice 12 in 3 or 1 oats 12 in 2, 1 tuna 12"], [])
  expect remedied(given)?.2 == ["[2, 0]: 1 oats 12, 1 tuna 12", "[3, 0]: 1 rice 12, 1 tuna 12"]
}

test "food that's kept after buying is today's, even if that changed for a waiting diet" {
  stock = [
    lot("rice", 12, 10, received: "2025-01-01"),
    lot("oats", 12, 4, "gf"),
    lot("tofu", 12, 0, "veg"),
    lot("tuna", 12, 4, "gf"),
  ]
  given = warehouse(stock, "gf,4 veg,10", 1)
  gluten_free: List<Text> = ["[4, 0]: 1 oats 12, 1 tuna 12"]
  expect planned(given) == (gluten_free, [])
  expect remedied(given) == ([0, 0, 10, 0], ["[0, 10]: 1 rice 12, 1 tofu 12"], gluten_free)
}

test "a search with no time still does as well for restricted diets as one plain box" {
  stock = [lot("rice", 12, 30), lot("tuna", 12, 99, "gf"), lot("tofu", 12, 99, "veg")]
  given = warehouse(stock, each("general,50 gf,1 veg,30", "general,50 gf,30 veg,1"), 1)
  designs = make_plans(given, Limits { patience: 0, max_steps: 0 }).plan.designs
  expect restricted_households(given, plan.packed(designs)) == 30
}

test "food is set aside for as many restricted households as the stock allows" {
  set_time_limit(120s)
  tiny = Tiny.with_diets(each(0..200), each(1, 2))
  given = tiny.problem()
  designs = make_plans(given, quick).plan.designs
  packed = plan.packed(designs)

  var rest = tiny
  for at, edit product in rest.products { product.stock = plan.count_unclaimed(given, packed, at) }
  for diet in 1..4 {
    rest.households[diet] -= plan.households_of_diet(packed, diet)
  }

  expect restricted_households(given, designs) - restricted_households(given, packed)
    == rest.most_with_food()
}

test "no plan for the same households leaves more of what the waiting diets' new boxes need" {
  set_time_limit(120s)

  // Gluten-free households have to wait for tuna, so only general households are served today.
  seed = each(0..150)
  var tiny = Tiny.with_diets(seed, each(1, 2))
  tiny.products[2].marks &= 2
  tiny.products[3] = Product { ..tiny.products[3], stock: 0, marks: 1 + 2 * (seed % 2) }
  tiny.products[4].marks &= 2
  tiny.households[2] = 0
  given = tiny.problem()
  outcome = make_plans(given, quick)
  today = outcome.plan.designs
  new_boxes = plan.packed((outcome.remedy else return).plan.designs)
  if plan.served(today) == 0 { return }

  wanted = [0, 1, 2, 3, 4].map(at => {
    new_boxes.sum(box => box.restricted_households(given) * plan.packages_in(box.entries, at))
  })

  left = [0, 1, 2, 3, 4].sum(
    at => min(wanted[at], given.items[at].stock() - plan.packages_used(today, at))
  )
  tiny.households = [plan.served(today), 0, 0, 0]
  expect left == tiny.most_left(wanted)
}

fn swaps_in(designs: [Design]) -> Int { designs.sum(design => design.swaps()) }

test "with swaps, no design serves more or needs a smaller order, nor does so with fewer swaps" {
  set_time_limit(120s)
  expect_best_swaps(Tiny.with_swaps(each(0..80), each(1, 2, 4)), quick)
}

test "swaps are found that need two categories to change together" {
  set_time_limit(120s)
  expect_best_swaps(Tiny.with_swaps(each(84, 145, 216, 355, 386, 532), 2), search_limits(1))
}

fn expect_best_swaps(tiny: Tiny, limits: Limits) {
  // With the stock all of one age, no swap can be for older stock.
  var given = tiny.problem()
  for edit item in given.items {
    item.lots =
      item.lots.map(one => Lot { ..one, received: time.Date { year: 2026, month: 1, day: 1 } })
  }

  outcome = make_plans(given, limits)
  served = outcome.plan.served()
  expect served == 0 or tiny.least_with_swaps(served) == (0, swaps_in(outcome.plan.designs))
  if served == given.households() { return }
  expect tiny.least_with_swaps(served + 1)?.0 != 0

  order = outcome.remedy.map(found => {
    ([0, 1, 2, 3, 4].sum(at => found.purchases[at] * tiny.ounces(at)), swaps_in(found.plan.designs))
  })

  expect order == tiny.least_with_swaps(given.households())
}

// Any box suits a general household, and more of its food can always be bought.
fn expect_general_served(given: Problem, limits: Limits) {
  outcome = make_plans(given, limits)
  fullest = plan.packed((outcome.remedy?.plan else outcome.plan).designs)
  expect fullest.is_empty() or plan.households_of_diet(fullest, 0) == given.diets[0].households
}

test "it says what to buy when only a restricted diet's food would serve the rest" {
  stock = [lot("rice", 12, 50), lot("tofu", 12, 99, "veg"), lot("tuna", 12, 10, "gf")]
  expect remedied(warehouse(stock, "general,40 gf,10 veg,10", 1)) is some(([10, 0, 0], _, _))

  // Here the purchase search finds a better use of the stock, which frees food that a diet is owed.
  expect_general_served(rival_diets(3768), Limits { ..quick, patience: 10 })
}

test "if any box can be packed, buying serves every general household" {
  set_time_limit(120s)
  expect_general_served(rival_diets(each(0..4000)), Limits { ..quick, patience: each(0, 10) })
}

// `make_plans` panics if one of its plans breaks a rule, so this tests all of those too.
fn expect_swaps_help(given: Problem, limits: Limits) {
  (outcome, unswapped) = (make_plans(given, limits), make_plans(given.without_swaps(), limits))
  expect (restricted_households(given, outcome.plan.designs), outcome.plan.served())
    >= (restricted_households(given, unswapped.plan.designs), unswapped.plan.served())

  fullest = plan.packed((outcome.remedy?.plan else outcome.plan).designs)
  expect fullest.is_empty() or plan.households_of_diet(fullest, 0) == given.diets[0].households
  if outcome.remedy is some(found) {
    expect found.plan.served() > outcome.plan.served() and found.purchases.sum() > 0
  }
}

test "swaps never make today's plan worse, and buying still serves every general household" {
  set_time_limit(120s)
  expect_swaps_help(uneven_month(each(0..600)), Limits { ..quick, patience: each(0, 10) })
}

test "a swap isn't used if rule 6 would count both of its choices as in one general box" {
  // With the tofu in a general box, so is one of the beans, and the two make a gluten-free box.
  stock = [
    lot("rice", 12, 9, "veg"),
    lot("beans", 12, 2),
    lot("tofu", 12, 1, weight: 13),
    lot("apples", 12, 9, "veg"),
    lot("pears", 12, 9, "gf"),
  ]
  rates = [
    "rice,grains", "beans,grains", "beans,protein", "tofu,protein", "apples,fruit", "pears,fruit",
  ]
  files = input.Files {
    requirements: "category,minimum\ngrains,12 oz\nprotein,12 oz\nfruit,12 oz",
    equivalents: "food,category,amount,counts_as\n"
      + rates.map(row => "{row},1 oz,1 oz").join("\n"),
    inventory: "item,food,size,weight,suits,packages,received\n" + stock.join("\n"),
    households: "diet,households\ngeneral,1\nveg,2\ngf,1",
  }

  line = PackingLine { max_designs: 1, max_swaps: 1, lifting_limit: 2_000_000_000, empty_box: 0 }
  given = input.read_input(files, line).problem
  expect planned(given) == (["[0, 2, 0]: 1 rice 12, 1 beans 12, 1 apples 12"], [])
  expect remedied(given)?.0 == [0, 1, 0, 0, 0]
}

test "however tight the limit, one design serves as many as any box could" {
  set_time_limit(120s)
  month = Month.tight_today(each(0..150))
  expect make_plans(month.problem(), hasty).plan.served() == month.most_today(0)
}

test "however tight the limit, a restricted diet gets its boxes ahead of general households" {
  set_time_limit(120s)
  var month = Month.tight_today(each(150..250))
  month.households = [5, month.households[0]]
  for edit product in month.products { product.marks = 1 }
  designs = make_plans(month.problem(), hasty).plan.designs
  expect plan.households_of_diet(plan.packed(designs), 1) == month.most_today(1)
}

test "with up to eight restricted diets, no other purchase would serve more" {
  set_time_limit(120s)
  seed = each(0..400)
  month = Month.crowded(seed)
  var given = month.problem()
  if seed % 5 == 0 { given.line.max_swaps = 2 }
  outcome = make_plans(given, hasty)
  expect (outcome.remedy?.plan else outcome.plan).served() == month.most_after_buying()
}

// Returns a design with one category taken out.
fn gap_in(month: Month, box: Design, category: Size) -> Gap {
  var rest = box
  rest.entries.retain(entry => entry.category != category)
  rest.slots.retain(slot => slot.category != category)
  in_every_box = rest.entries.sum(entry => entry.packages * month.products[entry.item].weight)
  in_slots = rest.slots.sum(slot => {
    slot.choices.map(choice => choice.packages * month.products[choice.item].weight).max() else 0
  })

  used = List.filled_by(month.products.size, item => rest.packages_of(item))
  Gap { category, count: box.count(), used, weight: in_every_box + in_slots }
}

fn price_of(month: Month, box: Design) -> Int {
  month.order_price(List.filled_by(month.products.size, item => box.packages_of(item)))
}

test "with one design, reworking one category can't shrink the order" {
  set_time_limit(120s)
  month = Month.short(each(0..100))
  box = (make_plans(month.problem(), hasty).remedy else return).plan.designs[0]
  for category in 0..2 {
    expect month.least_price(gap_in(month, box, category)) == price_of(month, box)
  }
}

test "nor can reworking it with a swap, unless that saves under 2.5% of a minimum" {
  set_time_limit(120s)
  var month = Month.short(each(100..160))

  // This leaves six products at most, with some for each category.
  last = month.products.size - 1
  month.products = month.products[..4] + month.products[max(last - 1, 4)..]
  var given = month.problem()
  given.line.max_swaps = 1
  box = (make_plans(given, hasty).remedy else return).plan.designs[0]
  for category in 0..2 {
    (gap, price) = (gap_in(month, box, category), price_of(month, box))
    if month.least_price(gap) is some(least) { expect price <= least }
    if box.slots.any(slot => slot.category != category) { continue }
    if month.least_price_with_swap(gap) is some(least) {
      expect 2 * price <= 2 * least + 5 * month.minimum
    }
  }
}

type Ounces = Int where 1 <= it <= 20
type Few = Int where 0 <= it <= 40
type DesignCount = Int where 1 <= it <= 4

table Food | label: Str {
  rice     | "rice"
  oats     | "oats"
  beans    | "beans"
  tuna     | "tuna"
  tofu     | "tofu"
}

table Marks   | label: Str {
  plain       | ""
  gluten_free | "gf"
  vegetarian  | "veg"
  both        | "gf;veg"
}

data Stocked { food: Food, ounces: Ounces, packages: Few, marks: Marks }

// `make_plans` panics if one of its plans breaks a rule, so this tests all of those too.
test "general households never cost a restricted one its food, and buying serves more" (
  stocked: [Stocked; 7],
  counts: [Few; 4],
  max_designs: DesignCount,
  spare_weight: Few,
) {
  set_time_limit(120s)
  rows = List.filled_by(stocked.size, at => {
    Stocked { food, ounces, packages, marks } = stocked[at]
    "{at}" + lot(food.label, ounces, packages, marks.label, received: "2026-0{at + 1}-01")
  })

  stock = rows.map(row => row[..])
  restricted = "gf,{counts[0]} veg,{counts[1]} gf;veg,{counts[2]}"
  limits = Limits { patience: 30, max_steps: 200_000 }
  alone = warehouse(stock, "{restricted} general,0", max_designs, 24 + spare_weight)
  given = warehouse(stock, "{restricted} general,{counts[3]}", max_designs, 24 + spare_weight)

  outcome = make_plans(given, limits)
  designs = outcome.plan.designs
  expect restricted_households(given, designs)
    >= restricted_households(alone, restricted_first(alone, limits).designs)
  for design in designs {
    expect design.count() > 0
    if not design.is_packed {
      expect design.households[3] == 0 and plan.packed(designs).size == max_designs
    }
  }

  if outcome.remedy is some(found) {
    expect found.plan.served() > outcome.plan.served() and found.purchases.sum() > 0
    for diet in 0..4 {
      with_box = plan.households_of_diet(plan.packed(found.plan.designs), diet)
      expect plan.households_of_diet(found.plan.designs, diet)
        == max(with_box, plan.households_of_diet(designs, diet))
    }
  }
}
