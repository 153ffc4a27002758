// Rules 7 and 15 and the size of the order, in generated months.
import ../by_ounce_model { Gap, Month }
import ../months { rival_diets }
import ../plan { Design }
import ../planner { make_plans }
import ../planning { hasty, quick, remedied }
import ../problem { Problem }
import ../samples { lot, warehouse }
import ../search { Limits }

// Any box suits a general household, and more of its food can always be bought.
fn expect_general_served(given: Problem, limits: Limits) {
  outcome = make_plans(given, limits)
  fullest = plan.packed((outcome.remedy?.plan else outcome.plan).designs)
  expect fullest.is_empty() or plan.households_of_diet(fullest, 0) == given.diets[0].households
}

test "it says what to buy when only a restricted diet's food would serve the rest" {
  stock = [lot("rice", 12, 50), lot("tofu", 12, 99, "veg"), lot("tuna", 12, 10, "gf")]
  expect remedied(warehouse(stock, "general,40 gf,10 veg,10", 1)) is some(([10, 0, 0], _, _))

  // Here the purchase search finds a better use of the stock, which frees food that a diet is owed.
  expect_general_served(rival_diets(3768), Limits { ..quick, patience: 10 })
}

test "if any box can be packed, buying serves every general household" {
  set_time_limit(120s)
  expect_general_served(rival_diets(each(0..4000)), Limits { ..quick, patience: each(0, 10) })
}

test "with up to eight restricted diets, no other purchase would serve more" {
  set_time_limit(120s)
  seed = each(0..400)
  month = Month.crowded(seed)
  var given = month.problem()
  if seed % 5 == 0 { given.line.max_swaps = 2 }
  outcome = make_plans(given, hasty)
  expect (outcome.remedy?.plan else outcome.plan).served() == month.most_after_buying()
}

// Returns a design with one category taken out.
fn gap_in(month: Month, box: Design, category: Size) -> Gap {
  var rest = box
  rest.entries.retain(entry => entry.category != category)
  rest.slots.retain(slot => slot.category != category)
  in_every_box = rest.entries.sum(entry => entry.packages * month.products[entry.item].weight)
  in_slots = rest.slots.sum(slot => {
    slot.choices.map(choice => choice.packages * month.products[choice.item].weight).max() else 0
  })

  used = List.filled_by(month.products.size, item => rest.packages_of(item))
  Gap { category, count: box.count(), used, weight: in_every_box + in_slots }
}

fn price_of(month: Month, box: Design) -> Int {
  month.order_price(List.filled_by(month.products.size, item => box.packages_of(item)))
}

test "with one design, reworking one category can't shrink the order" {
  set_time_limit(120s)
  month = Month.short(each(0..100))
  box = (make_plans(month.problem(), hasty).remedy else return).plan.designs[0]
  for category in 0..2 {
    expect month.least_price(gap_in(month, box, category)) == price_of(month, box)
  }
}

test "nor can reworking it with a swap, unless that saves under 2.5% of a minimum" {
  set_time_limit(120s)
  var month = Month.short(each(100..160))

  // This leaves six products at most, with some for each category.
  last = month.products.size - 1
  month.products = month.products[..4] + month.products[max(last - 1, 4)..]
  var given = month.problem()
  given.line.max_swaps = 1
  box = (make_plans(given, hasty).remedy else return).plan.designs[0]
  for category in 0..2 {
    (gap, price) = (gap_in(month, box, category), price_of(month, box))
    if month.least_price(gap) is some(least) { expect price <= least }
    if box.slots.any(slot => slot.category != category) { continue }
    if month.least_price_with_swap(gap) is some(least) {
      expect 2 * price <= 2 * least + 5 * month.minimum
    }
  }
}
