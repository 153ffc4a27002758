// Rule 6, in generated months.
import ../every_plan_model { Tiny }
import ../plan { restricted_households }
import ../planner { make_plans }
import ../planning { quick }
import ../samples { lot, warehouse }
import ../search { Limits }
import ../today { restricted_first }

test "food is set aside for as many restricted households as the stock allows" {
  set_time_limit(120s)
  tiny = Tiny.with_diets(each(0..200), each(1, 2))
  given = tiny.problem()
  designs = make_plans(given, quick).plan.designs
  packed = plan.packed(designs)

  var rest = tiny
  for at, edit product in rest.products { product.stock = plan.count_unclaimed(given, packed, at) }
  for diet in 1..4 {
    rest.households[diet] -= plan.households_of_diet(packed, diet)
  }

  expect restricted_households(given, designs) - restricted_households(given, packed)
    == rest.most_with_food()
}

type Ounces = Int where 1 <= it <= 20
type Few = Int where 0 <= it <= 40
type DesignCount = Int where 1 <= it <= 4

table Food | label: Str {
  rice     | "rice"
  oats     | "oats"
  beans    | "beans"
  tuna     | "tuna"
  tofu     | "tofu"
}

table Marks   | label: Str {
  plain       | ""
  gluten_free | "gf"
  vegetarian  | "veg"
  both        | "gf;veg"
}

data Stocked { food: Food, ounces: Ounces, packages: Few, marks: Marks }

// `make_plans` panics if one of its plans breaks a rule, so this tests all of those too.
test "general households never cost a restricted one its food, and buying serves more" (
  stocked: [Stocked; 7],
  counts: [Few; 4],
  max_designs: DesignCount,
  spare_weight: Few,
) {
  set_time_limit(120s)
  rows = List.filled_by(stocked.size, at => {
    Stocked { food, ounces, packages, marks } = stocked[at]
    "{at}" + lot(food.label, ounces, packages, marks.label, received: "2026-0{at + 1}-01")
  })

  stock = rows.map(row => row[..])
  restricted = "gf,{counts[0]} veg,{counts[1]} gf;veg,{counts[2]}"
  limits = Limits { patience: 30, max_steps: 200_000 }
  alone = warehouse(stock, "{restricted} general,0", max_designs, 24 + spare_weight)
  given = warehouse(stock, "{restricted} general,{counts[3]}", max_designs, 24 + spare_weight)

  outcome = make_plans(given, limits)
  designs = outcome.plan.designs
  expect restricted_households(given, designs)
    >= restricted_households(alone, restricted_first(alone, limits).designs)
  for design in designs {
    expect design.count() > 0
    if not design.is_packed {
      expect design.households[3] == 0 and plan.packed(designs).size == max_designs
    }
  }

  if outcome.remedy is some(found) {
    expect found.plan.served() > outcome.plan.served() and found.purchases.sum() > 0
    for diet in 0..4 {
      with_box = plan.households_of_diet(plan.packed(found.plan.designs), diet)
      expect plan.households_of_diet(found.plan.designs, diet)
        == max(with_box, plan.households_of_diet(designs, diet))
    }
  }
}
