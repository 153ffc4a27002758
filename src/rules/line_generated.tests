// How many households the line serves, in generated months, against the best of all plans.
import ../every_plan_model { Tiny }
import ../plan { Design, restricted_households }
import ../planner { make_plans }
import ../planning { quick }
import ../today { restricted_first }

test "in a tiny warehouse, no plan serves more" { expect_most_served(Tiny.new(each(0..300))) }

test "a box that's over the limit by a hair is reworked" {
  expect_most_served(Tiny.new(each(229, 890, 1149)))
}

fn expect_most_served(tiny: Tiny) {
  (restricted, in_all) = tiny.most_served()
  made = make_plans(tiny.problem(), quick).plan
  expect restricted_households(made.problem, made.designs) == restricted
  if made.designs.all(design => design.is_packed) {
    expect made.served() == in_all
  } else {
    expect made.served() > in_all
  }
}

fn without_reserved_food(take tiny: Tiny, designs: [Design]) -> Tiny {
  reserved = designs.filter(design => not design.is_packed)
  var rest = tiny
  for at, edit product in rest.products { product.stock -= plan.packages_used(reserved, at) }
  for diet in 1..4 {
    rest.households[diet] -= plan.households_of_diet(reserved, diet)
  }

  rest
}

test "when diets overlap and compete, no plan serves more" {
  set_time_limit(120s)
  tiny = Tiny.with_diets(each(0..100), each(1, 2, 3))
  (restricted, in_all) = tiny.most_served()
  given = tiny.problem()
  first = restricted_first(given, quick)
  expect first.served() == restricted

  // Reserved food takes no place on the line, so with it a plan can beat the model.
  made = make_plans(given, quick).plan
  with_food = restricted_households(given, made.designs)
  packed = plan.packed(made.designs)
  if packed.size == made.designs.size {
    expect (with_food, made.served()) == (restricted, in_all)
  } else {
    // A box gives way only to beat the best use of the stock that wasn't set aside at first.
    (_, to_beat) = without_reserved_food(tiny, first.designs).most_served()
    expect with_food >= restricted and made.served() >= to_beat
    expect made.served() > to_beat or restricted_households(given, packed) == restricted
  }

  var rest = without_reserved_food(tiny, made.designs)
  for diet in 1..4 {
    rest.households[diet] = plan.households_of_diet(packed, diet)
  }

  expect rest.most_general() == plan.households_of_diet(packed, 0)
}
