// Tight lifting limits, in generated months, against the exact answers.
import ../by_ounce_model { Month }
import ../plan
import ../planner { make_plans }
import ../planning { hasty }

test "however tight the limit, one design serves as many as any box could" {
  set_time_limit(120s)
  month = Month.tight_today(each(0..150))
  expect make_plans(month.problem(), hasty).plan.served() == month.most_today(0)
}

test "however tight the limit, a restricted diet gets its boxes ahead of general households" {
  set_time_limit(120s)
  var month = Month.tight_today(each(150..250))
  month.households = [5, month.households[0]]
  for edit product in month.products { product.marks = 1 }
  designs = make_plans(month.problem(), hasty).plan.designs
  expect plan.households_of_diet(plan.packed(designs), 1) == month.most_today(1)
}
