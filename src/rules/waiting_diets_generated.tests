// The stock that's left for a waiting diet, in generated months, against the best of all plans.
import ../every_plan_model { Product, Tiny }
import ../plan
import ../planner { make_plans }
import ../planning { quick }

test "no plan for the same households leaves more of what the waiting diets' new boxes need" {
  set_time_limit(120s)

  // Gluten-free households have to wait for tuna, so only general households are served today.
  seed = each(0..150)
  var tiny = Tiny.with_diets(seed, each(1, 2))
  tiny.products[2].marks &= 2
  tiny.products[3] = Product { ..tiny.products[3], stock: 0, marks: 1 + 2 * (seed % 2) }
  tiny.products[4].marks &= 2
  tiny.households[2] = 0
  given = tiny.problem()
  outcome = make_plans(given, quick)
  today = outcome.plan.designs
  new_boxes = plan.packed((outcome.remedy else return).plan.designs)
  if plan.served(today) == 0 { return }

  wanted = [0, 1, 2, 3, 4].map(at => {
    new_boxes.sum(box => box.restricted_households(given) * plan.packages_in(box.entries, at))
  })

  left = [0, 1, 2, 3, 4].sum(
    at => min(wanted[at], given.items[at].stock() - plan.packages_used(today, at))
  )
  tiny.households = [plan.served(today), 0, 0, 0]
  expect left == tiny.most_left(wanted)
}
