// Runs the searches in order, and has their result checked.
import ./effort { Effort }
import ./plain { no_plain_box_serves_more }
import ./plan { Design, Plan, restricted_households }
import ./priority { no_diet_loses_food, puts_each_diet_first }
import ./problem { Problem }
import ./reach { is_no_worse, reaches_as_far }
import ./remedy { Remedy }
import ./search { Limits }
import ./shortfall { close_the_shortfall }
import ./today { keeps_the_promise, restricted_first, serve_everyone, serve_more_with_swaps }

pub fn search_limits(factor: Int) -> Limits {
  Limits { patience: 5000 * factor, max_steps: 150_000_000 * factor }
}

pub data Outcome { plan: Plan, remedy: Remedy? }

// Makes today's plan and the order, and has both checked. `unswapped` is the outcome for the same
// month with no swaps, if this one may have any.
fn plan_month(given: Problem, limits: Limits, unswapped: Outcome?) -> Outcome {
  claim if unswapped is some(rival) { is_no_worse(given, result.plan.designs, rival.plan.designs) }

  first = restricted_first(given, limits)
  var effort = Effort {}, to_beat = List<Design>()
  var boxes = if unswapped is some(rival) {
    to_beat = plan.packed((rival.remedy?.plan else rival.plan).designs)
    serve_more_with_swaps(given, rival.plan.designs, first.designs, limits, edit effort)
  } else {
    serve_everyone(first, first.designs, limits, edit effort)
  }

  after_buying = close_the_shortfall(edit boxes, first.designs, to_beat, limits, edit effort)
  designs = boxes.largest_first()
  if not keeps_the_promise(given, first.designs, designs) {
    panic("a general box took reserved food")
  }

  if unswapped is some(rival) and not reaches_as_far(given, designs, rival.plan.designs) {
    panic("swaps made the plan worse")
  }

  found = after_buying.map(after => Remedy.checked(given, designs, after))
  Outcome { plan: Plan.checked(given, designs), remedy: found }
}

pub fn make_plans(given: Problem, limits: Limits) -> Outcome {
  claim identical(result.plan.problem, given)

  // The general households cost no restricted household its food.
  claim restricted_households(given, result.plan.designs)
    >= restricted_households(given, restricted_first(given, limits).designs)
  claim puts_each_diet_first(given, restricted_first(given, limits).designs, result.plan.designs)

  // This holds however badly `restricted_first` does.
  claim no_plain_box_serves_more(given, restricted_households(given, result.plan.designs))

  claim if result.remedy is some(found) {
    remedy.differs_only_by(given, found.plan.problem, found.purchases)
  }

  // Buying costs no restricted household its food.
  claim if result.remedy is some(found) {
    no_diet_loses_food(given, result.plan.designs, found.plan.designs)
  }

  // Swaps never do worse than the plan that's made when none are allowed.
  claim if given.line.max_swaps > 0 {
    is_no_worse(
      given,
      result.plan.designs,
      plan_month(given.without_swaps(), limits, none).plan.designs,
    )
  } else {
    identical(result, plan_month(given, limits, none))
  }

  unswapped = if given.line.max_swaps > 0 {
    plan_month(given.without_swaps(), limits, none)
  } else {
    none
  }

  plan_month(given, limits, unswapped)
}
