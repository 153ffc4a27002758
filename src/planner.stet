// Runs the searches in order, and has their result checked.
import ./buy
import ./draft { Draft, Effort }
import ./plain { no_plain_box_serves_more }
import ./plan { Design, Plan, restricted_households }
import ./priority { food_to_keep, no_diet_loses_food, puts_each_diet_first }
import ./problem { Problem }
import ./reach { is_no_worse, reach, reaches_as_far }
import ./refine { refine }
import ./remedy { Remedy }
import ./rotate { rotate }
import ./search { Limits }
import ./today {
  keeps_the_promise, leave_stock_for, nothing_to_leave, repay_and_rotate, restricted_first,
  serve_everyone, serve_more_with_swaps,
}
import ./trim { trim }

pub fn search_limits(factor: Int) -> Limits {
  Limits { patience: 5000 * factor, max_steps: 150_000_000 * factor }
}

fn largest_first(boxes: Draft) -> List<Design> {
  boxes.designs.sorted_by(design => -design.count())
}

// Adds today's food for the restricted households that the new boxes leave out.
fn with_kept_food(
  today: Draft,
  new_boxes: [Design],
  stocked: Problem,
  limits: Limits,
) -> List<Design> {
  var fuller = Draft.of(stocked, new_boxes + food_to_keep(today.problem, today.designs, new_boxes))
  fuller.top_up()
  fuller.join_twins()

  // What's bought is the stock to leave, since any that's left needn't be ordered.
  purchases = List.filled_by(stocked.items.size, item => {
    stocked.items[item].stock() - today.problem.items[item].stock()
  })

  rotate(edit fuller, purchases, limits)
  largest_first(fuller)
}

// Returns the warehouse once it has what these boxes and the kept food need.
fn stocked_for(today: Draft, new_boxes: [Design]) -> Problem {
  given = today.problem
  kept = food_to_keep(given, today.designs, new_boxes)
  remedy.after_buying(given, remedy.lacking(given, new_boxes + kept))
}

// Returns the new boxes and the kept food, once reworking no category would shrink the order. Any
// change to the boxes can free the weight or the stock for that, so this has to come last.
fn finish_order(
  today: Draft,
  new_boxes: [Design],
  stocked: Problem,
  limits: Limits,
) -> List<Design> {
  fuller = with_kept_food(today, new_boxes, stocked, limits)
  var packed = Draft.of(today.problem, plan.packed(fuller))
  kept = food_to_keep(today.problem, today.designs, packed.designs)
  if not trim(edit packed, kept, limits) { return fuller }
  finish_order(today, packed.designs, stocked_for(today, packed.designs), limits)
}

// Returns boxes that serve more households than `boxes` does, if buying food allows that.
fn with_purchases(
  boxes: Draft,
  to_beat: [Design],
  limits: Limits,
  edit effort: Effort,
) -> List<Design>? {
  given = boxes.problem
  var wanted = buy.serve_by_buying(boxes, limits, edit effort, to_beat)
  if wanted.served() <= boxes.served() { return none }
  kept = food_to_keep(given, boxes.designs, wanted.designs)
  trim(edit wanted, kept, limits)

  // The reserved food is left out of the refining, so that it stays what today's plan set aside.
  stocked = stocked_for(boxes, wanted.designs)
  var packed = Draft.of(stocked, wanted.designs)
  packed.withhold(kept)
  finish_order(boxes, refine(packed, limits, edit effort).designs, stocked, limits)
}

fn needs_purchases(given: Problem, designs: [Design]) -> Bool {
  remedy.lacking(given, designs).sum() > 0
}

// Returns the boxes to pack after buying, if a purchase would serve more. On the way, the search
// may find a better use of the stock as it is, which replaces `boxes`.
fn close_the_shortfall(
  edit boxes: Draft,
  promised: [Design],
  to_beat: [Design],
  limits: Limits,
  edit effort: Effort,
) -> List<Design>? {
  given = boxes.problem
  var for_buying = copy given
  loop {
    var fuller =
      try with_purchases(Draft.of(for_buying, copy boxes.designs), to_beat, limits, edit effort)
    before = reach(boxes)
    if needs_purchases(given, fuller)
        and leave_stock_for(edit boxes, fuller, promised, limits, edit effort) {
      if reach(boxes) > before { continue }  // The shortfall is now a different one.
      (today, new_boxes) = (Draft.of(for_buying, copy boxes.designs), plan.packed(fuller))
      fuller = finish_order(today, new_boxes, stocked_for(today, new_boxes), limits)
    }

    if needs_purchases(given, fuller) { return fuller }
    var better = Draft.of(given, fuller)
    reached = reach(better)
    repay_and_rotate(edit better, promised, nothing_to_leave(given), limits)
    if reach(better) <= before {
      // Rule 6 doesn't allow these swaps today, and with nothing to buy they can't be new boxes.
      for_buying.line.max_swaps = 0
      continue
    }

    // Repaying may leave general households short again. Each time, more have a box or food.
    boxes = better
    if reach(boxes) == reached { return none }
  }
}

pub data Outcome { plan: Plan, remedy: Remedy? }

// Makes today's plan and the order, and has both checked. `unswapped` is the outcome for the same
// month with no swaps, if this one may have any.
fn plan_month(given: Problem, limits: Limits, unswapped: Outcome?) -> Outcome {
  claim if unswapped is some(rival) { is_no_worse(given, result.plan.designs, rival.plan.designs) }

  first = restricted_first(given, limits)
  var effort = Effort {}, to_beat = List<Design>()
  var boxes = if unswapped is some(rival) {
    to_beat = plan.packed((rival.remedy?.plan else rival.plan).designs)
    serve_more_with_swaps(given, rival.plan.designs, first.designs, limits, edit effort)
  } else {
    serve_everyone(first, first.designs, limits, edit effort)
  }

  fuller = close_the_shortfall(edit boxes, first.designs, to_beat, limits, edit effort)
  designs = largest_first(boxes)
  if not keeps_the_promise(given, first.designs, designs) {
    panic("a general box took reserved food")
  }

  if unswapped is some(rival) and not reaches_as_far(given, designs, rival.plan.designs) {
    panic("swaps made the plan worse")
  }

  found = fuller.map(new_boxes => Remedy.checked(given, designs, new_boxes))
  Outcome { plan: Plan.checked(given, designs), remedy: found }
}

pub fn make_plans(given: Problem, limits: Limits) -> Outcome {
  claim identical(result.plan.problem, given)

  // The general households cost no restricted household its food.
  claim restricted_households(given, result.plan.designs)
    >= restricted_households(given, restricted_first(given, limits).designs)
  claim puts_each_diet_first(given, restricted_first(given, limits).designs, result.plan.designs)

  // This holds however badly `restricted_first` does.
  claim no_plain_box_serves_more(given, restricted_households(given, result.plan.designs))

  claim if result.remedy is some(found) {
    remedy.differs_only_by(given, found.plan.problem, found.purchases)
  }

  // Buying costs no restricted household its food.
  claim if result.remedy is some(found) {
    no_diet_loses_food(given, result.plan.designs, found.plan.designs)
  }

  // Swaps never do worse than the plan that's made when none are allowed.
  claim if given.line.max_swaps > 0 {
    is_no_worse(
      given,
      result.plan.designs,
      plan_month(given.without_swaps(), limits, none).plan.designs,
    )
  } else {
    identical(result, plan_month(given, limits, none))
  }

  unswapped = if given.line.max_swaps > 0 {
    plan_month(given.without_swaps(), limits, none)
  } else {
    none
  }

  plan_month(given, limits, unswapped)
}
