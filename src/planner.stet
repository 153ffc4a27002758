// Runs the searches in order, and has their result checked.
import ./buy
import ./draft { Draft, Effort }
import ./plain { no_plain_box_serves_more }
import ./plan { Design, Plan, restricted_households }
import ./priority { food_to_keep, no_diet_loses_food, puts_each_diet_first }
import ./problem { Problem }
import ./refine { refine, refine_leaving }
import ./remedy { Remedy }
import ./rotate { rotate }
import ./search { Limits }
import ./serve { Scope, restricted_boxes, restricted_with_box, serve, serve_waiting }
import ./trim { trim }

pub fn search_limits(factor: Int) -> Limits {
  Limits { patience: 5000 * factor, max_steps: 150_000_000 * factor }
}

// Plans for the restricted diets as if they had the warehouse and the line to themselves, and sets
// food aside for those that the line has no room for.
fn restricted_first(given: Problem, limits: Limits) -> Draft {
  var effort = Effort {}
  scope = Scope { has_general: false }
  var found = serve(Draft.new(given), scope, limits, edit effort)
  floor = plain.best_design(given)
  if found.served() < floor.count() {
    found = serve(Draft.of(given, [floor]), scope, limits, edit effort)
  }

  if not (found.is_line_full() and is_restricted_short(found)) { return found }
  fuller = serve(found, Scope { ..scope, may_reserve: true }, limits.briefly(), edit effort)
  if restricted_households(given, fuller.designs) > found.served() { fuller } else { found }
}

// Returns the smallest restricted box that may give up its place on the line. A diet's only box
// keeps its place, unless the general households have no box of their own.
fn box_to_give_way(boxes: Draft) -> Size? {
  given = boxes.problem
  candidates = restricted_boxes(boxes)
  has_general_box = candidates.size < plan.packed(boxes.designs).size
  spare = candidates.filter(at => {
    for diet, count in boxes.designs[at].households {
      if count == 0 or not given.diets[diet].is_restricted { continue }
      if candidates.count(other => boxes.designs[other].households[diet] > 0) == 1 { return false }
    }

    true
  })

  choices = if spare.is_empty() and not has_general_box { candidates } else { spare }
  choices.min_by(at => boxes.designs[at].restricted_households(given))
}

fn is_general_short(boxes: Draft) -> Bool {
  for index, diet in boxes.problem.diets {
    if not diet.is_restricted and boxes.unserved(index) > 0 { return true }
  }

  false
}

fn is_restricted_short(boxes: Draft) -> Bool {
  restricted_with_box(boxes) < boxes.problem.restricted_households()
}

// A box for a handful of households can keep hundreds waiting. This takes such boxes off the line
// for as long as that feeds more households, and leaves their food reserved.
fn share_the_line(take start: Draft, limits: Limits, edit effort: Effort) -> Draft {
  claim identical(result.designs, (old start).designs) or result.served() > (old start).served()

  // `best` is `boxes` with the waiting restricted households fitted in. The next box to give way is
  // chosen from `boxes`, where a general box can still be told from a restricted one.
  var boxes = start, best = start
  while is_general_short(best) and boxes.is_line_full() {
    at = box_to_give_way(boxes) else break
    var trial = boxes
    trial.reserve(at)
    scope = Scope {
      max_restricted_designs: restricted_boxes(trial).size,
      may_reserve: is_restricted_short(start),
    }

    boxes = serve(trial, scope, limits, edit effort)
    shared = serve_waiting(boxes, limits.briefly())
    if shared.served() <= best.served() { break }
    best = shared
  }

  best
}

// The searches count all restricted diets together, so they may drop one for another that suits the
// general households better. They may also miss a box, or free food for one. This gives such diets
// their food, and returns whether any was owed.
fn repay(edit boxes: Draft, promised: [Design]) -> ignorable Bool {
  var has_repaid = false
  while priority.find_debt(boxes.problem, promised, boxes.designs) is some(debt) {
    boxes.reclaim(debt.diet, debt.entries, debt.households)
    has_repaid = true
  }

  has_repaid
}

// Returns how many restricted households have food, and how many households have a box.
fn reach(boxes: Draft) -> (Int, Int) {
  (restricted_households(boxes.problem, boxes.designs), boxes.served())
}

// Repays, and finishes the swaps. Either may give the other more to do.
fn finish(edit boxes: Draft, promised: [Design], to_leave: [Int], limits: Limits) {
  repay(edit boxes, promised)
  while boxes.problem.line.max_swaps > 0 {
    var rotated = boxes
    rotate(edit rotated, to_leave, limits)
    was_owed = repay(edit rotated, promised)

    // A new choice in a shared design can cost a general household its box. See `Draft.reclaim`.
    if reach(rotated) < reach(boxes) { return }
    has_gained = reach(rotated) > reach(boxes)
    boxes = rotated
    if not (was_owed and has_gained) { return }
  }
}

fn nothing_to_leave(given: Problem) -> List<Int> { List.filled(given.items.size, 0) }

// Adds the general households to `start`, and reworks the boxes.
fn serve_everyone(
  take start: Draft,
  promised: [Design],
  limits: Limits,
  edit effort: Effort,
) -> Draft {
  has_reserves = start.designs.any(design => not design.is_packed)
  var everyone = serve(start, Scope { may_reserve: has_reserves }, limits, edit effort)
  everyone.top_up()
  var boxes = share_the_line(everyone, limits, edit effort)
  if repay(edit boxes, promised) { boxes = serve_waiting(boxes, limits.briefly()) }
  boxes = refine(boxes, limits, edit effort)

  // Reworking the boxes may have freed more that's owed.
  finish(edit boxes, promised, nothing_to_leave(boxes.problem), limits)
  boxes
}

// Returns a plan that reaches as far as `unswapped`, and is that one unless swaps feed more.
fn outdo(
  given: Problem,
  unswapped: [Design],
  promised: [Design],
  limits: Limits,
  edit effort: Effort,
) -> Draft {
  var floor = Draft.of(given, copy unswapped)
  repay(edit floor, promised)
  if floor.served() < given.households() {
    var boxes = serve_everyone(Draft.of(given, copy promised), promised, limits, edit effort)
    if reach(boxes) < reach(floor) { boxes = serve_everyone(floor, promised, limits, edit effort) }
    if reach(boxes) > reach(floor) { return boxes }
  }

  finish(edit floor, promised, nothing_to_leave(given), limits)
  floor
}

fn largest_first(boxes: Draft) -> List<Design> {
  boxes.designs.sorted_by(design => -design.count())
}

// Adds today's food for the restricted households that the new boxes leave out.
fn with_kept_food(
  today: Draft,
  new_boxes: [Design],
  stocked: Problem,
  limits: Limits,
) -> List<Design> {
  var fuller = Draft.of(stocked, new_boxes + food_to_keep(today.problem, today.designs, new_boxes))
  fuller.top_up()
  fuller.join_twins()

  // What's bought is the stock to leave, since any that's left needn't be ordered.
  purchases = List.filled_by(stocked.items.size, item => {
    stocked.items[item].stock() - today.problem.items[item].stock()
  })

  rotate(edit fuller, purchases, limits)
  largest_first(fuller)
}

// Returns the warehouse once it has what these boxes and the kept food need.
fn stocked_for(today: Draft, new_boxes: [Design]) -> Problem {
  given = today.problem
  kept = food_to_keep(given, today.designs, new_boxes)
  remedy.after_buying(given, remedy.lacking(given, new_boxes + kept))
}

// Returns the new boxes and the kept food, once reworking no category would shrink the order. Any
// change to the boxes can free the weight or the stock for that, so this has to come last.
fn finish_order(
  today: Draft,
  new_boxes: [Design],
  stocked: Problem,
  limits: Limits,
) -> List<Design> {
  fuller = with_kept_food(today, new_boxes, stocked, limits)
  var packed = Draft.of(today.problem, plan.packed(fuller))
  kept = food_to_keep(today.problem, today.designs, packed.designs)
  if not trim(edit packed, kept, limits) { return fuller }
  finish_order(today, packed.designs, stocked_for(today, packed.designs), limits)
}

// Returns boxes that serve more households than `boxes` does, if buying food allows that.
fn with_purchases(
  boxes: Draft,
  to_beat: [Design],
  limits: Limits,
  edit effort: Effort,
) -> List<Design>? {
  given = boxes.problem
  var wanted = buy.serve_by_buying(boxes, limits, edit effort, to_beat)
  if wanted.served() <= boxes.served() { return none }
  kept = food_to_keep(given, boxes.designs, wanted.designs)
  trim(edit wanted, kept, limits)

  // The reserved food is left out of the refining, so that it stays what today's plan set aside.
  stocked = stocked_for(boxes, wanted.designs)
  var packed = Draft.of(stocked, wanted.designs)
  packed.withhold(kept)
  finish_order(boxes, refine(packed, limits, edit effort).designs, stocked, limits)
}

// Reworks today's boxes to leave more of the stock that restricted households are waiting to use.
// Returns false if it finds no way.
fn leave_stock_for(
  edit boxes: Draft,
  fuller: [Design],
  promised: [Design],
  limits: Limits,
  edit effort: Effort,
) -> Bool {
  to_leave = remedy.awaited(boxes.problem, boxes.designs, fuller)
  spared = boxes.spared(to_leave)
  if spared == Draft.new(boxes.problem).spared(to_leave) { return false }
  var reworked = refine_leaving(boxes, to_leave, limits, edit effort)
  rotate(edit reworked, to_leave, limits)
  if reworked.spared(to_leave) <= spared { return false }
  finish(edit reworked, promised, to_leave, limits)
  if reach(reworked) < reach(boxes) { return false }
  boxes = reworked
  true
}

fn needs_purchases(given: Problem, designs: [Design]) -> Bool {
  remedy.lacking(given, designs).sum() > 0
}

// Returns the boxes to pack after buying, if a purchase would serve more. On the way, the search
// may find a better use of the stock as it is, which replaces `boxes`.
fn close_the_shortfall(
  edit boxes: Draft,
  promised: [Design],
  to_beat: [Design],
  limits: Limits,
  edit effort: Effort,
) -> List<Design>? {
  given = boxes.problem
  var for_buying = copy given
  loop {
    var fuller =
      try with_purchases(Draft.of(for_buying, copy boxes.designs), to_beat, limits, edit effort)
    before = reach(boxes)
    if needs_purchases(given, fuller)
        and leave_stock_for(edit boxes, fuller, promised, limits, edit effort) {
      if reach(boxes) > before { continue }  // The shortfall is now a different one.
      (today, new_boxes) = (Draft.of(for_buying, copy boxes.designs), plan.packed(fuller))
      fuller = finish_order(today, new_boxes, stocked_for(today, new_boxes), limits)
    }

    if needs_purchases(given, fuller) { return fuller }
    var better = Draft.of(given, fuller)
    reached = reach(better)
    finish(edit better, promised, nothing_to_leave(given), limits)
    if reach(better) <= before {
      // Rule 6 doesn't allow these swaps today, and with nothing to buy they can't be new boxes.
      for_buying.line.max_swaps = 0
      continue
    }

    // Repaying may leave general households short again. Each time, more have a box or food.
    boxes = better
    if reach(boxes) == reached { return none }
  }
}

fn keeps_the_promise(given: Problem, promised: [Design], designs: [Design]) -> Bool {
  with_food = restricted_households(given, designs)
  with_food >= restricted_households(given, promised)
    and with_food >= plain.best_design(given).count()
    and priority.find_debt(given, promised, designs) is none
}

pub data Outcome { plan: Plan, remedy: Remedy? }

// Rule 12. It shares no code with the check below.
spec fn is_no_worse(given: Problem, designs: [Design], others: [Design]) -> Bool {
  with_food = designs.sum(design => plan.restricted_in(given, design))
  before = others.sum(design => plan.restricted_in(given, design))
  with_food >= before and (with_food > before or with_box(designs) >= with_box(others))
}

spec fn with_box(designs: [Design]) -> Int {
  designs.sum(design => if design.is_packed { design.households.sum() } else { 0 })
}

fn reaches_as_far(given: Problem, designs: [Design], others: [Design]) -> Bool {
  claim result == is_no_worse(given, designs, others)

  (with_food, to_match) =
    (restricted_households(given, designs), restricted_households(given, others))
  with_food > to_match or (with_food == to_match and plan.served(designs) >= plan.served(others))
}

// `unswapped` is the outcome for the same month with no swaps, if this one may have any.
fn plans_to_beat(given: Problem, limits: Limits, unswapped: Outcome?) -> Outcome {
  claim if unswapped is some(rival) { is_no_worse(given, result.plan.designs, rival.plan.designs) }

  first = restricted_first(given, limits)
  var effort = Effort {}, to_beat = List<Design>()
  var boxes = if unswapped is some(rival) {
    to_beat = plan.packed((rival.remedy?.plan else rival.plan).designs)
    outdo(given, rival.plan.designs, first.designs, limits, edit effort)
  } else {
    serve_everyone(first, first.designs, limits, edit effort)
  }

  fuller = close_the_shortfall(edit boxes, first.designs, to_beat, limits, edit effort)
  designs = largest_first(boxes)
  if not keeps_the_promise(given, first.designs, designs) {
    panic("a general box took reserved food")
  }

  if unswapped is some(rival) and not reaches_as_far(given, designs, rival.plan.designs) {
    panic("swaps made the plan worse")
  }

  found = fuller.map(new_boxes => Remedy.checked(given, designs, new_boxes))
  Outcome { plan: Plan.checked(given, designs), remedy: found }
}

pub fn make_plans(given: Problem, limits: Limits) -> Outcome {
  claim identical(result.plan.problem, given)

  // The general households cost no restricted household its food.
  claim restricted_households(given, result.plan.designs)
    >= restricted_households(given, restricted_first(given, limits).designs)
  claim puts_each_diet_first(given, restricted_first(given, limits).designs, result.plan.designs)

  // This holds however badly `restricted_first` does.
  claim no_plain_box_serves_more(given, restricted_households(given, result.plan.designs))

  claim if result.remedy is some(found) {
    remedy.differs_only_by(given, found.plan.problem, found.purchases)
  }

  // Buying costs no restricted household its food.
  claim if result.remedy is some(found) {
    no_diet_loses_food(given, result.plan.designs, found.plan.designs)
  }

  // Swaps never do worse than the plan that's made when none are allowed.
  claim if given.line.max_swaps > 0 {
    is_no_worse(
      given,
      result.plan.designs,
      plans_to_beat(given.without_swaps(), limits, none).plan.designs,
    )
  } else {
    identical(result, plans_to_beat(given, limits, none))
  }

  unswapped = if given.line.max_swaps > 0 {
    plans_to_beat(given.without_swaps(), limits, none)
  } else {
    none
  }

  plans_to_beat(given, limits, unswapped)
}
