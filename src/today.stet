// Makes today's plan, which needs no purchases. README.md gives its steps, under "How it chooses".
//
// `promised` is always what `restricted_first` gave the restricted diets.
import ./draft { Draft }
import ./effort { Effort }
import ./handout { reclaim, top_up }
import ./plain
import ./plan { Design, restricted_households }
import ./priority
import ./problem { Problem }
import ./reach { reach }
import ./refine { refine, refine_leaving }
import ./remedy
import ./rotate { rotate }
import ./search { Limits }
import ./serve { Scope, restricted_boxes, restricted_with_box, serve, serve_waiting }

// Plans for the restricted diets as if they had the warehouse and the line to themselves, and sets
// food aside for those that the line has no room for.
pub fn restricted_first(given: Problem, limits: Limits) -> Draft {
  var effort = Effort {}
  scope = Scope { has_general: false }
  var found = serve(Draft.new(given), scope, limits, edit effort)
  plain_box = plain.best_design(given)
  if found.served() < plain_box.count() {
    found = serve(Draft.of(given, [plain_box]), scope, limits, edit effort)
  }

  if not (found.is_line_full() and is_restricted_short(found)) { return found }
  with_reserves = serve(found, Scope { ..scope, may_reserve: true }, limits.briefly(), edit effort)
  feeds_more = restricted_households(given, with_reserves.designs) > found.served()
  if feeds_more { with_reserves } else { found }
}

// Returns the smallest restricted box that may give up its place on the line. A diet's only box
// keeps its place, unless the general households have no box of their own.
fn box_to_give_way(boxes: Draft) -> Size? {
  given = boxes.problem
  candidates = restricted_boxes(boxes)
  has_general_box = candidates.size < plan.packed(boxes.designs).size
  spare = candidates.filter(at => {
    for diet, count in boxes.designs[at].households {
      if count == 0 or not given.diets[diet].is_restricted { continue }
      if candidates.count(other => boxes.designs[other].households[diet] > 0) == 1 { return false }
    }

    true
  })

  choices = if spare.is_empty() and not has_general_box { candidates } else { spare }
  choices.min_by(at => boxes.designs[at].restricted_households(given))
}

fn is_general_short(boxes: Draft) -> Bool {
  for index, diet in boxes.problem.diets {
    if not diet.is_restricted and boxes.unserved(index) > 0 { return true }
  }

  false
}

fn is_restricted_short(boxes: Draft) -> Bool {
  restricted_with_box(boxes) < boxes.problem.restricted_households()
}

// A box for a handful of households can keep hundreds waiting. This takes such boxes off the line
// for as long as that feeds more households, and leaves their food reserved.
fn share_the_line(take start: Draft, limits: Limits, edit effort: Effort) -> Draft {
  claim identical(result.designs, (old start).designs) or result.served() > (old start).served()

  // `best` is `boxes` with the waiting restricted households fitted in. The next box to give way is
  // chosen from `boxes`, where a general box can still be told from a restricted one.
  var boxes = start, best = start
  while is_general_short(best) and boxes.is_line_full() {
    at = box_to_give_way(boxes) else break
    var trial = boxes
    trial.reserve(at)
    scope = Scope {
      max_restricted_designs: restricted_boxes(trial).size,
      may_reserve: is_restricted_short(start),
    }

    boxes = serve(trial, scope, limits, edit effort)
    shared = serve_waiting(boxes, limits.briefly())
    if shared.served() <= best.served() { break }
    best = shared
  }

  best
}

// The searches count all restricted diets together, so they may drop one for another that suits the
// general households better. They may also miss a box, or free food for one. This gives such diets
// their food, and returns whether any was owed.
fn repay(edit boxes: Draft, promised: [Design]) -> ignorable Bool {
  var has_repaid = false
  while priority.find_debt(boxes.problem, promised, boxes.designs) is some(debt) {
    reclaim(edit boxes, debt.diet, debt.entries, debt.households)
    has_repaid = true
  }

  has_repaid
}

// Repays what's owed, and puts the finishing touch on the swaps. Either may give the other more to
// do.
fn repay_and_rotate(edit boxes: Draft, promised: [Design], to_leave: [Int], limits: Limits) {
  repay(edit boxes, promised)
  while boxes.problem.line.max_swaps > 0 {
    var rotated = boxes
    rotate(edit rotated, to_leave, limits)
    was_owed = repay(edit rotated, promised)

    // A new choice in a shared design can cost a general household its box. See `reclaim`.
    if reach(rotated) < reach(boxes) { return }
    has_gained = reach(rotated) > reach(boxes)
    boxes = rotated
    if not (was_owed and has_gained) { return }
  }
}

fn nothing_to_leave(given: Problem) -> List<Int> { List.filled(given.items.size, 0) }

// Adds the general households to `start`, and reworks the boxes.
pub fn serve_everyone(
  take start: Draft,
  promised: [Design],
  limits: Limits,
  edit effort: Effort,
) -> Draft {
  has_reserves = start.designs.any(design => not design.is_packed)
  var everyone = serve(start, Scope { may_reserve: has_reserves }, limits, edit effort)
  top_up(edit everyone)
  var boxes = share_the_line(everyone, limits, edit effort)
  if repay(edit boxes, promised) { boxes = serve_waiting(boxes, limits.briefly()) }
  boxes = refine(boxes, limits, edit effort)

  // Reworking the boxes may have freed more that's owed.
  repay_and_rotate(edit boxes, promised, nothing_to_leave(boxes.problem), limits)
  boxes
}

// Returns a plan that reaches as far as `unswapped`, and is that one unless swaps feed more.
pub fn serve_more_with_swaps(
  given: Problem,
  unswapped: [Design],
  promised: [Design],
  limits: Limits,
  edit effort: Effort,
) -> Draft {
  var fallback = Draft.of(given, copy unswapped)
  repay(edit fallback, promised)
  if fallback.served() < given.households() {
    var boxes = serve_everyone(Draft.of(given, copy promised), promised, limits, edit effort)
    if reach(boxes) < reach(fallback) {
      boxes = serve_everyone(fallback, promised, limits, edit effort)
    }

    if reach(boxes) > reach(fallback) { return boxes }
  }

  repay_and_rotate(edit fallback, promised, nothing_to_leave(given), limits)
  fallback
}

// Reworks today's boxes to leave more of the stock that restricted households are waiting to use.
// Returns false if it finds no way.
pub fn leave_stock_for(
  edit boxes: Draft,
  after_buying: [Design],
  promised: [Design],
  limits: Limits,
  edit effort: Effort,
) -> Bool {
  to_leave = remedy.awaited(boxes.problem, boxes.designs, after_buying)
  spared = boxes.spared(to_leave)
  if spared == Draft.new(boxes.problem).spared(to_leave) { return false }
  var reworked = refine_leaving(boxes, to_leave, limits, edit effort)
  rotate(edit reworked, to_leave, limits)
  if reworked.spared(to_leave) <= spared { return false }
  repay_and_rotate(edit reworked, promised, to_leave, limits)
  if reach(reworked) < reach(boxes) { return false }
  boxes = reworked
  true
}

// How much of another plan's gain is left, once it has repaid what it owes.
pub type Gain = all | part | nothing

// Replaces today's plan with another that needs no purchases, unless that gains nothing.
pub fn adopt(
  edit boxes: Draft,
  take other: List<Design>,
  promised: [Design],
  limits: Limits,
) -> Gain {
  var better = Draft.of(boxes.problem, other)
  hoped_for = reach(better)
  repay_and_rotate(edit better, promised, nothing_to_leave(boxes.problem), limits)
  if reach(better) <= reach(boxes) { return :nothing }
  boxes = better
  if reach(boxes) == hoped_for { :all } else { :part }
}

pub fn keeps_the_promise(given: Problem, promised: [Design], designs: [Design]) -> Bool {
  with_food = restricted_households(given, designs)
  with_food >= restricted_households(given, promised)
    and with_food >= plain.best_design(given).count()
    and priority.find_debt(given, promised, designs) is none
}
