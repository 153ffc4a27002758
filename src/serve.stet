// Looks for the boxes and counts that feed the most households, with restricted diets first.
//
// Each change takes some households out of the draft, and then adds as many as it can.
import ./draft { Draft }
import ./effort { Effort }
import ./handout { top_up }
import ./lift
import ./plan
import ./positions { positions }
import ./priority { keeps_their_food }
import ./search { Limits, Score }
import ./settle { settle }

// After this many changes with no gain, the search wanders off and climbs again. A change here may
// rework every box, so unlike in buy.stet, the number doesn't grow with the warehouse.
const max_stall = 150

pub data Scope {
  has_general: Bool = true,
  max_restricted_designs: Int? = none,  // The other places on the line are for general boxes.
  may_reserve: Bool = false,  // Whether to set food aside for those that the line has no room for.
  // Whether to look for the close fits that `settle` misses, which is slow.
  is_tight: Bool = false,
}

pub fn is_restricted_box(boxes: Draft, at: Size) -> Bool {
  boxes.designs[at].is_packed and boxes.designs[at].restricted_households(boxes.problem) > 0
}

pub fn restricted_boxes(boxes: Draft) -> List<Size> {
  positions(boxes.designs.size).filter(at => is_restricted_box(boxes, at))
}

pub fn restricted_with_box(boxes: Draft) -> Int {
  restricted_boxes(boxes).sum(at => boxes.designs[at].restricted_households(boxes.problem))
}

fn Scope.allows(self, boxes: Draft, at: Size, diet: Size) -> Bool {
  if not boxes.designs[at].is_packed { return false }
  if not boxes.problem.diets[diet].is_restricted or is_restricted_box(boxes, at) { return true }
  most = @max_restricted_designs else return true
  restricted_boxes(boxes).size < most
}

fn Scope.diets(self, boxes: Draft) -> List<Size> {
  diets = boxes.problem.diets
  positions(diets.size).filter(diet => @has_general or diets[diet].is_restricted)
}

// Gives a design to as many more households of a diet as it can, reworking any box to make room.
fn grow(edit boxes: Draft, at: Size, diet: Size, scope: Scope, edit effort: Effort) {
  var step = 1
  while boxes.unserved(diet) > 0 {
    if boxes.designs[at].count() > 0 and boxes.suits(at, diet) {
      boxes.pack_more(at, diet, boxes.unserved(diet))
      if boxes.unserved(diet) == 0 { return }
    }

    step = min(step, boxes.unserved(diet))
    var trial = boxes
    trial.adjust(at, diet, step)
    var fits = settle(edit trial, at, edit effort)
    if not fits and scope.is_tight {
      trial = boxes
      trial.adjust(at, diet, step)
      fits = lift.repack_from_stock(edit trial, at, edit effort)
    }

    if fits {
      boxes = trial
      step *= 4
    } else if step == 1 {
      return
    } else {
      step = step.ceil_div(8)
    }
  }
}

// Making a box suit one more diet seldom pays, so it's tried only with the chance `of_sharing`.
fn add_diet(
  edit boxes: Draft,
  diet: Size,
  scope: Scope,
  of_sharing: F64,
  last: Size?,
  edit effort: Effort,
) {
  var order = effort.shuffled(boxes.designs.size + 1)  // The extra one stands for a new design.
  order.sort_by(at => at == last)
  existing = boxes.designs.size
  for at in order {
    if boxes.unserved(diet) == 0 { return }
    if at == existing {
      add_design(edit boxes, diet, scope, edit effort)
    } else if boxes.suits(at, diet) or effort.rng.chance(of_sharing) {
      if scope.allows(boxes, at, diet) { grow(edit boxes, at, diet, scope, edit effort) }
    }
  }
}

fn add_design(edit boxes: Draft, diet: Size, scope: Scope, edit effort: Effort) -> ignorable Bool {
  if boxes.is_line_full() { return false }
  before = boxes.designs.size
  at = boxes.open()
  if scope.allows(boxes, at, diet) { grow(edit boxes, at, diet, scope, edit effort) }
  boxes.drop_unused()
  boxes.designs.size > before
}

// Finds food for as many more of a diet's households as it can, in any number of designs. Those
// that the line has no room for are reserved.
fn set_aside(edit boxes: Draft, diet: Size, scope: Scope, edit effort: Effort) {
  for at in effort.shuffled(boxes.designs.size) {
    if boxes.designs[at].is_packed or boxes.designs[at].households[diet] == 0 { continue }

    // Passing one by leaves its households to a new design, which can use an odd lot.
    if effort.rng.chance(0.5) { grow(edit boxes, at, diet, scope, edit effort) }
  }

  while boxes.unserved(diet) > 0 {
    is_full = boxes.is_line_full()
    at = boxes.open()
    if is_full or not scope.allows(boxes, at, diet) { boxes.reserve(at) }
    grow(edit boxes, at, diet, scope, edit effort)
    if boxes.designs[at].count() == 0 { break }
  }

  boxes.drop_unused()
}

// `last` is the design that just shrank. The others get the first go at the food that it freed.
fn add_households(
  edit boxes: Draft,
  scope: Scope,
  of_sharing: F64,
  last: Size?,
  edit effort: Effort,
) {
  var diets = scope.diets(boxes)
  effort.rng.shuffle(edit diets)
  restricted = diets.filter(diet => boxes.problem.diets[diet].is_restricted)
  general = diets.filter(diet => not boxes.problem.diets[diet].is_restricted)
  for diet in restricted {
    add_diet(edit boxes, diet, scope, of_sharing, last, edit effort)
  }

  if scope.may_reserve {
    for diet in restricted { set_aside(edit boxes, diet, scope, edit effort) }
  }

  for diet in general {
    add_diet(edit boxes, diet, scope, of_sharing, last, edit effort)
  }

  for diet in restricted + general {
    while boxes.unserved(diet) > 0 and add_design(edit boxes, diet, scope, edit effort) {}
  }
}

// Returns the design that lost households, if it's still there.
fn remove_households(edit boxes: Draft, edit effort: Effort) -> Size? {
  (at, diet) = try search.random_group(boxes, edit effort)
  if effort.rng.chance(0.15) {
    boxes.clear_households(at)
  } else {
    most = boxes.designs[at].households[diet]
    boxes.adjust(at, diet, -search.random_amount(boxes, at, most, edit effort))
  }

  if boxes.designs[at].count() > 0 { return at }
  boxes.drop_unused()
  none
}

fn change(edit boxes: Draft, scope: Scope, edit effort: Effort) {
  var last = remove_households(edit boxes, edit effort)
  while effort.rng.chance(0.4) { last = remove_households(edit boxes, edit effort) }
  add_households(edit boxes, scope, 0.3, last, edit effort)
}

// The line doesn't limit the designs that are set aside, so a tie goes to the fewest.
fn Scope.score(self, boxes: Draft) -> Score {
  Score {
    restricted: plan.restricted_households(boxes.problem, boxes.designs),
    households: boxes.served(),
    merit: if @may_reserve {
      -F64(boxes.designs.count(design => not design.is_packed))
    } else {
      0.0
    },
  }
}

// Whether food was set aside at a restricted household's cost. It's no substitute for a box, and a
// diet whose box has given way keeps its food, even if that would feed more of the others.
fn Scope.robs(self, start: Draft, boxes: Draft) -> Bool {
  if not @may_reserve { return false }
  if restricted_with_box(boxes) < restricted_with_box(start) { return true }
  @max_restricted_designs is not none
    and not keeps_their_food(start.problem, start.designs, boxes.designs)
}

// `first` is the draft in which nobody has been robbed.
fn improve(edit best: Draft, first: Draft, scope: Scope, limits: Limits, edit effort: Effort) {
  diets = scope.diets(first).map(diet => first.problem.diets[diet])
  ideal = Score {
    restricted: diets.filter(diet => diet.is_restricted).sum(diet => diet.households),
    households: diets.sum(diet => diet.households),
  }

  best = search.improve(
    best,
    ideal,
    max_stall,
    limits,
    edit effort,
    boxes => scope.score(boxes),
    (edit boxes, edit work) => {
      change(edit boxes, scope, edit work)
      not scope.robs(first, boxes)
    },
  )
}

// Gives a design to one more household, with no regard to its food. The position after the last is
// a new design. If the diet takes over, the others lose their boxes. Returns false if it can't.
fn Scope.add_one(self, edit boxes: Draft, at: Size, diet: Size, takes_over: Bool) -> Bool {
  (is_new, is_full) = (at == boxes.designs.size, boxes.is_line_full())
  if is_new { _ = boxes.open() }
  count = if takes_over { boxes.designs[at].count() + 1 } else { 1 }
  if takes_over { boxes.clear_households(at) }
  if count > boxes.unserved(diet) { return false }
  if (is_new and is_full) or not @allows(boxes, at, diet) {
    if not (is_new and @may_reserve and boxes.problem.diets[diet].is_restricted) { return false }
    boxes.reserve(at)
  }

  boxes.adjust(at, diet, count)
  true
}

// Feeds one more household by a close fit that the search has missed, or returns false.
//
// A household can only join a design if some box suits both it and those who have that design. If
// none does, and the line is full, the close fit may be a box for its diet alone. So each design is
// also tried with the diet taking it over, for one more household than it had.
fn Scope.add_close_fit(self, edit boxes: Draft, first: Draft) -> Bool {
  var effort = Effort {}
  for diet in @diets(boxes).filter(diet => boxes.unserved(diet) > 0) {
    for at in 0..=boxes.designs.size {
      for takes_over in [false, true] {
        var trial = boxes
        if @add_one(edit trial, at, diet, takes_over)
            and @score(boxes).is_below(@score(trial))
            and not @robs(first, trial)
            and lift.repack_from_stock(edit trial, at, edit effort) {
          boxes = trial
          return true
        }
      }
    }
  }

  false
}

pub fn serve(take start: Draft, scope: Scope, limits: Limits, edit effort: Effort) -> Draft {
  var best = start
  add_households(edit best, scope, 1.0, none, edit effort)
  first = copy best
  improve(edit best, first, scope, limits, edit effort)

  // Only a month that's shown to need the slower search gets it.
  if scope.add_close_fit(edit best, first) {
    tight = Scope { ..scope, is_tight: true }
    add_households(edit best, tight, 1.0, none, edit effort)
    improve(edit best, first, tight, limits.briefly(), edit effort)
  }

  best
}

// After a box has given up its place, this fits waiting restricted households into the boxes on the
// line, and uses the food that that frees. The total comes first here, or a small diet would just
// take the place back.
pub fn serve_waiting(take start: Draft, limits: Limits) -> Draft {
  var first = start, effort = Effort {}
  top_up(edit first)
  given = first.problem
  search.improve(
    first,
    Score { households: given.households() },
    max_stall,
    limits,
    edit effort,
    boxes => Score { households: boxes.served(), merit: F64(restricted_with_box(boxes)) },
    (edit boxes, edit work) => {
      change(edit boxes, Scope {}, edit work)
      top_up(edit boxes)
      keeps_their_food(given, first.designs, boxes.designs)
    },
  )
}
