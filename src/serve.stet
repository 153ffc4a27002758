// Looks for the boxes and counts that feed the most households, with restricted diets first.
//
// Each change takes some households out of the draft, and then adds as many as it can.
import ./draft { Draft, Effort }
import ./plan
import ./priority { keeps_their_food }
import ./search { Limits, Score }
import ./settle { settle }

pub data Scope {
  has_general: Bool = true,
  max_restricted_designs: Int? = none,  // The other places on the line are for general boxes.
}

pub fn is_restricted_box(boxes: Draft, at: Size) -> Bool {
  boxes.designs[at].is_packed and boxes.designs[at].restricted_households(boxes.problem) > 0
}

pub fn restricted_boxes(boxes: Draft) -> List<Size> {
  List<Size>.filled_by(boxes.designs.size, at => at).filter(at => is_restricted_box(boxes, at))
}

fn Scope.allows(self, boxes: Draft, at: Size, diet: Size) -> Bool {
  if not boxes.designs[at].is_packed { return false }
  if not boxes.problem.diets[diet].is_restricted or is_restricted_box(boxes, at) { return true }
  most = @max_restricted_designs else return true
  restricted_boxes(boxes).size < most
}

fn Scope.diets(self, boxes: Draft) -> List<Size> {
  diets = boxes.problem.diets
  List<Size>
    .filled_by(diets.size, diet => diet)
    .filter(diet => @has_general or diets[diet].is_restricted)
}

// Gives a design to as many more households of a diet as it can, reworking any box to make room.
fn grow(edit boxes: Draft, at: Size, diet: Size, scope: Scope, edit effort: Effort) {
  if not scope.allows(boxes, at, diet) { return }
  var step = 1
  while boxes.unserved(diet) > 0 {
    if boxes.designs[at].count() > 0 and boxes.suits(at, diet) {
      boxes.adjust(at, diet, min(boxes.headroom(at), boxes.unserved(diet)))
      if boxes.unserved(diet) == 0 { return }
    }

    step = min(step, boxes.unserved(diet))
    var trial = boxes
    trial.adjust(at, diet, step)
    if settle(edit trial, at, edit effort) {
      boxes = trial
      step *= 4
    } else if step == 1 {
      return
    } else {
      step = step.ceil_div(8)
    }
  }
}

// Making a box suit one more diet seldom pays, so it's tried only with the chance `of_sharing`.
fn add_diet(
  edit boxes: Draft,
  diet: Size,
  scope: Scope,
  of_sharing: F64,
  last: Size?,
  edit effort: Effort,
) {
  var order = effort.shuffled(boxes.designs.size + 1)  // The extra one stands for a new design.
  order.sort_by(at => at == last)
  existing = boxes.designs.size
  for at in order {
    if boxes.unserved(diet) == 0 { return }
    if at == existing {
      add_design(edit boxes, diet, scope, edit effort)
    } else if boxes.suits(at, diet) or effort.rng.chance(of_sharing) {
      grow(edit boxes, at, diet, scope, edit effort)
    }
  }
}

fn add_design(edit boxes: Draft, diet: Size, scope: Scope, edit effort: Effort) -> ignorable Bool {
  if boxes.is_line_full() { return false }
  before = boxes.designs.size
  at = boxes.open()
  grow(edit boxes, at, diet, scope, edit effort)
  boxes.drop_unused()
  boxes.designs.size > before
}

// `last` is the design that just shrank. The others get the first go at the food that it freed.
fn add_households(
  edit boxes: Draft,
  scope: Scope,
  of_sharing: F64,
  last: Size?,
  edit effort: Effort,
) {
  var diets = scope.diets(boxes)
  effort.rng.shuffle(edit diets)
  diets.sort_by(diet => not boxes.problem.diets[diet].is_restricted)
  for diet in diets {
    add_diet(edit boxes, diet, scope, of_sharing, last, edit effort)
  }

  for diet in diets {
    while boxes.unserved(diet) > 0 and add_design(edit boxes, diet, scope, edit effort) {}
  }
}

// Returns the design that lost households, if it's still there.
fn remove_households(edit boxes: Draft, edit effort: Effort) -> Size? {
  (at, diet) = try search.random_group(boxes, edit effort)
  if effort.rng.chance(0.15) {
    boxes.clear_households(at)
  } else {
    most = boxes.designs[at].households[diet]
    boxes.adjust(at, diet, -search.random_amount(boxes, at, most, edit effort))
  }

  if boxes.designs[at].count() > 0 { return at }
  boxes.drop_unused()
  none
}

fn change(edit boxes: Draft, scope: Scope, edit effort: Effort) {
  var last = remove_households(edit boxes, edit effort)
  while effort.rng.chance(0.4) { last = remove_households(edit boxes, edit effort) }
  add_households(edit boxes, scope, 0.3, last, edit effort)
}

fn score(boxes: Draft) -> Score {
  Score {
    restricted: plan.restricted_households(boxes.problem, boxes.designs),
    households: boxes.served(),
  }
}

pub fn serve(take start: Draft, scope: Scope, limits: Limits, edit effort: Effort) -> Draft {
  diets = scope.diets(start).map(diet => start.problem.diets[diet])
  ideal = Score {
    restricted: diets.filter(diet => diet.is_restricted).sum(diet => diet.households),
    households: diets.sum(diet => diet.households),
  }

  var first = start
  add_households(edit first, scope, 1.0, none, edit effort)
  search.improve(first, ideal, 150, limits, edit effort, score, (edit boxes, edit work) => {
    change(edit boxes, scope, edit work)
    true
  })
}

// After a box has given up its place, this fits waiting restricted households into the boxes on the
// line, and uses the food that that frees. The total comes first here, or a small diet would just
// take the place back.
pub fn serve_waiting(take start: Draft, limits: Limits) -> Draft {
  var first = start, effort = Effort {}
  first.top_up()
  given = first.problem
  search.improve(
    first,
    Score { households: given.households() },
    150,
    limits,
    edit effort,
    boxes => Score {
      households: boxes.served(),
      merit: F64(plan.restricted_households(given, plan.packed(boxes.designs))),
    },
    (edit boxes, edit work) => {
      change(edit boxes, Scope {}, edit work)
      boxes.top_up()
      keeps_their_food(given, first.designs, boxes.designs)
    },
  )
}
