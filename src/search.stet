// Improves a draft by trying random changes to it.
import ./draft { Draft }
import ./effort { Effort }

// Higher is better, and an earlier field outranks a later one.
pub data Score {
  restricted: Int = 0,
  households: Int,
  spared: Int = 0,  // Packages that are left for boxes that wait for a purchase.
  swaps: Int = 0,   // Here alone, lower is better.
  merit: F64 = 0.0,
}

pub fn Score.is_below(self, other: Score) -> Bool {
  if @restricted != other.restricted { return @restricted < other.restricted }
  if @households != other.households { return @households < other.households }
  if @spared != other.spared { return @spared < other.spared }
  if @swaps != other.swaps { return @swaps > other.swaps }
  @merit < other.merit - 1e-9 * other.merit.abs()
}

pub data Limits {
  patience: Int,   // The search ends after this many changes in a row that find nothing better,
  max_steps: Int,  // or after this much work.
}

pub fn Limits.briefly(self) -> Limits {
  Limits { patience: @patience / 5, max_steps: @max_steps / 5 }
}

// A change is kept if it's no worse than the draft was this many changes ago, which lets the search
// leave a dead end. This is known as late acceptance.
const memory = 30

// When a climb stalls even so, the search wanders for a while, keeping every change, and then
// climbs again from there.
type Climb { highest: Score, stalled: Int = 0, wandering: Int = 0 }

const max_wandering = 30

fn Climb.record(edit self, reached: Score, max_stall: Int, edit effort: Effort) {
  if @wandering > 0 or @highest.is_below(reached) {
    self = Climb { highest: reached, wandering: max(@wandering - 1, 0) }
  } else if @stalled < max_stall {
    @stalled += 1
  } else {
    @wandering = effort.rng.between(1, max_wandering)
  }
}

// Returns the best draft that it sees, which may be `start`. A change returns false if it has
// spoiled the draft. The search stops early if it reaches `ideal`. A climb has stalled after
// `max_stall` changes with no gain.
pub fn improve(
  take start: Draft,
  ideal: Score?,
  max_stall: Int,
  limits: Limits,
  edit effort: Effort,
  score: fn(Draft) -> Score,
  change: fn(edit Draft, edit Effort) -> Bool,
) -> Draft {
  last_step = effort.steps + limits.max_steps
  var best = start, best_score = score(start), current = start, current_score = best_score
  var history = List.filled(memory, best_score), turn = 0, best_turn = 0
  var climb = Climb { highest: best_score }
  while turn - best_turn < limits.patience and effort.steps < last_step {
    if ideal is some(goal) and not best_score.is_below(goal) { break }
    turn += 1
    effort.steps += current.left.size + current.designs.sum(design => design.entries.size)
    var trial = current
    if not change(edit trial, edit effort) { continue }
    trial_score = score(trial)
    is_worse = trial_score.is_below(current_score) and trial_score.is_below(history[turn % memory])
    if climb.wandering > 0 or not is_worse {
      current = trial
      current_score = trial_score
    }

    history[turn % memory] = current_score
    if climb.wandering > 0 { history = List.filled(memory, current_score) }
    climb.record(current_score, max_stall, edit effort)
    if best_score.is_below(current_score) {
      best = current
      best_score = current_score
      best_turn = turn
    }
  }

  best
}

// Chooses a design that has households, and one of their diets.
pub fn random_group(boxes: Draft, edit effort: Effort) -> (Size, Size)? {
  var groups = List<(Size, Size)>()
  for at, design in boxes.designs {
    for diet, count in design.households {
      if count > 0 { groups.push((at, diet)) }
    }
  }

  effort.rng.choice(groups)
}

// Chooses from 1 to `most` households to move. Good counts are those at which some item just runs
// out, so it often goes by the stock.
pub fn random_amount(boxes: Draft, at: Size, most: Int, edit effort: Effort) -> Int {
  item = effort.rng.below(boxes.left.size)
  per_box = effort.rng.between(1, 3)
  amount = match effort.rng.below(6) {
    0 => most
    1 => effort.rng.between(1, most)
    2 => boxes.left[item].abs() / per_box
    3 => boxes.designs[at].count() - boxes.problem.items[item].stock() / per_box
    else => F64(most).pow(effort.rng.float()).to_int_clamped(1, most)
  }

  if 1 <= amount <= most { amount } else { effort.rng.between(1, most) }
}

// Moves some households, or all of a box's, to another design or a new one. Returns that design,
// whose food may no longer suit or suffice.
pub fn move_households(edit boxes: Draft, edit effort: Effort) -> Size? {
  (from, diet) = try random_group(boxes, edit effort)
  var to = effort.rng.below(boxes.designs.size)
  if not (boxes.designs[from].is_packed and boxes.designs[to].is_packed) { return none }
  if to == from {
    if boxes.is_line_full() { return none }
    to = boxes.duplicate(from)
  }

  var moving = copy boxes.designs[from].households
  if effort.rng.chance(0.9) {
    amount = random_amount(boxes, from, moving[diet], edit effort)
    moving = List.filled_by(moving.size, each_diet => if each_diet == diet { amount } else { 0 })
  }

  for each_diet, count in moving {
    boxes.adjust(from, each_diet, -count)
    boxes.adjust(to, each_diet, count)
  }

  if boxes.designs[from].count() > 0 { return to }
  boxes.drop_unused()
  if to > from { to - 1 } else { to }
}
