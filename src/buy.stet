// Looks for boxes that serve every household, and overdraw the stock as little as they can. What
// they overdraw is what has to be bought.
//
// `today` is always the plan that needs no purchases. A restricted household that gets no box here
// keeps its food from that plan.
import ./draft { Draft }
import ./effort { Effort }
import ./grouping
import ./lift
import ./plan { Choice, Design }
import ./positions { positions }
import ./pricing { Terms }
import ./priority
import ./problem { Problem }
import ./search { Limits, Score }

// Costs are in minimums' worth of food. These two are small, and only break ties: in favor of a
// shorter order, and of leaving stock for the other boxes.
const price_of_order_line = 0.01
const price_of_use = 0.0001

// A swap has to save food, and not just a line or two of the order.
pub const price_of_swap = 0.025

fn purchase_cost(left: Int, share: F64) -> F64 {
  if left >= 0 { 0.0 } else { price_of_order_line + F64(-left) * share }
}

// Returns what a choice adds to the order, when this much of its item is left.
pub fn added_cost(choice: Choice, left: Int, share: F64) -> F64 {
  purchase_cost(left - choice.boxes * choice.packages, share) - purchase_cost(left, share)
}

// Returns the cost of buying what the boxes and the kept food overdraw, and of this many swaps.
pub fn order_cost(boxes: Draft, kept: [Design] = [], swaps: Int = 0) -> F64 {
  var cost = price_of_swap * F64(swaps)
  for item, left in boxes.left {
    cost += purchase_cost(left - plan.packages_used(kept, item), boxes.problem.items[item].share())
  }

  cost
}

fn score(boxes: Draft, today: [Design]) -> Score {
  kept = priority.food_to_keep(boxes.problem, today, boxes.designs)
  Score {
    restricted: plan.restricted_households(boxes.problem, boxes.designs),
    households: boxes.served(),
    merit: -order_cost(boxes, kept, boxes.swaps()),
  }
}

fn refill(edit boxes: Draft, at: Size, category: Size, edit effort: Effort) -> ignorable Bool {
  items = boxes.problem.items
  count = boxes.designs[at].count()
  terms = Terms { lowest_price: price_of_use, swap_price: price_of_swap }
  pricing.refill(edit boxes, at, category, terms, edit effort, (_, choice, left) => {
    share = items[choice.item].share()
    added_cost(choice, left, share) + price_of_use * share * choice.per_box(count)
  })
}

// Chooses a portion by made-up prices, whatever is in stock.
fn scramble(edit boxes: Draft, at: Size, category: Size, edit effort: Effort) {
  prices = boxes.problem.items.map(item => item.share() * (0.5 + effort.rng.float()))
  growth = 1.0 + effort.rng.float()
  pricing.refill(edit boxes, at, category, Terms {}, edit effort, (_, pick, _) => {
    prices[pick.item] * F64(pick.packages).pow(growth)
  })
}

fn lighten(edit boxes: Draft, at: Size, category: Size, edit effort: Effort) -> ignorable Bool {
  items = boxes.problem.items
  pricing.refill(edit boxes, at, category, Terms {}, edit effort, (_, pick, _) => {
    F64(pick.packages) * F64(items[pick.item].weight)
  })
}

// Makes a box complete, suitable and light enough, whatever has to be bought for it. Returns false
// if it finds no way.
fn complete(edit boxes: Draft, at: Size, edit effort: Effort) -> Bool {
  categories = effort.shuffled(boxes.problem.categories.size)
  var is_complete = true
  for category in categories {
    if not refill(edit boxes, at, category, edit effort) { is_complete = false }
  }

  if is_complete { return true }

  // Some category was crowded out, so this starts again from the lightest box there is.
  for category in categories { boxes.empty(at, category) }
  for category in categories {
    if lighten(edit boxes, at, category, edit effort) { continue }
    if lift.repack_by_buying(edit boxes, at, edit effort) { break } else { return false }
  }

  for category in categories { refill(edit boxes, at, category, edit effort) }
  true
}

fn refill_overdrawn(edit boxes: Draft, category: Size, edit effort: Effort) {
  for at in effort.shuffled(boxes.designs.size) {
    if boxes.is_overdrawn(at, category) { refill(edit boxes, at, category, edit effort) }
  }
}

// Gives a diet's unserved households whichever box is cheapest, if any can be made to suit them.
fn place(edit boxes: Draft, diet: Size, today: [Design], edit effort: Effort) {
  waiting = boxes.unserved(diet)
  if waiting == 0 { return }
  start = copy boxes
  for at in 0..=start.designs.size {
    var trial = start
    if at == start.designs.size {
      if trial.is_line_full() { break }
      _ = trial.open()
    }

    trial.adjust(at, diet, waiting)
    if not complete(edit trial, at, edit effort) { continue }
    if score(boxes, today).is_below(score(trial, today)) { boxes = trial }
  }
}

// Forces another portion on a box, and lets the other boxes respond before it does.
fn shake_category(edit boxes: Draft, at: Size, category: Size, edit effort: Effort) {
  scramble(edit boxes, at, category, edit effort)
  for other in effort.shuffled(boxes.designs.size) {
    if other != at { refill(edit boxes, other, category, edit effort) }
  }

  if effort.rng.chance(0.8) { refill_overdrawn(edit boxes, category, edit effort) }
}

// Frees some weight and swaps in a box, and lets its other categories use them first.
fn shake_weight(edit boxes: Draft, at: Size, edit effort: Effort) {
  order = effort.shuffled(boxes.problem.categories.size)
  lighten(edit boxes, at, order[0], edit effort)
  for _, category in reverse order { refill(edit boxes, at, category, edit effort) }
}

// Lets two categories of a box choose again from nothing. The first goes by made-up prices for its
// stock, weight and swaps, and some stock may be hidden from it, so that it leaves the second more.
fn shake_swaps(edit boxes: Draft, at: Size, category: Size, edit effort: Effort) -> Bool {
  given = boxes.problem
  other = effort.rng.below(given.categories.size)
  boxes.empty(at, category)
  boxes.empty(at, other)

  count = boxes.designs[at].count()
  prices = given.items.map(item => item.share() * (0.5 + effort.rng.float()))
  weight_price = 4.0 * effort.rng.float().powi(2) / F64(given.line.lifting_limit)
  use_price = effort.rng.float().powi(3)
  item = effort.rng.choice(boxes.approved[other]) else panic("the box had food for it")
  hidden = if effort.rng.chance(0.5) { effort.rng.between(0, max(boxes.left[item], 0)) } else { 0 }
  boxes.withhold_packages(item, hidden)
  terms = Terms { swap_price: F64(count) * effort.rng.float().powi(8) }
  is_filled = pricing.refill(edit boxes, at, category, terms, edit effort, (_, choice, left) => {
    packages = choice.boxes * choice.packages
    to_buy = max(packages - max(left, 0), 0)
    prices[choice.item] * (F64(to_buy) + use_price * F64(packages))
      + weight_price * F64(packages) * F64(given.items[choice.item].weight)
  })

  boxes.withhold_packages(item, -hidden)
  if not (is_filled and refill(edit boxes, at, other, edit effort)) { return false }
  for changed in [category, other] { refill_overdrawn(edit boxes, changed, edit effort) }
  refill(edit boxes, at, category, edit effort)
}

// The kinds of change that the search tries. Each column has their odds.
table Move        | without_swaps: Int | with_swaps: Int {
  shake_category  | 4                  | 4
  shake_weight    | 1                  | 1
  unseat_diet     | 1                  | 1  // It loses its boxes in one design, and is placed afresh.
  move_households | 4                  | 4
  shake_swaps     | 0                  | 5
}

fn Move.odds(self, has_swaps: Bool) -> Int {
  if has_swaps { @with_swaps } else { @without_swaps }
}

fn random_move(has_swaps: Bool, edit effort: Effort) -> Move {
  var roll = effort.rng.below(Move.all.sum(move => move.odds(has_swaps)))
  for move in Move.all {
    if roll < move.odds(has_swaps) { return move }
    roll -= move.odds(has_swaps)
  }

  panic("the roll is below the sum of the odds")
}

fn change(edit boxes: Draft, diets: [Size], today: [Design], edit effort: Effort) -> Bool {
  (at, diet) = search.random_group(boxes, edit effort) else return false
  category = effort.rng.below(boxes.problem.categories.size)

  // A slot is split by what's on the shelf, so the food that's kept has to be off it.
  has_swaps = boxes.problem.line.max_swaps > 0
  kept = if has_swaps { priority.food_to_keep(boxes.problem, today, boxes.designs) } else { [] }
  boxes.withhold(kept)
  match random_move(has_swaps, edit effort) {
    :shake_category => shake_category(edit boxes, at, category, edit effort)
    :shake_weight => shake_weight(edit boxes, at, edit effort)
    :shake_swaps => if not shake_swaps(edit boxes, at, category, edit effort) { return false }
    :unseat_diet => {
      boxes.adjust(at, diet, -boxes.designs[at].households[diet])
      boxes.drop_unused()
    }
    :move_households => {
      to = search.move_households(edit boxes, edit effort) else return false
      if not complete(edit boxes, to, edit effort) { return false }
      if effort.rng.chance(0.3) { shake_category(edit boxes, to, category, edit effort) }
      for other in 0..boxes.problem.categories.size {
        refill_overdrawn(edit boxes, other, edit effort)
      }
    }
  }

  boxes.release(kept)
  for index in effort.shuffled(diets.size) { place(edit boxes, diets[index], today, edit effort) }
  true
}

fn improve(edit best: Draft, diets: [Size], today: [Design], limits: Limits, edit effort: Effort) {
  given = best.problem
  ideal = Score { restricted: given.restricted_households(), households: given.households() }

  // A change here touches few items, so the more there are, the longer a gain takes to turn up.
  max_stall = 25 * given.items.size
  best = search.improve(
    best,
    ideal,
    max_stall,
    limits,
    edit effort,
    boxes => score(boxes, today),
    (edit boxes, edit work) => change(edit boxes, diets, today, edit work),
  )
}

// A diet stays short if it has no possible box, or if it can't share one and the line is full. The
// result has only the boxes to pack, and is no worse than `to_beat`.
pub fn serve_by_buying(
  start: Draft,
  limits: Limits,
  edit effort: Effort,
  to_beat: [Design] = [],
) -> Draft {
  given = start.problem
  today = start.designs
  var best = Draft.of(given, plan.packed(today))
  for at in 0..best.designs.size {
    if best.spare_swaps(at) < 0 { _ = complete(edit best, at, edit effort) }
  }

  diets = positions(given.diets.size).filter(diet => {
    best.unserved(diet) < given.diets[diet].households
      or lift.box_for_diet(given, diet) is not :impossible(_)
  })

  if diets.all(diet => best.unserved(diet) == 0) { return best }

  for diet in diets { place(edit best, diet, today, edit effort) }
  if not to_beat.is_empty() {
    rival = Draft.of(given, copy to_beat)
    if not score(rival, today).is_below(score(best, today)) { best = rival }
  }

  improve(edit best, diets, today, limits, edit effort)

  // A change moves one diet, so the search can miss a grouping in which several move together.
  with_box = plan.restricted_households(given, best.designs)
  if grouping.serve_more(given, diets, with_box, limits.briefly().max_steps) is some(designs) {
    best = Draft.of(given, designs)
    for diet in diets { place(edit best, diet, today, edit effort) }
    improve(edit best, diets, today, limits, edit effort)
  }

  best
}
