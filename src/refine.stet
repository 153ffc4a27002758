// Favors variety and older stock, without serving fewer households. Ahead of those, it leaves the
// packages in `to_leave` on the shelf if it can, and then does with as few swaps as it can. Swaps
// for older stock are left to rotate.stet.
//
// A box pays 1 for each minimum's worth of food in it, so waste costs in proportion. The prices
// below are on the same scale, for one category of one box.
import ./draft { Draft }
import ./effort { Effort }
import ./handout { join_twins, top_up }
import ./plan { Choice }
import ./portion { Pick }
import ./positions { positions }
import ./pricing { Terms }
import ./problem { Problem }
import ./search { Limits, Score }
import ./settle { settle }

const price_of_sameness = 0.5  // Paid in full for one food, by half for two equal foods, and so on.
const price_of_newness = 0.4   // Paid in full for the newest stock, and not at all for the oldest.

// For each household, so that the line isn't changed over for nothing.
const price_of_design = 0.02

// For each package that should have been left. It's far above the others, since it outranks them.
const price_of_taking = 1000.0

// For each swap, which outranks all but that.
const price_of_swap = 100.0

pub type Tastes {
  given: read Problem,
  stock: List<Int>,
  to_leave: [Int],              // By item.
  lot_prices: List<List<F64>>,  // The price of newness for a package, by item and lot.
}

// Lots are priced by the order of their dates, so that one very old lot doesn't flatten the rest.
pub fn Tastes.new(given: Problem, to_leave: [Int]) -> Tastes {
  var dates = given.items.flat_map(item => item.lots.map(lot => lot.received)).sorted()
  dates.dedup()
  lot_prices = given.items.map(item => {
    share = min(item.share(), 1.0)
    item.lots.map(lot => {
      rank = dates.partition_point(date => date < lot.received)
      price_of_newness * share * F64(rank) / F64(max(dates.size - 1, 1))
    })
  })

  Tastes { given, stock: given.items.map(item => item.stock()), to_leave, lot_prices }
}

// Returns the price of newness for all that's taken of an item, when this much is left.
fn Tastes.newness(self, item: Size, left: Int) -> F64 {
  var to_take = @stock[item] - left, total = 0.0
  for index, lot in @given.items[item].lots {
    if to_take == 0 { break }
    taken = min(to_take, lot.packages)
    total += F64(taken) * @lot_prices[item][index]
    to_take -= taken
  }

  total
}

// Returns what one box pays for food and sameness when it adds a pick to some others.
fn Tastes.food_price(self, category: Size, others: [Pick], pick: Pick) -> F64 {
  items = @given.items
  var before = 0.0
  for other in others {
    if items[other.item].food == items[pick.item].food {
      before += F64(other.packages) * items[other.item].worth[category].share
    }
  }

  share = F64(pick.packages) * items[pick.item].worth[category].share
  share + price_of_sameness * (min(before + share, 1.0).powi(2) - min(before, 1.0).powi(2))
}

// Returns what adding a choice to some picks costs each of a design's `count` boxes. A box has just
// one of a slot's choices, so they add no variety to each other.
pub fn Tastes.price(
  self,
  category: Size,
  count: Int,
  others: [Pick],
  choice: Choice,
  left: Int,
) -> F64 {
  Choice { item, packages, boxes } = choice
  left_after = left - boxes * packages
  if left_after < 0 { return F64.infinity() }
  food = F64(boxes) / F64(count) * @food_price(category, others, Pick.of(choice))
  newness = @newness(item, left_after) - @newness(item, left)
  taken = min(left, @to_leave[item]) - min(left_after, @to_leave[item])
  food + newness / F64(count) + price_of_taking * F64(taken)
}

fn Tastes.score(self, boxes: Draft) -> Score {
  var cost = price_of_design * F64(boxes.served()) * F64(boxes.designs.size)
  for item, left in boxes.left { cost += @newness(item, left) }
  var earlier = List<Pick>()
  for design in boxes.designs {
    for category in 0..@given.categories.size {
      earlier.clear()
      design.each_slot(category, choices => {
        for choice in choices {
          cost += F64(choice.boxes) * @food_price(category, earlier, Pick.of(choice))
        }

        for choice in choices { earlier.push(Pick.of(choice)) }
      })
    }
  }

  Score {
    restricted: plan.restricted_households(@given, boxes.designs),
    households: boxes.served(),
    spared: boxes.spared(@to_leave),
    swaps: boxes.swaps(),
    merit: -cost,
  }
}

// Chooses the most appealing portion that stock and weight allow. Returns false if it finds none.
fn Tastes.refill(self, edit boxes: Draft, at: Size, category: Size, edit effort: Effort) -> Bool {
  count = boxes.designs[at].count()
  terms = Terms { lowest_price: 1.0, spreads: true, swap_price: price_of_swap }
  is_filled = pricing.refill(
    edit boxes,
    at,
    category,
    terms,
    edit effort,
    (others, choice, left) => { @price(category, count, others, choice, left) },
  )

  is_filled and not boxes.is_overdrawn(at, category)
}

fn Tastes.refill_all(self, edit boxes: Draft, edit effort: Effort) -> Bool {
  for at in effort.shuffled(boxes.designs.size) {
    for category in effort.shuffled(@given.categories.size) {
      if not @refill(edit boxes, at, category, edit effort) { return false }
    }
  }

  top_up(edit boxes)
  true
}

// Lets the boxes choose one category's food again, in a new order.
fn Tastes.deal_again(self, edit boxes: Draft, edit effort: Effort) -> Bool {
  category = effort.rng.below(@given.categories.size)
  order = effort.shuffled(boxes.designs.size)
  for at in order { boxes.empty(at, category) }
  for at in order {
    if not @refill(edit boxes, at, category, edit effort) { return false }
  }

  top_up(edit boxes)
  true
}

// Has the boxes do without more of an item that should be left. Unlike a refill, this can change
// their other categories too, to make room for something heavier.
fn Tastes.give_back(self, edit boxes: Draft, item: Size, edit effort: Effort) -> Bool {
  var held = List.filled_by(@to_leave.size, at => min(boxes.left[at], @to_leave[at]))
  missing = min(@to_leave[item], @stock[item]) - held[item]
  held[item] += effort.rng.between(1, missing)
  for at, packages in held { boxes.withhold_packages(at, packages) }
  is_settled = settle(edit boxes, effort.rng.below(boxes.designs.size), edit effort)
  for at, packages in held { boxes.withhold_packages(at, -packages) }
  is_settled and @refill_all(edit boxes, edit effort)
}

// Has a design do without one of its swaps, whatever else must change for that.
fn Tastes.save_a_swap(self, edit boxes: Draft, edit effort: Effort) -> Bool {
  at = effort.rng.below(boxes.designs.size)
  if boxes.designs[at].swaps() == 0 { return false }
  withheld_swaps = boxes.spare_swaps(at) + 1
  settle(edit boxes, at, edit effort, withheld_swaps) and @refill_all(edit boxes, edit effort)
}

fn Tastes.change(self, edit boxes: Draft, edit effort: Effort) -> Bool {
  taken =
    positions(@to_leave.size).filter(item => boxes.left[item] < min(@to_leave[item], @stock[item]))
  if not taken.is_empty() and effort.rng.chance(0.2) {
    return @give_back(edit boxes, taken[effort.rng.below(taken.size)], edit effort)
  }

  if boxes.swaps() > 0 and effort.rng.chance(0.2) { return @save_a_swap(edit boxes, edit effort) }
  if effort.rng.chance(0.5) { return @deal_again(edit boxes, edit effort) }
  at = search.move_households(edit boxes, edit effort) else return false
  settle(edit boxes, at, edit effort) and @refill_all(edit boxes, edit effort)
}

pub fn refine(take start: Draft, limits: Limits, edit effort: Effort) -> Draft {
  refine_leaving(start, List.filled(start.left.size, 0), limits, edit effort)
}

pub fn refine_leaving(
  take start: Draft,
  to_leave: [Int],
  limits: Limits,
  edit effort: Effort,
) -> Draft {
  tastes = Tastes.new(start.problem, to_leave)
  var first = start
  if not tastes.refill_all(edit first, edit effort) { panic("a box can always keep what it has") }

  // This never wanders, since what it starts from is already good.
  var best = search.improve(
    first,
    none,
    limits.patience,
    limits,
    edit effort,
    boxes => tastes.score(boxes),
    (edit boxes, edit work) => tastes.change(edit boxes, edit work),
  )

  join_twins(edit best)
  best
}
