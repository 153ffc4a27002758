// Favors variety and older stock, without serving fewer households.
//
// A box pays 1 for each minimum's worth of food in it, so waste costs in proportion. The prices
// below are on the same scale, for one category of one box.
import ./draft { Draft, Effort, Terms }
import ./plan
import ./portion { Pick }
import ./problem { Problem }
import ./search { Limits, Score }
import ./settle { settle }

const price_of_sameness = 0.5  // Paid in full for one food, by half for two equal foods, and so on.
const price_of_newness = 0.4   // Paid in full for the newest stock, and not at all for the oldest.

// For each household, so that the line isn't changed over for nothing.
const price_of_design = 0.02

type Tastes {
  given: read Problem,
  stock: List<Int>,
  lot_prices: List<List<F64>>,  // The price of newness for a package, by item and lot.
}

// Lots are priced by the order of their dates, so that one very old lot doesn't flatten the rest.
fn Tastes.new(given: Problem) -> Tastes {
  var dates = given.items.flat_map(item => item.lots.map(lot => lot.received)).sorted()
  dates.dedup()
  lot_prices = given.items.map(item => {
    share = min(item.share(), 1.0)
    item.lots.map(lot => {
      rank = dates.partition_point(date => date < lot.received)
      price_of_newness * share * F64(rank) / F64(max(dates.size - 1, 1))
    })
  })

  Tastes { given, stock: given.items.map(item => item.stock()), lot_prices }
}

// Returns the price of newness for all that's taken of an item, when this much is left.
fn Tastes.newness(self, item: Size, left: Int) -> F64 {
  var to_take = @stock[item] - left, total = 0.0
  for index, lot in @given.items[item].lots {
    if to_take == 0 { break }
    taken = min(to_take, lot.packages)
    total += F64(taken) * @lot_prices[item][index]
    to_take -= taken
  }

  total
}

// Returns what one box pays for food and sameness when it adds a pick to some others.
fn Tastes.food_price(self, category: Size, others: [Pick], pick: Pick) -> F64 {
  items = @given.items
  var before = 0.0
  for other in others {
    if items[other.item].food == items[pick.item].food {
      before += F64(other.packages) * items[other.item].worth[category].share
    }
  }

  share = F64(pick.packages) * items[pick.item].worth[category].share
  share + price_of_sameness * (min(before + share, 1.0).powi(2) - min(before, 1.0).powi(2))
}

fn Tastes.score(self, boxes: Draft) -> Score {
  var cost = price_of_design * F64(boxes.served()) * F64(boxes.designs.size)
  for item, left in boxes.left { cost += @newness(item, left) }
  for design in boxes.designs {
    for category in 0..@given.categories.size {
      picks = design.entries
        .filter(entry => entry.category == category)
        .map(entry => Pick { item: entry.item, packages: entry.packages })
      for index, pick in picks {
        cost += F64(design.count()) * @food_price(category, picks[..index], pick)
      }
    }
  }

  Score {
    restricted: plan.restricted_households(@given, boxes.designs),
    households: boxes.served(),
    merit: -cost,
  }
}

// Chooses the most appealing portion that stock and weight allow. Returns false if it finds none.
fn Tastes.refill(self, edit boxes: Draft, at: Size, category: Size, edit effort: Effort) -> Bool {
  count = boxes.designs[at].count()
  terms = Terms { lowest_price: 1.0, spreads: true }
  is_filled = boxes.refill(at, category, terms, edit effort, (others, pick, left) => {
    left_after = left - count * pick.packages
    if left_after < 0 { return F64.infinity() }
    newness = @newness(pick.item, left_after) - @newness(pick.item, left)
    @food_price(category, others, pick) + newness / F64(count)
  })

  is_filled and boxes.designs[at].entries.all(entry => boxes.left[entry.item] >= 0)
}

fn Tastes.refill_all(self, edit boxes: Draft, edit effort: Effort) -> Bool {
  for at in effort.shuffled(boxes.designs.size) {
    for category in effort.shuffled(@given.categories.size) {
      if not @refill(edit boxes, at, category, edit effort) { return false }
    }
  }

  boxes.top_up()
  true
}

// Lets the boxes choose one category's food again, in a new order.
fn Tastes.deal_again(self, edit boxes: Draft, edit effort: Effort) -> Bool {
  category = effort.rng.below(@given.categories.size)
  order = effort.shuffled(boxes.designs.size)
  for at in order { boxes.empty(at, category) }
  for at in order {
    if not @refill(edit boxes, at, category, edit effort) { return false }
  }

  boxes.top_up()
  true
}

pub fn refine(take start: Draft, limits: Limits, edit effort: Effort) -> Draft {
  tastes = Tastes.new(start.problem)
  var first = start
  if not tastes.refill_all(edit first, edit effort) { panic("a box can always keep what it has") }

  // This never wanders, since what it starts from is already good.
  var best = search.improve(
    first,
    none,
    limits.patience,
    limits,
    edit effort,
    boxes => tastes.score(boxes),
    (edit boxes, edit work) => {
      if work.rng.chance(0.5) { return tastes.deal_again(edit boxes, edit work) }
      at = search.move_households(edit boxes, edit work) else return false
      settle(edit boxes, at, edit work) and tastes.refill_all(edit boxes, edit work)
    },
  )

  best.join_twins()
  best
}
