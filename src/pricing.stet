// Chooses the cheapest food for one category of a design. Each search has its own prices.
import ./draft { Draft }
import ./effort { Effort }
import ./plan { Choice, Entry, Slot }
import ./portion { Offer, Pick, Portion, Request }
import ./swaps { Allowance }

pub data Terms {
  // What it costs to go over the lifting limit by as much again. If none, it isn't allowed.
  overweight_price: F64? = none,
  lowest_price: F64 = 0.0,  // No portion that meets a minimum costs less.
  spreads: Bool = false,
  swap_price: F64? = none,  // If none, the category gets no swaps.
  // For each swap beyond the design's limit. If none, there can't be any.
  excess_price: F64? = none,
  withheld_swaps: Int = 0,  // The design's limit is this many fewer than the line allows.
}

// The cost of adding a choice to some other picks, given how much of its item other boxes leave.
pub type Price = fn([Pick], Choice, Int) -> F64

// Lists the items that a box may use, roughly from the cheapest up.
fn list_offers(
  boxes: Draft,
  at: Size,
  category: Size,
  edit effort: Effort,
  price: Price,
) -> List<Offer> {
  count = boxes.designs[at].count()
  var ranked = List<(F64, Offer)>()
  ranked.reserve(boxes.approved[category].size)
  for item in boxes.approved[category] {
    if not boxes.may_hold(at, item) { continue }
    stocked = boxes.problem.items[item]
    parts = stocked.worth[category].parts
    unit_price =
      price([], Choice { item, packages: 1, boxes: count }, boxes.left[item]) / F64(parts)
    offer = Offer {
      item,
      parts,
      weight: stocked.weight,
      in_stock: max(boxes.left[item], 0) / count,
    }

    ranked.push((unit_price * (1.0 + effort.rng.float() / 2.0), offer))
  }

  ranked.sort_by(((rank, _)) => rank)
  ranked.map(((_, offer)) => offer)
}

// Returns the swaps that one empty category of a design may have, if it may have any.
fn swap_allowance(boxes: Draft, at: Size, terms: Terms) -> Allowance? {
  if not boxes.designs[at].is_packed or boxes.problem.line.max_swaps == 0 { return none }
  free_swaps = max(boxes.spare_swaps(at) - terms.withheld_swaps, 0)
  Allowance {
    boxes: boxes.designs[at].count(),
    max_swaps: if terms.excess_price is none { free_swaps } else { boxes.problem.line.max_swaps },
    free_swaps,
    swap_price: try terms.swap_price,
    excess_price: terms.excess_price else 0.0,
  }
}

// Chooses a box's food for one category afresh, keeping what it has unless something is cheaper. If
// nothing fits, it leaves the category empty and returns false.
pub fn refill(
  edit boxes: Draft,
  at: Size,
  category: Size,
  terms: Terms,
  edit effort: Effort,
  price: Price,
) -> ignorable Bool {
  was_filled = boxes.is_filled(at, category)
  swapping = if was_filled and boxes.has_swaps(at, category) {
    boxes.designs[at].slots_of(category)
  } else {
    []
  }

  count = boxes.designs[at].count()
  before = boxes.empty(at, category)
  offers = list_offers(boxes, at, category, edit effort, price)
  limit = boxes.problem.line.lifting_limit
  parts = boxes.problem.categories[category].parts
  spare = boxes.spare_weight(at)
  overweight_price = terms.overweight_price else 0.0
  request = Request {
    parts,
    max_weight: if terms.overweight_price is none { spare } else { limit },
    free_weight: spare,
    weight_price: overweight_price / F64(limit),
    weight_fee: overweight_price / 20.0,
    lowest_price: terms.lowest_price / F64(parts),
    spreads: terms.spreads,
    max_steps: 300 + 10 * offers.size,
  }

  weight = before.sum(pick => pick.packages * boxes.problem.items[pick.item].weight)
  var cost = request.weight_cost(F64(weight))
  for index, pick in before {
    cost += price(before[..index], pick.in_boxes(count), boxes.left[pick.item])
  }

  can_stay = was_filled and weight <= request.max_weight
  current = if can_stay { Portion { picks: before, cost } } else { none }

  answer = portion.cheapest(request, offers, current, (picks, pick) => {
    price(picks, pick.in_boxes(count), boxes.left[pick.item])
  })

  effort.steps += answer.steps + boxes.designs[at].entries.size + boxes.approved[category].size
  if swap_allowance(boxes, at, terms) is some(allowance) {
    filling = swaps.cheapest(
      request,
      allowance,
      offers,
      boxes.left,
      answer.portion,
      swapping,
      edit effort.rng,
      (picks, choice) => { price(picks, choice, boxes.left[choice.item]) },
    )

    effort.steps += filling.steps
    slots = filling.slots else return false
    for choices in slots { boxes.fill(at, Slot { category, choices }) }
    return true
  }

  chosen = answer.portion else return false
  for pick in chosen.picks {
    boxes.add_entry(at, Entry { item: pick.item, category, packages: pick.packages })
  }

  true
}
