// Reworks the contents of a draft's boxes, but not their counts, until stock, weight and the limit
// on swaps allow them.
//
// The boxes negotiate. Each takes what's cheapest for it, and whatever is overdrawn gets dearer
// after each round, so that the boxes which have another choice give way.
import ./draft { Draft }
import ./effort { Effort }
import ./pricing { Terms }

const rounds = 8

// Using an item costs a little even if there's enough, so that boxes waste as little as they can.
const price_of_use = 0.02

// A swap costs more than a little waste, and far less than any shortage.
const price_of_swap = 0.1

// Returns the cost of lacking some packages, each of which is this share of a minimum.
fn shortage_cost(left: Int, share: F64) -> F64 {
  if left >= 0 { 0.0 } else { 1.0 + F64(-left) * share }
}

// Returns false if it finds no way, and the draft is then only fit to be thrown away. `changed` is
// the one design that may have food missing, or food that doesn't suit its households. It may
// have `withheld_swaps` fewer swaps than the line allows.
pub fn settle(
  edit boxes: Draft,
  changed: Size,
  edit effort: Effort,
  withheld_swaps: Int = 0,
) -> Bool {
  given = boxes.problem
  var item_prices = List.filled(given.items.size, 1.0)
  var weight_prices = List.filled(boxes.designs.size, 10.0)
  var swap_prices = List.filled(boxes.designs.size, 1.0)
  for round in 0..rounds {
    effort.steps += given.items.size + boxes.designs.size * given.categories.size
    var order = effort.shuffled(boxes.designs.size)
    if round == 0 { order.sort_by(at => at != changed) }
    for at in order {
      count = boxes.designs[at].count()
      terms = Terms {
        overweight_price: weight_prices[at] * F64(count),
        lowest_price: price_of_use,
        swap_price: price_of_swap,
        excess_price: swap_prices[at],
        withheld_swaps: if at == changed { withheld_swaps } else { 0 },
      }

      var is_heavy = boxes.spare_weight(at) < 0
      for category in effort.shuffled(given.categories.size) {
        is_unfilled = round == 0 and at == changed and not boxes.is_filled(at, category)
        has_excess = boxes.has_swaps(at, category) and boxes.spare_swaps(at) < terms.withheld_swaps
        if not (is_unfilled or is_heavy or has_excess or boxes.is_overdrawn(at, category)) {
          continue
        }

        is_filled = pricing.refill(
          edit boxes,
          at,
          category,
          terms,
          edit effort,
          (_, choice, left) => {
            share = given.items[choice.item].worth[category].share
            shortage = shortage_cost(left - choice.boxes * choice.packages, share)
              - shortage_cost(left, share)
            item_prices[choice.item] * (shortage + price_of_use * share * choice.per_box(count))
          },
        )

        if not is_filled { return false }
        is_heavy = boxes.spare_weight(at) < 0
      }
    }

    var is_settled = true
    for item, left in boxes.left {
      if left >= 0 { continue }
      item_prices[item] *= 2.0 + 4.0 * effort.rng.float()
      is_settled = false
    }

    for at, edit price in weight_prices {
      if boxes.spare_weight(at) >= 0 { continue }
      price *= 2.0 + 8.0 * effort.rng.float()
      is_settled = false
    }

    for at, edit price in swap_prices {
      if boxes.spare_swaps(at) >= (if at == changed { withheld_swaps } else { 0 }) { continue }
      price *= 2.0 + 8.0 * effort.rng.float()
      is_settled = false
    }

    if is_settled { return true }
  }

  false
}
