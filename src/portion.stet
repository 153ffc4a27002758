// Chooses whole packages that meet one category's minimum in one box, by branch and bound.
import ./plan { Choice }

pub data Offer {
  item: Size,
  parts: Int,
  weight: Int,
  in_stock: Int,  // How many each box could have before the item ran out.
} where parts > 0 and weight > 0

// What one box gets of an item.
pub data Pick { item: Size, packages: Size }

pub fn Pick.of(choice: Choice) -> Pick { Pick { item: choice.item, packages: choice.packages } }

pub fn Pick.in_boxes(self, boxes: Size) -> Choice {
  Choice { item: @item, packages: @packages, boxes }
}

pub data Request {
  parts: Int,
  max_weight: Int,   // A portion never weighs more.
  free_weight: Int,  // Weight above this is charged for.
  weight_price: F64,
  weight_fee: F64 = 0.0,    // This is charged too, however small the excess is.
  lowest_price: F64 = 0.0,  // No part costs less. It only serves to cut the search short.
  spreads: Bool = false,    // Whether to begin with a few of each offer, or many of the first.
  max_steps: Int,           // After this many, it only finishes the portion that it's on.
}

pub data Portion { picks: List<Pick>, cost: F64 }

pub fn Request.weight_cost(self, weight: F64) -> F64 {
  excess = weight - F64(@free_weight)
  if excess > 0.0 { @weight_fee + @weight_price * excess } else { 0.0 }
}

type Partial { missing: Int, weight: Int, cost: F64 }

type Chooser {
  request: Request,
  offers: [Offer],
  lightest_part: F64,
  picks: List<Pick> = [],
  best: Portion?,
  steps: Int = 0,
}

// Returns what's left to do after this pick, or none if that can't beat the best portion so far.
fn Chooser.after(
  edit self,
  partial: Partial,
  offer: Offer,
  packages: Size,
  price: fn([Pick], Pick) -> F64,
) -> Partial? {
  @steps += 1
  if packages > (@request.max_weight - partial.weight) / offer.weight { return none }
  next = Partial {
    missing: max(partial.missing - packages * offer.parts, 0),
    weight: partial.weight + packages * offer.weight,
    cost: partial.cost + price(@picks, Pick { item: offer.item, packages }),
  }

  at_least = next.cost
    + F64(next.missing) * @request.lowest_price
    + @request.weight_cost(F64(next.weight) + F64(next.missing) * @lightest_part)
  if @best is some(best) and at_least >= best.cost * (1.0 - 1e-9) { return none }
  next
}

// Tries the ways to finish the portion with the offers from `first` on.
fn Chooser.complete(edit self, first: Size, partial: Partial, price: fn([Pick], Pick) -> F64) {
  for index in first..@offers.size {
    offer = @offers[index]
    packages = partial.missing.ceil_div(offer.parts)
    done = @after(partial, offer, packages, price) else continue
    @best = Portion {
      picks: @picks + [Pick { item: offer.item, packages }],
      cost: done.cost + @request.weight_cost(F64(done.weight)),
    }
  }

  for index in first..@offers.size - 1 {
    offer = @offers[index]
    most = partial.missing.ceil_div(offer.parts) - 1
    wanted = if @request.spreads { most.ceil_div(@offers.size - index) } else { most }
    likeliest = min(wanted, offer.in_stock)

    // This counts down from the likeliest number, and then up from it.
    for turn in 0..most {
      packages = if turn < likeliest { likeliest - turn } else { turn + 1 }
      if @after(partial, offer, packages, price) is some(next) {
        @picks.push(Pick { item: offer.item, packages })
        @complete(index + 1, next, price)
        _ = @picks.pop()
      }

      if @steps > @request.max_steps { return }
    }
  }
}

pub data Answer { portion: Portion?, steps: Int }

// Returns the cheapest portion that it finds, which is `current` unless another beats it. Earlier
// offers are tried first. `price` gives the cost of adding a pick to some others, which can't be
// negative.
pub fn cheapest(
  request: Request,
  offers: [Offer],
  take current: Portion?,
  price: fn([Pick], Pick) -> F64,
) -> Answer {
  lightest_part = offers.map(offer => F64(offer.weight) / F64(offer.parts)).min_by(weight => weight)
    else return Answer { portion: current, steps: 0 }
  var chooser = Chooser { request, offers, lightest_part, best: current }
  chooser.complete(0, Partial { missing: request.parts, weight: 0, cost: 0.0 }, price)
  Answer { portion: chooser.best, steps: chooser.steps }
}
