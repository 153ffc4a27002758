// Chooses one category's food for a design that may have swaps.
//
// It tries numbers of packages as portion.stet does. Where an item would run out, it also tries a
// slot that backs it up with others, which are chosen greedily.
import random
import ./plan { Choice, Slot }
import ./portion { Offer, Pick, Portion, Request }

pub data Allowance {
  boxes: Size,
  max_swaps: Int,
  free_swaps: Int,  // Each swap above this costs `excess_price` more.
  swap_price: F64,
  excess_price: F64,
}

fn Allowance.cost(self, swaps: Int) -> F64 {
  @swap_price * F64(swaps) + @excess_price * F64(max(swaps - @free_swaps, 0))
}

// Each slot is a list of its choices, and may have just one.
data Filling { slots: List<List<Choice>>, cost: F64 }

// The cost of adding a choice to some other picks, which can't be negative.
type Price = fn([Pick], Choice) -> F64

type Partial { missing: Int, weight: Int = 0, swaps: Int = 0, cost: F64 = 0.0 }

type Filler {
  request: Request,
  allowance: Allowance,
  offers: [Offer],
  left: [Int],  // By item.
  lightest_part: F64,
  slots: List<List<Spare>> = [],
  picks: List<Pick> = [],  // All of the choices in `slots`.
  best: Filling?,
  steps: Int = 0,
}

// A choice, with what its packages come to in one box, and how many boxes its stock would fill.
type Spare { choice: Choice, parts: Int, weight: Int, room: Int }

fn Spare.for_boxes(self, boxes: Size) -> Choice { Choice { ..@choice, boxes } }

fn Filler.spare(self, offer: Offer, packages: Size) -> Spare {
  Spare {
    choice: Choice { item: offer.item, packages, boxes: @allowance.boxes },
    parts: packages * offer.parts,
    weight: packages * offer.weight,
    room: max(@left[offer.item], 0) / packages,
  }
}

// Whether a choice has some stock, but too little for these boxes.
fn Filler.runs_out(self, spare: Spare, boxes: Int) -> Bool {
  @left[spare.choice.item] > 0 and spare.room < boxes
}

// This scales a cost, so that a greedy choice is usually the cheapest, but may be any.
fn luck(edit rng: random.Rng) -> F64 { 1.0 / (1.0 - rng.float()).sqrt() }

fn Filler.is_used(self, offer: Offer) -> Bool { @picks.any(pick => pick.item == offer.item) }

fn Filler.can_lift(self, partial: Partial, offer: Offer, packages: Size) -> Bool {
  packages <= (@request.max_weight - partial.weight) / offer.weight
}

// Shares the boxes among a slot's choices. Each fills as many as it has stock for, in order, and
// the rest go wherever it's cheapest to overdraw.
fn Filler.split(edit self, edit slot: List<Spare>, price: Price) {
  var waiting = @allowance.boxes
  for edit spare in slot {
    spare.choice.boxes = min(spare.room, waiting)
    waiting -= spare.choice.boxes
  }

  if waiting > 0 {
    @steps += 2 * slot.size
    each_more = slot.map(spare => @cost_of_more(spare, waiting, price))
    cheapest = each_more.find_min_by(cost => cost) else panic("a slot has choices")
    for at, edit spare in slot {
      // Odd packages make the first box that's overdrawn cheaper than the rest.
      if waiting > 1 and at != cheapest and @cost_of_more(spare, 1, price) < each_more[cheapest] {
        spare.choice.boxes += 1
        waiting -= 1
      }
    }

    slot[cheapest].choice.boxes += waiting
  }

  slot.retain(spare => spare.choice.boxes > 0)
}

// This is for each of the boxes that are added.
fn Filler.cost_of_more(self, spare: Spare, boxes: Size, price: Price) -> F64 {
  more = spare.for_boxes(spare.choice.boxes + boxes)
  (price(@picks, more) - price(@picks, spare.choice)) / F64(boxes)
}

fn Filler.least_weight(self, weight: Int, missing: Int) -> F64 {
  F64(weight) + F64(missing) * @lightest_part
}

// Every filling that's looked for has a swap, so one is paid for from the start.
fn Filler.is_promising(self, partial: Partial) -> Bool {
  at_least = partial.cost
    + F64(partial.missing) * @request.lowest_price
    + @request.weight_cost(@least_weight(partial.weight, partial.missing))
    + @allowance.cost(max(partial.swaps, 1))
  at_least < (@best?.cost else F64.infinity()) * (1.0 - 1e-9)
}

// Adds a slot, and returns what's then left to do.
fn Filler.push(edit self, partial: Partial, slot: [Spare], price: Price) -> Partial {
  @steps += slot.size
  next = Partial {
    missing: max(partial.missing - (slot.map(spare => spare.parts).min() else 0), 0),
    weight: partial.weight + (slot.map(spare => spare.weight).max() else 0),
    swaps: partial.swaps + slot.size - 1,
    cost: partial.cost + slot.sum(spare => price(@picks, spare.choice)),
  }

  for spare in slot { @picks.push(Pick.of(spare.choice)) }
  @slots.push(copy slot)
  next
}

fn Filler.pop(edit self) {
  slot = @slots.pop() else panic("it was pushed")
  @picks.truncate(@picks.size - slot.size)
}

// Takes the slots so far as the best filling, if they are.
fn Filler.propose(edit self, done: Partial) {
  if done.weight > @request.max_weight or done.swaps > @allowance.max_swaps { return }
  cost = done.cost + @request.weight_cost(F64(done.weight)) + @allowance.cost(done.swaps)
  if @best is some(best) and cost >= best.cost * (1.0 - 1e-9) { return }
  @best = Filling { slots: @slots.map(slot => slot.map(spare => spare.choice)), cost }
}

// Tries the slots that a design has now, both as they are and with their boxes shared out again.
fn Filler.try_keeping(edit self, slots: [Slot], price: Price) {
  for is_split_again in [false, true] {
    var partial = Partial { missing: @request.parts }
    for current in slots {
      var slot = current.choices.map(choice => {
        offer = @offers.first_where(offer => offer.item == choice.item) else panic("it suits")
        Spare { ..@spare(offer, choice.packages), choice }
      })

      if is_split_again {
        slot.sort_by(spare => (spare.room < @allowance.boxes, price(@picks, spare.for_boxes(1))))
        @split(edit slot, price)
      }

      partial = @push(partial, slot, price)
    }

    @propose(partial)
    for _ in slots { @pop() }
  }
}

// Returns slots that begin with `start`, and whose other choices each have at least these parts.
// Each has one more choice than the last, until one is in stock or there are no swaps left.
fn Filler.slots_for(
  edit self,
  partial: Partial,
  parts: Int,
  take start: List<Spare>,
  edit rng: random.Rng,
  price: Price,
) -> List<List<Spare>> {
  var spares = List<Spare>()
  for offer in @offers {
    packages = parts.ceil_div(offer.parts)
    if @is_used(offer) or start.any(spare => spare.choice.item == offer.item) { continue }
    if @can_lift(partial, offer, packages) { spares.push(@spare(offer, packages)) }
  }

  @steps += @offers.size
  var chosen = start, found = List<List<Spare>>()
  while partial.swaps + chosen.size <= @allowance.max_swaps {
    waiting = @allowance.boxes - chosen.sum(spare => spare.room)
    heaviest = chosen.map(spare => spare.weight).max() else 0
    penalties = spares.map(spare => {
      weight = partial.weight + max(heaviest, spare.weight)
      @request.weight_cost(@least_weight(weight, partial.missing - parts))
    })

    // `last` would take all of the boxes that are waiting, and `next` as many as it has stock for.
    var last: (F64, Size)? = none, next: (F64, Size)? = none
    for at, spare in spares {
      cost = (price(@picks, spare.for_boxes(waiting)) + penalties[at]) * luck(edit rng)
      if cost < (last?.0 else F64.infinity()) { last = (cost, at) }
      if not @runs_out(spare, waiting) { continue }
      boxes = max(spare.room, 1)
      in_all = price(@picks, spare.for_boxes(boxes)) + penalties[at] + @allowance.swap_price
      for_each = in_all / F64(boxes) * luck(edit rng)
      if for_each < (next?.0 else F64.infinity()) { next = (for_each, at) }
    }

    @steps += 2 * spares.size
    if last is some((_, at)) {
      var slot = chosen + [spares[at]]
      @split(edit slot, price)
      found.push(slot)
      if spares[at].room >= waiting { break }
    }

    (_, at) = next else break
    chosen.push(spares.swap_remove(at))
  }

  found
}

// Tries the ways to finish the filling. Only the last slot and the choices that back others up may
// use offers before `first`.
fn Filler.complete(edit self, first: Size, partial: Partial, edit rng: random.Rng, price: Price) {
  if not @is_promising(partial) { return }
  for slot in @slots_for(partial, partial.missing, [], edit rng, price) {
    @propose(@push(partial, slot, price))
    @pop()
  }

  for index in first..@offers.size {
    offer = @offers[index]
    if @is_used(offer) { continue }
    most = partial.missing.ceil_div(offer.parts) - 1
    likeliest = min(most, max(offer.in_stock, 1))
    for turn in 0..most {
      if @steps > @request.max_steps { return }
      @steps += 1
      packages = if turn < likeliest { likeliest - turn } else { turn + 1 }
      if not @can_lift(partial, offer, packages) { continue }
      spare = @spare(offer, packages)
      var slots: List<List<Spare>> = [[spare]]
      if @runs_out(spare, @allowance.boxes) and partial.swaps < @allowance.max_swaps {
        slots.append(@slots_for(partial, spare.parts, [spare], edit rng, price))
      }

      for _, slot in reverse slots {
        next = @push(partial, slot, price)
        if next.missing > 0 { @complete(index + 1, next, edit rng, price) } else { @propose(next) }
        @pop()
      }
    }
  }
}

pub data Answer { slots: List<List<Choice>>?, steps: Int }

// Returns the cheapest filling that it finds. `plain` is the best with no swaps, and `current` has
// the category's slots as they are, if they have swaps and may stay.
pub fn cheapest(
  request: Request,
  allowance: Allowance,
  offers: [Offer],
  left: [Int],
  plain: Portion?,
  current: [Slot],
  edit rng: random.Rng,
  price: Price,
) -> Answer {
  best = plain.map(found => Filling {
    slots: found.picks.map(pick => List.filled(1, pick.in_boxes(allowance.boxes))),
    cost: found.cost,
  })

  weights = offers.map(offer => F64(offer.weight) / F64(offer.parts))
  lightest_part = weights.min_by(weight => weight) else 0.0
  var filler = Filler { request, allowance, offers, left, lightest_part, best }
  if not current.is_empty() { filler.try_keeping(current, price) }
  if allowance.max_swaps > 0 {
    filler.complete(0, Partial { missing: request.parts }, edit rng, price)
  }

  Answer { slots: filler.best?.slots, steps: filler.steps }
}
