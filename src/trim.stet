// Shrinks the order by finding the cheapest food for one category of one design at a time. Unlike
// the search in buy.stet, this is exact, unless the category has too many portions to try.
import ./buy { added_cost, order_cost, price_of_swap }
import ./draft { Draft }
import ./knapsack { Goal, Load }
import ./plan { Choice, Design, Slot }
import ./positions { positions }
import ./search { Limits }

// With one design, a category within these gets all the steps that it needs. README.md gives them.
const max_small_items = 12
const max_small_packages = 256

// Six items can be put in slots in 203 ways. With more, only food without swaps is tried.
const max_swapping_items = 6

// One category of a design, whose food has been put back on the shelf.
type Gap { boxes: read Draft, at: Size, category: Size }

fn Gap.parts(self, item: Size) -> Int { @boxes.problem.items[item].worth[@category].parts }

// Returns the most packages of an item that a box has use for, and can lift.
fn Gap.most_packages(self, item: Size) -> Int {
  min(
    @boxes.problem.categories[@category].parts.ceil_div(@parts(item)),
    @boxes.spare_weight(@at) / @boxes.problem.items[item].weight,
  )
}

fn Gap.cost(self, choice: Choice) -> F64 {
  added_cost(choice, @boxes.left[choice.item], @boxes.problem.items[choice.item].share())
}

fn Gap.load(self, slot: Slot) -> Load {
  Load {
    parts: slot.parts(@boxes.problem),
    weight: slot.weight(@boxes.problem),
    cost: slot.choices.sum(choice => @cost(choice)) + price_of_swap * F64(slot.choices.size - 1),
  }
}

// Shares the boxes among some choices. Each fills what it has the stock for, and `main` takes the
// rest, but for any one box that another's odd packages make cheaper.
fn Gap.split(self, choices: [Choice], main: Size) -> List<Choice> {
  var shared = copy choices, waiting = @boxes.designs[@at].count()
  for edit choice in shared {
    choice.boxes = min(max(@boxes.left[choice.item], 0) / choice.packages, waiting)
    waiting -= choice.boxes
  }

  extra_costs = shared.map(one => @cost(Choice { ..one, boxes: one.boxes + 1 }))
  per_box = F64(shared[main].packages) * @boxes.problem.items[shared[main].item].share()
  for at in positions(shared.size).sorted_by(at => extra_costs[at]) {
    if at == main or waiting <= 1 or extra_costs[at] >= per_box { continue }
    shared[at].boxes += 1
    waiting -= 1
  }

  shared[main].boxes += waiting
  shared
}

// Returns the cheapest slot with these items as its choices, for each amount that it might provide.
fn Gap.cheapest_slots(self, items: [Size]) -> List<Slot> {
  minimum = @boxes.problem.categories[@category].parts
  amounts = items.flat_map(item => {
    List.filled_by(@most_packages(item), fewer => min((fewer + 1) * @parts(item), minimum))
  })

  Set.of(amounts).filter_map(amount => {
    choices = items.map(item => Choice { item, packages: amount.ceil_div(@parts(item)), boxes: 0 })
    if choices.any(choice => choice.packages > @most_packages(choice.item)) { return none }
    splits = List.filled_by(choices.size, main => @split(choices, main))
    best = splits.min_by(split => split.sum(choice => @cost(choice))) else panic("it has choices")

    // Another layout has the same slot without the choices that no box gets.
    if best.any(choice => choice.boxes == 0) { return none }
    Slot { category: @category, choices: best }
  })
}

// Returns each way to put these items in slots.
fn layouts(items: [Size], max_swaps: Int) -> List<List<List<Size>>> {
  var found: List<List<List<Size>>> = [[]]
  for placed, item in items {
    for at in 0..found.size {
      if placed - found[at].size < max_swaps {
        for slot in 0..found[at].size {
          var joined = found[at]
          joined[slot].push(item)
          found.push(joined)
        }
      }

      found[at].push([item])
    }
  }

  found
}

// Returns the cheapest food for the category, if that adds less than `max_cost` to the order.
fn Gap.cheapest(self, max_cost: F64, limits: Limits) -> List<Slot>? {
  given = @boxes.problem

  // The items with the most slots go first, while there are few portions to add them to.
  items = @boxes.approved[@category]
    .filter(item => @boxes.may_hold(@at, item))
    .sorted_by(item => -@most_packages(item))
  is_small = @boxes.designs.size == 1
    and items.size <= max_small_items
    and items.all(item => @most_packages(item) <= max_small_packages)
  ways = layouts(items, if items.size <= max_swapping_items { @boxes.spare_swaps(@at) } else { 0 })
  max_steps = if is_small {
    Int.max_value()
  } else {
    limits.max_steps / (20 * @boxes.designs.size * given.categories.size * ways.size)
  }

  if items.sum(item => @most_packages(item)) > max_steps { return none }
  parts = given.categories[@category].parts
  var goal = Goal { parts, max_weight: @boxes.spare_weight(@at), max_cost, max_steps }
  var best: List<Slot>? = none
  for layout in ways {
    groups = layout.map(choices => @cheapest_slots(choices))
    answer = knapsack.best_portion(groups.map(slots => slots.map(slot => @load(slot))), goal)
    slots = (answer.chosen else continue).map(((group, option)) => groups[group][option])
    goal.max_cost = slots.sum(slot => @load(slot).cost)
    best = slots
  }

  best
}

// Returns whether it shrank the order.
fn rework(edit boxes: Draft, at: Size, category: Size, limits: Limits) -> Bool {
  if not boxes.is_overdrawn(at, category) { return false }
  var emptied = copy boxes
  emptied.empty(at, category)
  before = order_cost(boxes) * (1.0 - 1e-12)
  slots = Gap { boxes: emptied, at, category }.cheapest(before - order_cost(emptied), limits)
    else return false
  boxes.replace(at, category, slots)
  true
}

// `kept` is the food that has to stay on the shelf. Returns whether the order shrank.
pub fn trim(edit boxes: Draft, kept: [Design], limits: Limits) -> ignorable Bool {
  boxes.withhold(kept)
  places = positions(boxes.designs.size).flat_map(at => {
    List.filled_by(boxes.problem.categories.size, category => (at, category))
  })

  // It goes round until every place has had a turn since the last gain.
  var next = 0, turns_left = places.size, has_shrunk = false
  while turns_left > 0 {
    (at, category) = places[next]
    next = (next + 1) % places.size
    if rework(edit boxes, at, category, limits) {
      has_shrunk = true
      turns_left = places.size
    } else {
      turns_left -= 1
    }
  }

  boxes.release(kept)
  has_shrunk
}
