// Shrinks the order by finding the cheapest food for one category of one design at a time. Unlike
// the search in buy.stet, this is exact, unless the category has too many portions to try.
import ./buy { purchase_cost }
import ./draft { Draft }
import ./knapsack { Goal, Load }
import ./plan { Choice, Design, Slot }
import ./search { Limits }

// With one design, a category within these gets all the steps that it needs. README.md gives them.
const max_small_items = 12
const max_small_packages = 256

fn order_cost(boxes: Draft) -> F64 {
  var cost = 0.0
  for item, left in boxes.left {
    cost += purchase_cost(left, boxes.problem.items[item].share())
  }

  cost
}

// One category of a design, whose food has been put back on the shelf.
type Gap { boxes: read Draft, at: Size, category: Size }

fn Gap.parts(self, item: Size) -> Int { @boxes.problem.items[item].worth[@category].parts }

// Returns the most packages of an item that a box has use for, and can lift.
fn Gap.most_packages(self, item: Size) -> Int {
  min(
    @boxes.problem.categories[@category].parts.ceil_div(@parts(item)),
    @boxes.spare_weight(@at) / @boxes.problem.items[item].weight,
  )
}

fn Gap.cost(self, choice: Choice) -> F64 {
  (left, share) = (@boxes.left[choice.item], @boxes.problem.items[choice.item].share())
  purchase_cost(left - choice.boxes * choice.packages, share) - purchase_cost(left, share)
}

fn Gap.load(self, slot: Slot) -> Load {
  Load {
    parts: slot.parts(@boxes.problem),
    weight: slot.weight(@boxes.problem),
    cost: slot.choices.sum(choice => @cost(choice)),
  }
}

// Returns the slots in which every box gets some number of one item.
fn Gap.slots_of(self, item: Size) -> List<Slot> {
  List.filled_by(@most_packages(item), fewer => {
    choice = Choice { item, packages: fewer + 1, boxes: @boxes.designs[@at].count() }
    Slot { category: @category, choices: [choice] }
  })
}

// Returns the cheapest food for the category, if that adds less than `max_cost` to the order.
fn Gap.cheapest(self, max_cost: F64, limits: Limits) -> List<Slot>? {
  given = @boxes.problem

  // The items with the most slots go first, while there are few portions to add them to.
  items = @boxes.approved[@category]
    .filter(item => @boxes.may_hold(@at, item))
    .sorted_by(item => -@most_packages(item))
  is_small = @boxes.designs.size == 1
    and items.size <= max_small_items
    and items.all(item => @most_packages(item) <= max_small_packages)
  max_steps = if is_small {
    Int.max_value()
  } else {
    limits.max_steps / (20 * @boxes.designs.size * given.categories.size)
  }

  if items.sum(item => @most_packages(item)) > max_steps { return none }
  groups = items.map(item => @slots_of(item))
  goal = Goal {
    parts: given.categories[@category].parts,
    max_weight: @boxes.spare_weight(@at),
    max_cost,
    max_steps,
  }

  answer = knapsack.best_portion(groups.map(slots => slots.map(slot => @load(slot))), goal)
  answer.chosen.map(chosen => chosen.map(((group, option)) => groups[group][option]))
}

// Returns whether it shrank the order.
fn rework(edit boxes: Draft, at: Size, category: Size, limits: Limits) -> Bool {
  if not boxes.is_overdrawn(at, category) { return false }
  var trial = boxes
  trial.empty(at, category)
  before = order_cost(boxes) * (1.0 - 1e-12)
  slots = Gap { boxes: trial, at, category }.cheapest(before - order_cost(trial), limits)
    else return false
  for slot in take slots { trial.fill(at, slot) }
  boxes = trial
  true
}

// `kept` is the food that has to stay on the shelf. Returns whether the order shrank.
pub fn trim(edit boxes: Draft, kept: [Design], limits: Limits) -> ignorable Bool {
  boxes.withhold(kept)
  categories = boxes.problem.categories.size
  places = boxes.designs.size * categories

  // It goes round until every place has had a turn since the last gain.
  var turn = 0, last_turn = places
  while turn < last_turn {
    if rework(edit boxes, turn % places / categories, turn % categories, limits) {
      last_turn = turn + 1 + places
    }

    turn += 1
  }

  boxes.release(kept)
  last_turn > places
}
