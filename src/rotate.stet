// Puts the finishing touch on a plan's swaps: older stock goes first, a swap that does no good is
// dropped, and one that's spare may bring up older stock. Ahead of age, it leaves the packages in
// `to_leave` on the shelf if it can.
import time
import ./draft { Draft }
import ./handout { join_twins, top_up }
import ./plan { Choice, Slot }
import ./portion { Pick }
import ./positions { positions }
import ./refine { Tastes }
import ./search { Limits }

// Slots that share an item could in theory undo each other's changes for ever.
const max_passes = 1000

// What some boxes take from the shelf. Lower is better, and an earlier field outranks a later one.
data Draw {
  taken: Int = 0,  // Packages that should have been left.
  dates: Int = 0,  // The date of each box's oldest package, added up. How many it has is no matter.
}

Draw is Ordered

// In this many boxes in a row, a choice draws the same.
data Run { each: Draw, choice: Size, boxes: Int }

fn ordinal(date: time.Date) -> Int { (date.year * 12 + date.month) * 31 + date.day }

// One slot of a design, or one of its entries, while everything else stays as it is.
type Place {
  boxes: read Draft,
  to_leave: [Int],
  at: Size,
  slots: [Slot],  // All of the category's.
  index: Size,
  held: Map<Size, Int>,  // The slot's own packages, by item.
}

fn Place.new(boxes: Draft, to_leave: [Int], at: Size, slots: [Slot], index: Size) -> Place {
  held = Map.of(slots[index].choices, choice => (choice.item, choice.boxes * choice.packages))
  Place { boxes, to_leave, at, slots, index, held }
}

fn Place.slot(self) -> read Slot { @slots[@index] }

// Returns how much of an item there would be if the slot were empty.
fn Place.left(self, item: Size) -> Int { @boxes.left[item] + (@held.get(item) else 0) }

// Lists the runs in which a choice could fill up to `wanted` boxes. Each is worse than the last.
fn Place.runs(self, choice: Choice, position: Size, wanted: Int) -> List<Run> {
  (item, packages, to_leave) =
    (@boxes.problem.items[choice.item], choice.packages, @to_leave[choice.item])
  var left = @left(choice.item), in_later_lots = item.stock(), missing = wanted, runs = List<Run>()
  for lot in item.lots {
    in_later_lots -= lot.packages
    while missing > 0 and left > in_later_lots and left >= packages {
      taken = min(left, to_leave) - min(left - packages, to_leave)
      alike = if taken == 0 {
        (left - to_leave) / packages
      } else if taken < packages {
        1
      } else {
        left / packages
      }

      boxes = min(min(alike, missing), (left - in_later_lots).ceil_div(packages))
      runs.push(Run { each: Draw { taken, dates: ordinal(lot.received) }, choice: position, boxes })
      left -= boxes * packages
      missing -= boxes
    }
  }

  runs
}

fn Place.draw(self, choices: [Choice]) -> Draw {
  runs = choices.flat_map(choice => @runs(choice, 0, choice.boxes))
  Draw {
    taken: runs.sum(run => run.boxes * run.each.taken),
    dates: runs.sum(run => run.boxes * run.each.dates),
  }
}

// Shares the boxes among these choices so that they draw the least, and drops any that get none.
// Returns none if there isn't the stock.
fn Place.split(self, choices: [Choice]) -> List<Choice>? {
  var missing = @boxes.designs[@at].count(), runs = List<Run>()
  for position, choice in choices { runs.append(@runs(choice, position, missing)) }
  var shared = choices.map(choice => Choice { ..choice, boxes: 0 })
  for run in runs.sorted_by(run => run.each) {
    boxes = min(run.boxes, missing)
    shared[run.choice].boxes += boxes
    missing -= boxes
  }

  if missing > 0 { none } else { shared.filter(choice => choice.boxes > 0) }
}

// Returns the fewest of the slot's choices that draw as little as all of them can. One that draws
// only as well as the worst box isn't needed, if the others have room for its boxes.
fn Place.needed_choices(self) -> List<Choice> {
  count = @boxes.designs[@at].count()
  best = @split(@slot().choices) else panic("the slot's own choices fill its boxes")
  worst = best.flat_map(choice => @runs(choice, 0, choice.boxes).map(run => run.each)).max()
    else panic("a design has boxes")
  var offers = @slot().choices.map(choice => {
    runs = @runs(choice, 0, count).filter(run => run.each <= worst)
    (runs.sum(run => run.boxes), runs.all(run => run.each == worst), choice)
  })

  offers.sort_by(((room, _, _)) => room)
  var spare = offers.sum(((room, _, _)) => room) - count, needed = List<Choice>()
  for (room, is_no_better, choice) in offers {
    if is_no_better and room <= spare { spare -= room } else { needed.push(choice) }
  }

  needed
}

// Returns a better split of the slot's own choices, or one as good that needs fewer of them.
fn Place.better_split(self) -> List<Choice>? {
  choices = @slot().choices
  if choices.size == 1 { return none }
  best = @split(@needed_choices()) else panic("they have room for every box")
  if (@draw(best), best.size) < (@draw(choices), choices.size) { best } else { none }
}

// Returns the packages of an item that could stand in for the slot's choices, if any could.
fn Place.stand_in(self, item: Size) -> Choice? {
  given = @boxes.problem
  (design, slot) = (@boxes.designs[@at], @slot())
  if design.rows_for(slot.category, item) > 0 or not @boxes.may_hold(@at, item) { return none }
  from_others = design.parts_in(given, slot.category) - slot.parts(given)
  missing = max(given.categories[slot.category].parts - from_others, 1)
  packages = missing.ceil_div(given.items[item].worth[slot.category].parts)
  max_weight = @boxes.spare_weight(@at) + slot.weight(given)
  if packages > min(max_weight / given.items[item].weight, @boxes.left[item]) { return none }
  Choice { item, packages, boxes: 0 }
}

// Returns the splits that have one more choice, or that have it in place of another if the design
// has no swap to spare.
fn Place.splits_with(self, added: Choice, edit steps: Int) -> List<List<Choice>> {
  choices = @slot().choices + [added]
  steps += 20 * choices.size
  best = @split(choices) else panic("the slot's own choices fill its boxes")
  if best.size - @slot().choices.size <= @boxes.spare_swaps(@at) { return [best] }
  steps += 20 * choices.size * choices.size
  positions(choices.size - 1).filter_map(at => @split(choices[..at] + choices[at + 1..]))
}

fn Place.price(self, choices: [Choice], tastes: Tastes) -> F64 {
  others = (@slots[..@index] + @slots[@index + 1..]).flat_map(slot => slot.choices.map(Pick.of))
  count = @boxes.designs[@at].count()
  choices.sum(choice => tastes.price(@slot().category, count, others, choice, @left(choice.item)))
}

// New choices for one of the slots that `Design.slots_of` lists.
data Change { index: Size, slot: Slot, gain: F64 }

// Returns the new choice that does most for a slot. It has to draw less, and as for any other
// food, its age mustn't be outweighed by waste or sameness.
fn Place.best_addition(self, tastes: Tastes, edit steps: Int, max_steps: Int) -> Change? {
  slot = @slot()
  (now, price) = (@draw(slot.choices), @price(slot.choices, tastes))
  var best: Change? = none
  for item in @boxes.approved[slot.category] {
    if steps > max_steps { break }
    steps += @boxes.designs[@at].entries.size + @boxes.designs[@at].swaps()
    for choices in @splits_with((@stand_in(item) else continue), edit steps) {
      if @draw(choices) >= now { continue }
      gain = price - @price(choices, tastes)
      if gain > (best?.gain else 0.0) {
        best = Change { index: @index, slot: Slot { ..slot, choices }, gain }
      }
    }
  }

  best
}

// Returns whether it changed any of a design's slots.
fn split_again(edit boxes: Draft, to_leave: [Int], at: Size) -> Bool {
  var has_changed = false
  for category in 0..boxes.problem.categories.size {
    var slots = boxes.designs[at].slots_of(category), is_better = false
    for index in 0..slots.size {
      choices = Place(boxes, to_leave, at, slots, index).better_split() else continue
      slots[index].choices = choices
      is_better = true
    }

    if is_better { boxes.replace(at, category, slots) }
    has_changed = has_changed or is_better
  }

  has_changed
}

// Adds the one choice that does most for a design, if any does.
fn add_a_choice(
  edit boxes: Draft,
  to_leave: [Int],
  at: Size,
  tastes: Tastes,
  edit steps: Int,
  max_steps: Int,
) {
  var best: Change? = none
  for category in 0..boxes.problem.categories.size {
    slots = boxes.designs[at].slots_of(category)
    for index in 0..slots.size {
      found = Place(boxes, to_leave, at, slots, index).best_addition(tastes, edit steps, max_steps)
      if (found?.gain else 0.0) > (best?.gain else 0.0) { best = found }
    }
  }

  Change { index, slot, .. } = best else return
  var slots = boxes.designs[at].slots_of(slot.category)
  slots[index] = slot
  boxes.replace(at, slot.category, slots)
}

// No household loses its box or its food, and the stock that's freed may make more boxes.
pub fn rotate(edit boxes: Draft, to_leave: [Int], limits: Limits) {
  given = boxes.problem
  if given.line.max_swaps == 0 { return }
  tastes = Tastes.new(given, to_leave)
  var steps = 0
  for _ in 0..max_passes {
    before = copy boxes.designs
    for at in 0..boxes.designs.size {
      if not boxes.designs[at].is_packed { continue }
      if split_again(edit boxes, to_leave, at) or steps > limits.max_steps { continue }
      add_a_choice(edit boxes, to_leave, at, tastes, edit steps, limits.max_steps)
    }

    top_up(edit boxes)
    join_twins(edit boxes)
    if boxes.designs == before { return }
  }
}
