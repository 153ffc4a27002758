// A plan while it's being searched for. Its boxes may be too heavy, and it may overdraw the stock.
// Every change to its designs goes through this module, which keeps count of the stock that's left.
import ./mix { find_mix }
import ./plan { Choice, Design, Entry, Slot, packages_in }
import ./portion { Pick }
import ./positions { positions }
import ./problem { Problem }

pub type Draft {
  pub readonly problem: read Problem,
  pub readonly designs: List<Design> = [],
  pub readonly left: List<Int>,  // The packages that no box uses, by item. Negative if overdrawn.
  pub readonly approved: Frozen<List<List<Size>>>,  // The items that count toward each category.
}

pub fn Draft.new(given: Problem) -> Draft {
  items = positions(given.items.size)
  approved = List.filled_by(given.categories.size, category => {
    items.filter(item => given.items[item].worth[category].parts > 0)
  })

  Draft {
    problem: given,
    left: given.items.map(item => item.stock()),
    approved: Frozen.of(approved),
  }
}

pub fn Draft.of(given: Problem, take designs: List<Design>) -> Draft {
  var boxes = Draft.new(given)
  boxes.withhold(designs)
  boxes.designs = designs
  boxes
}

// Puts the food for these boxes out of the draft's reach.
pub fn Draft.withhold(edit self, others: [Design]) {
  for design in others { @move_food(design, -1) }
}

pub fn Draft.release(edit self, others: [Design]) {
  for design in others { @move_food(design, 1) }
}

fn Draft.move_food(edit self, design: Design, sign: Int) {
  for entry in design.entries { @left[entry.item] += sign * design.count() * entry.packages }
  for slot in design.slots {
    for choice in slot.choices { @left[choice.item] += sign * choice.boxes * choice.packages }
  }
}

// Puts some packages of an item out of the draft's reach, or back if the number is negative.
pub fn Draft.withhold_packages(edit self, item: Size, packages: Int) { @left[item] -= packages }

// Returns how many of these packages, by item, no box uses.
pub fn Draft.spared(self, to_leave: [Int]) -> Int {
  var total = 0
  for item, packages in to_leave { total += min(@left[item], packages) }
  total
}

pub fn Draft.served(self) -> Int { plan.served(@designs) }

pub fn Draft.swaps(self) -> Int { @designs.sum(design => design.swaps()) }

pub fn Draft.largest_first(self) -> List<Design> { @designs.sorted_by(design => -design.count()) }

pub fn Draft.is_line_full(self) -> Bool {
  @designs.count(design => design.is_packed) >= @problem.line.max_designs
}

pub fn Draft.unserved(self, diet: Size) -> Int {
  @problem.diets[diet].households - plan.households_of_diet(@designs, diet)
}

// Adds a design with no food or households, and returns its position.
pub fn Draft.open(edit self) -> Size {
  @designs.push(Design { households: List.filled(@problem.diets.size, 0), entries: [] })
  @designs.size - 1
}

// Adds a design with no households and one of another's mixes, and returns its position.
pub fn Draft.duplicate(edit self, original: Size) -> Size {
  at = @open()
  mix = @designs[original].slots.map(slot => slot.entry(slot.choices[0]))
  @designs[at].entries = @designs[original].entries + mix
  at
}

pub fn Draft.drop_unused(edit self) { @designs.retain(design => design.count() > 0) }

// Moves a choice's packages between the shelf and some more boxes, or fewer.
fn add_boxes(edit choice: Choice, boxes: Int, edit left: [Int]) {
  choice.boxes += boxes
  left[choice.item] -= boxes * choice.packages
}

// Fills more boxes from the choices that are in stock, and overdraws the first if they run out.
fn grow_slot(edit slot: Slot, boxes: Int, edit left: [Int]) {
  var missing = boxes
  for edit choice in slot.choices {
    count = min(max(left[choice.item], 0) / choice.packages, missing)
    add_boxes(edit choice, count, edit left)
    missing -= count
  }

  add_boxes(edit slot.choices[0], missing, edit left)
}

// Gives back what's overdrawn first, and then the choices that the fewest boxes get.
fn shrink_slot(edit slot: Slot, boxes: Int, edit left: [Int]) {
  var surplus = boxes
  slot.choices.sort_by(choice => -choice.boxes)
  for is_any_choice in [false, true] {
    for at in reverse 0..slot.choices.size {
      edit choice = slot.choices[at]
      overdrawn = max(-left[choice.item], 0).ceil_div(choice.packages)
      count = min(min(choice.boxes, surplus), if is_any_choice { surplus } else { overdrawn })
      add_boxes(edit choice, -count, edit left)
      surplus -= count
    }
  }
}

// Adds a slot to a design, without the choices that no box gets. If only one is left, it's an
// entry.
fn add_slot(edit design: Design, take slot: Slot) {
  choices = slot.choices.filter(choice => choice.boxes > 0)
  if choices.size > 1 {
    design.slots.push(Slot { ..slot, choices })
  } else {
    design.entries.push(slot.entry(choices.first() else slot.choices[0]))
  }
}

// Gives a design to more or fewer households. No food is added to it, but a choice may drop out.
pub fn Draft.adjust(edit self, at: Size, diet: Size, change: Int) {
  edit design = @designs[at]
  design.households[diet] += change
  for entry in design.entries { @left[entry.item] -= change * entry.packages }
  if change == 0 { return }
  for taken in take design.slots.take() {
    var slot = taken
    if change > 0 {
      grow_slot(edit slot, change, edit @left)
    } else {
      shrink_slot(edit slot, -change, edit @left)
    }

    add_slot(edit design, slot)
  }
}

// Takes a design off the line, and keeps the food of its restricted households. If it has swaps,
// it becomes several designs.
pub fn Draft.reserve(edit self, at: Size) {
  @drop_general(at, @designs[at].count())
  @designs[at].is_packed = false
  if @designs[at].slots.is_empty() { return }
  reserved = @designs[at].set_aside(@designs[at].households)
  @designs.replace_range(at, at + 1, reserved)
}

pub fn Draft.put_on_line(edit self, at: Size) { @designs[at].is_packed = true }

pub fn Draft.clear_households(edit self, at: Size) {
  for diet in 0..@problem.diets.size { @adjust(at, diet, -@designs[at].households[diet]) }
}

// Returns how many more boxes of this food the stock allows, up to `wanted`, if each household
// brings what's set aside for it.
fn Draft.headroom(self, food: [Entry], set_aside: [Entry], wanted: Int) -> Int {
  var room = wanted
  for entry in food {
    missing = packages_in(food, entry.item) - packages_in(set_aside, entry.item)
    if missing > 0 { room = min(room, @left[entry.item] / missing) }
  }

  max(room, 0)
}

// Returns a mix of a design's choices, and how many more boxes of it the stock allows.
fn Draft.next_mix(self, at: Size, set_aside: [Entry], wanted: Int) -> (List<Entry>, Int) {
  design = @designs[at]
  if design.slots.is_empty() { return ([], @headroom(design.entries, set_aside, wanted)) }
  var shelf = copy @left
  for entry in set_aside { shelf[entry.item] += entry.packages }
  mix = find_mix(design, shelf) else return ([], 0)
  count = @headroom(design.entries + mix, set_aside, wanted)
  (mix, count)
}

// Packs a design as it is for up to `wanted` more households, and returns how many. They come from
// the design `reserved`, if there is one, and bring its food.
pub fn Draft.pack_more(
  edit self,
  at: Size,
  diet: Size,
  wanted: Int,
  reserved: Size? = none,
) -> ignorable Int {
  var packed = 0
  while packed < wanted {
    (mix, count) = if reserved is some(from) {
      @next_mix(at, @designs[from].entries, wanted - packed)
    } else {
      @next_mix(at, [], wanted - packed)
    }

    if count == 0 { break }
    if reserved is some(from) { @adjust(from, diet, -count) }
    edit design = @designs[at]
    design.households[diet] += count
    for entry in design.entries { @left[entry.item] -= count * entry.packages }
    for index, edit slot in design.slots {
      for edit choice in slot.choices {
        if choice.item == mix[index].item { add_boxes(edit choice, count, edit @left) }
      }
    }

    packed += count
  }

  packed
}

// Takes apart up to `wanted` of a design's boxes for general households.
pub fn Draft.drop_general(edit self, at: Size, wanted: Int) {
  var taken = 0
  for index, diet in @problem.diets {
    if diet.is_restricted { continue }
    count = min(@designs[at].households[index], wanted - taken)
    @adjust(at, index, -count)
    taken += count
  }
}

// Gives a diet up to `wanted` of a design's boxes for general households, and returns how many.
pub fn Draft.take_from_general(edit self, at: Size, diet: Size, wanted: Int) -> Int {
  edit households = @designs[at].households
  var taken = 0
  for index, other in @problem.diets {
    if other.is_restricted { continue }
    count = min(households[index], wanted - taken)
    households[index] -= count
    taken += count
  }

  households[diet] += taken
  taken
}

// Moves a design's households to another that holds the same food, and removes it.
pub fn Draft.merge(edit self, kept: Size, dropped: Size) {
  require kept < dropped

  twin = @designs.remove(dropped)
  for diet, count in twin.households { @designs[kept].households[diet] += count }
  for edit slot in @designs[kept].slots {
    same = twin.slots.first_where(other => slot.has_choices_of(other)) else panic("it's a twin")
    for edit choice in slot.choices {
      choice.boxes += same.choices.sum(other => if other.item == choice.item {
        other.boxes
      } else {
        0
      })
    }
  }
}

// Returns how much weight a box could still take. It's negative if the box is too heavy.
pub fn Draft.spare_weight(self, at: Size) -> Int {
  @problem.line.lifting_limit - 1 - @designs[at].weight(@problem)
}

// Returns how many more swaps a design could have. It's negative if the design has too many.
pub fn Draft.spare_swaps(self, at: Size) -> Int {
  if @designs[at].is_packed { @problem.line.max_swaps - @designs[at].swaps() } else { 0 }
}

pub fn Draft.has_swaps(self, at: Size, category: Size) -> Bool {
  @designs[at].slots.any(slot => slot.category == category)
}

pub fn Draft.is_overdrawn(self, at: Size, category: Size) -> Bool {
  @designs[at].any_item(category, item => @left[item] < 0)
}

pub fn Draft.suits(self, at: Size, diet: Size) -> Bool { @designs[at].suits(@problem, diet) }

pub fn Draft.may_hold(self, at: Size, item: Size) -> Bool {
  suits = @problem.items[item].suits
  for diet, count in @designs[at].households {
    if count > 0 and not suits[diet] { return false }
  }

  true
}

// Whether a box has its food for this category, and all of its households may eat that.
pub fn Draft.is_filled(self, at: Size, category: Size) -> Bool {
  var has_food = false, is_suitable = true
  @designs[at].each_slot(category, choices => {
    has_food = true
    is_suitable = is_suitable and choices.all(choice => @may_hold(at, choice.item))
  })

  has_food and is_suitable
}

// Puts a box's food for one category back on the shelf, and returns one mix of it.
pub fn Draft.empty(edit self, at: Size, category: Size) -> ignorable List<Pick> {
  var picks = List<Pick>()
  @designs[at].each_slot(category, choices => {
    picks.push(Pick.of(choices[0]))
    for choice in choices { @left[choice.item] += choice.boxes * choice.packages }
  })

  @designs[at].entries.retain(entry => entry.category != category)
  @designs[at].slots.retain(slot => slot.category != category)
  picks
}

// Takes the food for a slot from the shelf, and adds it to a design.
pub fn Draft.fill(edit self, at: Size, take slot: Slot) {
  for choice in slot.choices { @left[choice.item] -= choice.boxes * choice.packages }
  add_slot(edit @designs[at], slot)
}

// Takes an entry's food from the shelf, and adds it to each of a design's boxes.
pub fn Draft.add_entry(edit self, at: Size, entry: Entry) {
  @left[entry.item] -= @designs[at].count() * entry.packages
  @designs[at].entries.push(entry)
}

// Puts a box's food for one category back on the shelf, and takes these slots' food in its place.
pub fn Draft.replace(edit self, at: Size, category: Size, take slots: List<Slot>) {
  @empty(at, category)
  for slot in take slots { @fill(at, slot) }
}
