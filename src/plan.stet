// A plan is a list of box designs. The search proposes plans, and `Plan.checked` decides.
import ./mix { find_mix }
import ./problem { Problem }

// These packages count toward this one category, even if their food is approved for others.
pub data Entry { item: Size, category: Size, packages: Size }

// This many of a design's boxes get these packages.
pub data Choice { item: Size, packages: Size, boxes: Size }

// An entry is like a slot's only choice, which all of a design's boxes get.
pub fn Entry.in_boxes(self, boxes: Size) -> Choice {
  Choice { item: @item, packages: @packages, boxes }
}

// Returns the packages that each of a design's boxes gets on average.
pub fn Choice.per_box(self, count: Int) -> F64 {
  if @boxes == count { F64(@packages) } else { F64(@packages * @boxes) / F64(count) }
}

// Each box gets exactly one of a slot's choices. Every choice after the first is a swap.
pub data Slot { category: Size, choices: List<Choice> }

pub fn Slot.entry(self, choice: Choice) -> Entry {
  Entry { item: choice.item, category: @category, packages: choice.packages }
}

pub fn Slot.weight(self, problem: Problem) -> Int {
  claim every entry: Entry {
    if is_choice(self, entry) {
      result >= entry.packages * weight_of_one_package(problem, entry)
    }
  }

  claim if @choices.size > 0 {
    entry = heaviest_choice(problem, self)
    is_choice(self, entry) and result == entry.packages * weight_of_one_package(problem, entry)
  }

  @choices.map(choice => choice.packages * problem.items[choice.item].weight).max() else 0
}

pub fn Slot.parts(self, problem: Problem) -> Int {
  claim every entry: Entry {
    if is_choice(self, entry) {
      result <= entry.packages * parts_in_one_package(problem, entry)
    }
  }

  parts =
    @choices.map(choice => choice.packages * problem.items[choice.item].worth[@category].parts)
  parts.min() else 0
}

pub data Design {
  households: List<Size>,  // How many of each diet get this box.
  entries: List<Entry>,    // What every box holds.
  slots: List<Slot> = [],  // What differs from box to box.
  // If false, the line has no room for this box, but its food is reserved for its households.
  is_packed: Bool = true,
}

pub fn Design.count(self) -> Int { @households.sum() }

pub fn Design.swaps(self) -> Int { @slots.sum(slot => slot.choices.size - 1) }

// Calls `visit` with the choices of each of a category's slots. Its entries come first, each as a
// slot of one choice.
pub fn Design.each_slot(self, category: Size, visit: fn([Choice])) {
  count = @count()
  for entry in @entries {
    if entry.category == category { visit([entry.in_boxes(count)]) }
  }

  for slot in @slots {
    if slot.category == category { visit(slot.choices) }
  }
}

// Returns all of a category's food, in the order of `each_slot`.
pub fn Design.slots_of(self, category: Size) -> List<Slot> {
  var slots = List<Slot>()
  @each_slot(category, choices => slots.push(Slot { category, choices: copy choices }))
  slots
}

// Whether any item in a category passes this test, be it an entry or a choice. The test comes
// before an entry's category, since the searches are faster that way with one that seldom passes.
pub fn Design.any_item(self, category: Size, passes: fn(Size) -> Bool) -> Bool {
  @entries.any(entry => passes(entry.item) and entry.category == category)
    or @slots.any(
      slot => slot.category == category and slot.choices.any(choice => passes(choice.item))
    )
}

// Returns the weight of the heaviest box that the choices can make.
pub inline fn Design.weight(self, problem: Problem) -> Int {
  claim every mix: List<Entry> {
    if is_mix(@slots, mix) {
      result
        >= problem.line.empty_box + weight_among(problem, @entries) + weight_among(problem, mix)
    }
  }

  // Some box does weigh that much.
  claim if @has_a_mix() {
    mix = @slots.map(slot => heaviest_choice(problem, slot))
    is_mix(@slots, mix)
      and result
        == problem.line.empty_box + weight_among(problem, @entries) + weight_among(problem, mix)
  }

  var heaviest = 0
  for at, slot in @slots {
    invariant if @has_a_mix() {
      mix = @slots[..at].map(earlier => heaviest_choice(problem, earlier))
      is_mix(@slots[..at], mix) and heaviest == weight_among(problem, mix)
    }

    invariant every mix: List<Entry> {
      if is_mix(@slots, mix) { heaviest >= weight_among(problem, mix[..at]) }
    }

    heaviest += slot.weight(problem)
  }

  problem.line.empty_box
    + heaviest
    + @entries.sum(entry => entry.packages * problem.items[entry.item].weight)
}

pub fn Design.suits(self, problem: Problem, diet: Size) -> Bool {
  claim result == is_suitable(problem, diet, self)

  @entries.all(entry => problem.items[entry.item].suits[diet])
    and @slots.all(slot => slot.choices.all(choice => problem.items[choice.item].suits[diet]))
}

pub fn Design.lists(self, item: Int) -> Bool {
  claim result or every mix: List<Entry> {
    if is_mix(@slots, mix) {
      packages_among(@entries, item) + packages_among(mix, item) == 0
    }
  }

  @entries.any(entry => entry.item == item)
    or @slots.any(slot => slot.choices.any(choice => choice.item == item))
}

pub fn packages_in(entries: [Entry], item: Int) -> Int {
  entries.sum(entry => if entry.item == item { entry.packages } else { 0 })
}

// This is for all of a design's boxes together.
pub fn Design.packages_of(self, item: Int) -> Int {
  claim result == packages_for(self, item)

  @count() * packages_in(@entries, item) + @slots.sum(slot => {
    slot.choices.sum(choice => if choice.item == item { choice.boxes * choice.packages } else { 0 })
  })
}

pub fn packages_used(designs: [Design], item: Int) -> Int {
  claim result == packages_taken(designs, item)

  var total = 0
  for design in designs { total += design.packages_of(item) }
  total
}

// Returns the food of some of a design's households, as reserved boxes. Those have no swaps, so
// there's one for each mix. Earlier choices are taken first.
pub fn Design.set_aside(self, take households: List<Size>) -> List<Design> {
  var waiting = households, slots = copy @slots, reserved = List<Design>()
  while waiting.sum() > 0 {
    count = min(slots.map(slot => slot.choices[0].boxes).min() else waiting.sum(), waiting.sum())
    var share = List<Size>()
    for edit left_out in waiting {
      share.push(min(left_out, count - share.sum()))
      left_out -= share[share.size - 1]
    }

    entries = @entries + slots.map(slot => slot.entry(slot.choices[0]))
    reserved.push(Design { households: share, entries, is_packed: false })
    for edit slot in slots {
      slot.choices[0].boxes -= count
      slot.choices.retain(choice => choice.boxes > 0)
    }
  }

  reserved
}

pub fn packed(designs: [Design]) -> List<Design> { designs.filter(design => design.is_packed) }

pub fn served(designs: [Design]) -> Int {
  designs.sum(design => if design.is_packed { design.count() } else { 0 })
}

// This counts those whose food is only reserved too, as `restricted_households` does.
pub fn households_of_diet(designs: [Design], diet: Int) -> Int {
  designs.sum(design => design.households[diet])
}

pub fn Design.restricted_households(self, problem: Problem) -> Int {
  claim result == range_list(0, @households.size).sum(diet => {
    if problem.diets.get(diet) is some(listed) and listed.is_restricted {
      @households[diet]
    } else {
      0
    }
  })

  var total = 0
  for diet, count in @households {
    if problem.diets[diet].is_restricted { total += count }
  }

  total
}

pub fn restricted_households(problem: Problem, designs: [Design]) -> Int {
  designs.sum(design => design.restricted_households(problem))
}

// The rules, in the words of NOTES.md. They share no code with the check below.

pub spec fn parts_in_one_package(problem: Problem, entry: Entry) -> Int {
  item = problem.items.get(entry.item) else return 0
  worth = item.worth.get(entry.category) else return 0
  worth.parts
}

pub spec fn weight_of_one_package(problem: Problem, entry: Entry) -> Int {
  item = problem.items.get(entry.item) else return 0
  item.weight
}

pub spec fn may_eat(problem: Problem, diet: Int, item: Int) -> Bool {
  problem.items.get(item) is some(stocked) and stocked.suits.get(diet) == true
}

spec fn is_choice(slot: Slot, entry: Entry) -> Bool {
  entry.category == slot.category and any choice in slot.choices {
    choice.item == entry.item and choice.packages == entry.packages
  }
}

// A mix has one choice from each slot. With the design's entries, it makes one box.
pub spec fn is_mix(slots: [Slot], mix: [Entry]) -> Bool {
  mix.size == slots.size and every at in 0..slots.size { is_choice(slots[at], mix[at]) }
}

pub spec fn Design.has_a_mix(self) -> Bool {
  every slot in @slots { slot.choices.size > 0 }
}

spec fn heaviest_choice(problem: Problem, slot: Slot) -> Entry {
  entries = slot.choices.map(choice => Entry {
    item: choice.item,
    category: slot.category,
    packages: choice.packages,
  })

  entries.max_by(entry => entry.packages * weight_of_one_package(problem, entry))
    else Entry { item: 0, category: slot.category, packages: 0 }
}

pub spec fn parts_among(problem: Problem, entries: [Entry], category: Int) -> Int {
  entries.sum(entry => {
    if entry.category == category {
      entry.packages * parts_in_one_package(problem, entry)
    } else {
      0
    }
  })
}

spec fn meets_minimums(problem: Problem, design: Design) -> Bool {
  every category in 0..problem.categories.size {
    every mix: List<Entry> {
      if is_mix(design.slots, mix) {
        problem.categories[category].parts
          <= parts_among(problem, design.entries, category) + parts_among(problem, mix, category)
      }
    }
  }
}

pub spec fn is_suitable(problem: Problem, diet: Int, design: Design) -> Bool {
  (every entry in design.entries { may_eat(problem, diet, entry.item) })
    and every slot in design.slots {
      every choice in slot.choices { may_eat(problem, diet, choice.item) }
    }
}

spec fn suits_its_households(problem: Problem, design: Design) -> Bool {
  every diet in 0..design.households.size {
    design.households[diet] == 0 or is_suitable(problem, diet, design)
  }
}

pub spec fn weight_among(problem: Problem, entries: [Entry]) -> Int {
  entries.sum(entry => entry.packages * weight_of_one_package(problem, entry))
}

spec fn can_be_lifted(problem: Problem, design: Design) -> Bool {
  every mix: List<Entry> {
    if is_mix(design.slots, mix) {
      problem.line.empty_box + weight_among(problem, design.entries) + weight_among(problem, mix)
        < problem.line.lifting_limit
    }
  }
}

spec fn times_listed(design: Design, category: Int, item: Int) -> Int {
  design.entries.count(entry => entry.category == category and entry.item == item)
    + design.slots.sum(slot => {
      if slot.category == category { slot.choices.count(choice => choice.item == item) } else { 0 }
    })
}

spec fn swaps_as_allowed(problem: Problem, design: Design) -> Bool {
  allowed = if design.is_packed { problem.line.max_swaps } else { 0 }
  design.slots.sum(slot => slot.choices.size - 1) <= allowed
    and (every entry in design.entries { times_listed(design, entry.category, entry.item) == 1 })
    and every slot in design.slots {
      slot.choices.size > 1
        and slot.choices.sum(choice => choice.boxes) == design.households.sum()
        and every choice in slot.choices {
          choice.boxes > 0 and times_listed(design, slot.category, choice.item) == 1
        }
    }
}

spec fn packages_for(design: Design, item: Int) -> Int {
  design.households.sum() * packages_among(design.entries, item) + design.slots.sum(slot => {
    slot.choices.sum(choice => if choice.item == item { choice.boxes * choice.packages } else { 0 })
  })
}

spec fn packages_taken(designs: [Design], item: Int) -> Int {
  designs.sum(design => packages_for(design, item))
}

spec fn is_within_stock(problem: Problem, designs: [Design]) -> Bool {
  every item in 0..problem.items.size {
    problem.items[item].lots.sum(lot => lot.packages) >= packages_taken(designs, item)
  }
}

spec fn is_within_demand(problem: Problem, designs: [Design]) -> Bool {
  every diet in 0..problem.diets.size {
    designs.sum(design => design.households.get(diet) else 0) <= problem.diets[diet].households
  }
}

pub spec fn follows_the_rules(problem: Problem, designs: [Design]) -> Bool {
  (every design in designs {
    design.households.size == problem.diets.size
      and meets_minimums(problem, design)
      and suits_its_households(problem, design)
      and can_be_lifted(problem, design)
      and swaps_as_allowed(problem, design)
  })
    and is_within_stock(problem, designs)
    and is_within_demand(problem, designs)
    and designs.count(design => design.is_packed) <= problem.line.max_designs
}

spec fn is_waiting(problem: Problem, designs: [Design], diet: Int) -> Bool {
  listed = problem.diets.get(diet) else return false
  listed.is_restricted
    and listed.households > designs.sum(design => {
      if design.is_packed { design.households.get(diet) else 0 } else { 0 }
    })
}

spec fn goes_to_general(problem: Problem, design: Design) -> Bool {
  any diet in 0..problem.diets.size {
    not problem.diets[diet].is_restricted and (design.households.get(diet) else 0) > 0
  }
}

pub spec fn packages_among(entries: [Entry], item: Int) -> Int {
  entries.sum(entry => if entry.item == item { entry.packages } else { 0 })
}

pub spec fn left_over(problem: Problem, designs: [Design], item: Int) -> Int {
  stocked = problem.items.get(item) else return 0
  stocked.lots.sum(lot => lot.packages) - packages_taken(designs, item)
}

pub spec fn restricted_in(problem: Problem, design: Design) -> Int {
  range_list(0, design.households.size).sum(diet => {
    if problem.diets.get(diet) is some(listed) and listed.is_restricted {
      design.households[diet]
    } else {
      0
    }
  })
}

// Each choice counts as being in the general households' boxes, up to their number.
spec fn packages_claimed(problem: Problem, design: Design, item: Int) -> Int {
  general = design.households.sum() - restricted_in(problem, design)
  restricted_in(problem, design) * packages_among(design.entries, item) + design.slots.sum(slot => {
    slot.choices.sum(choice => {
      if choice.item == item { max(choice.boxes - general, 0) * choice.packages } else { 0 }
    })
  })
}

// These packages are left over, or in a general household's box.
pub spec fn unclaimed(problem: Problem, designs: [Design], item: Int) -> Int {
  stocked = problem.items.get(item) else return 0
  stocked.lots.sum(lot => lot.packages)
    - designs.sum(design => packages_claimed(problem, design, item))
}

spec fn could_pack_another(
  problem: Problem,
  designs: [Design],
  box: Design,
  set_aside: [Entry],
) -> Bool {
  any mix: List<Entry> {
    is_mix(box.slots, mix) and every item in 0..problem.items.size {
      packages_among(box.entries, item) + packages_among(mix, item)
        <= max(left_over(problem, designs, item) + packages_among(set_aside, item), 0)
    }
  }
}

// Whether one more household of this diet could have this box, at no cost to a restricted one.
spec fn could_have(problem: Problem, designs: [Design], diet: Int, box: Design) -> Bool {
  box.is_packed
    and is_suitable(problem, diet, box)
    and (goes_to_general(problem, box)
      or could_pack_another(problem, designs, box, [])
      or any reserved in designs {
        not reserved.is_packed
          and (reserved.households.get(diet) else 0) > 0
          and could_pack_another(problem, designs, box, reserved.entries)
      })
}

spec fn passes_nobody_over(problem: Problem, designs: [Design]) -> Bool {
  every diet in 0..problem.diets.size {
    not is_waiting(problem, designs, diet)
      or every box in designs { not could_have(problem, designs, diet, box) }
  }
}

spec fn offer_the_same(one: Slot, other: Slot) -> Bool {
  one.category == other.category
    and one.choices.size == other.choices.size
    and every choice in one.choices {
      any twin in other.choices {
        twin.item == choice.item and twin.packages == choice.packages
      }
    }
}

// How many boxes get each choice makes no difference to the line.
spec fn hold_different_food(problem: Problem, one: Design, other: Design) -> Bool {
  one.slots.size != other.slots.size
    or (any slot in one.slots {
      every twin in other.slots { not offer_the_same(slot, twin) }
    })
    or any item in 0..problem.items.size {
      packages_among(one.entries, item) != packages_among(other.entries, item)
    }
}

spec fn packs_no_box_twice(problem: Problem, designs: [Design]) -> Bool {
  every later in 0..designs.size {
    every earlier in 0..later {
      not (designs[earlier].is_packed and designs[later].is_packed)
        or hold_different_food(problem, designs[earlier], designs[later])
    }
  }
}

spec fn wastes_no_place(problem: Problem, designs: [Design]) -> Bool {
  packs_no_box_twice(problem, designs) and every design in designs { design.households.sum() > 0 }
}

spec fn reserves_only_if_the_line_is_full(problem: Problem, designs: [Design]) -> Bool {
  every design in designs {
    if not design.is_packed {
      designs.count(box => box.is_packed) >= problem.line.max_designs
        and not goes_to_general(problem, design)
    }
  }
}

// Returns the least that any mix gives.
pub fn Design.parts_in(self, problem: Problem, category: Int) -> Int {
  claim every mix: List<Entry> {
    if is_mix(@slots, mix) {
      result <= parts_among(problem, @entries, category) + parts_among(problem, mix, category)
    }
  }

  var least = 0
  for at, slot in @slots {
    invariant every mix: List<Entry> {
      if is_mix(@slots, mix) { least <= parts_among(problem, mix[..at], category) }
    }

    if slot.category == category { least += slot.parts(problem) }
  }

  least + @entries.sum(entry => {
    if entry.category == category {
      entry.packages * problem.items[entry.item].worth[entry.category].parts
    } else {
      0
    }
  })
}

pub fn Design.rows_for(self, category: Size, item: Size) -> Int {
  claim result == times_listed(self, category, item)

  @entries.count(entry => entry.category == category and entry.item == item) + @slots.sum(slot => {
    if slot.category == category { slot.choices.count(choice => choice.item == item) } else { 0 }
  })
}

fn Design.has_valid_swaps(self, problem: Problem) -> Bool {
  claim if result { swaps_as_allowed(problem, self) }

  if @swaps() > (if @is_packed { problem.line.max_swaps } else { 0 }) { return false }
  @entries.all(entry => @rows_for(entry.category, entry.item) == 1) and @slots.all(slot => {
    slot.choices.size > 1
      and slot.choices.sum(choice => choice.boxes) == @count()
      and slot.choices.all(
        choice => choice.boxes > 0 and @rows_for(slot.category, choice.item) == 1
      )
  })
}

fn Design.is_valid(self, problem: Problem) -> Bool {
  claim if result {
    @households.size == problem.diets.size
      and meets_minimums(problem, self)
      and suits_its_households(problem, self)
      and can_be_lifted(problem, self)
      and swaps_as_allowed(problem, self)
  }

  if @households.size != problem.diets.size or not @has_valid_swaps(problem) { return false }
  for index, category in problem.categories {
    if @parts_in(problem, index) < category.parts { return false }
  }

  for diet, count in @households {
    if count > 0 and not @suits(problem, diet) { return false }
  }

  @weight(problem) < problem.line.lifting_limit
}

pub fn is_valid(problem: Problem, designs: [Design]) -> Bool {
  claim if result { follows_the_rules(problem, designs) }

  if not designs.all(design => design.is_valid(problem)) { return false }
  for index, item in problem.items {
    if packages_used(designs, index) > item.stock() { return false }
  }

  for index, diet in problem.diets {
    if households_of_diet(designs, index) > diet.households { return false }
  }

  designs.count(design => design.is_packed) <= problem.line.max_designs
}

fn Design.count_claimed(self, problem: Problem, item: Size) -> Int {
  claim result == packages_claimed(problem, self, item)

  restricted = @restricted_households(problem)
  restricted * packages_in(@entries, item) + @slots.sum(slot => {
    slot.choices.sum(choice => {
      if choice.item == item {
        max(choice.boxes - (@count() - restricted), 0) * choice.packages
      } else {
        0
      }
    })
  })
}

pub fn count_unclaimed(problem: Problem, designs: [Design], item: Size) -> Int {
  claim result == unclaimed(problem, designs, item)

  var packages = problem.items[item].stock()
  for design in designs { packages -= design.count_claimed(problem, item) }
  packages
}

fn has_food_for(problem: Problem, designs: [Design], box: Design, set_aside: [Entry]) -> Bool {
  claim result == could_pack_another(problem, designs, box, set_aside)

  shelf = List.filled_by(problem.items.size, item => {
    if not box.lists(item) { return 0 }
    problem.items[item].stock() - packages_used(designs, item) + packages_in(set_aside, item)
  })

  find_mix(box, shelf) is not none
}

fn Design.has_general(self, problem: Problem) -> Bool {
  claim result == goes_to_general(problem, self)

  for index, diet in problem.diets {
    if not diet.is_restricted and @households[index] > 0 { return true }
  }

  false
}

fn is_available(problem: Problem, designs: [Design], diet: Size, box: Design) -> Bool {
  claim result == could_have(problem, designs, diet, box)

  if not (box.is_packed and box.suits(problem, diet)) { return false }
  if box.has_general(problem) { return true }

  has_food_for(problem, designs, box, []) or designs.any(reserved => {
    not reserved.is_packed
      and reserved.households[diet] > 0
      and has_food_for(problem, designs, box, reserved.entries)
  })
}

// Whether no restricted household waits for a box that it could have.
pub fn is_fair(problem: Problem, designs: [Design]) -> Bool {
  claim result == passes_nobody_over(problem, designs)

  for index, diet in problem.diets {
    with_box = designs.sum(design => if design.is_packed { design.households[index] } else { 0 })
    if not diet.is_restricted or with_box >= diet.households { continue }
    if designs.any(box => is_available(problem, designs, index, box)) { return false }
  }

  true
}

pub fn Slot.has_choices_of(self, other: Slot) -> Bool {
  claim result == offer_the_same(self, other)

  @category == other.category and @choices.size == other.choices.size and @choices.all(choice => {
    other.choices.any(twin => twin.item == choice.item and twin.packages == choice.packages)
  })
}

pub fn Design.differs_from(self, other: Design, problem: Problem) -> Bool {
  claim result == hold_different_food(problem, self, other)

  if @slots.size != other.slots.size { return true }
  if @slots.any(slot => not other.slots.any(twin => slot.has_choices_of(twin))) { return true }
  for item in 0..problem.items.size {
    if packages_in(@entries, item) != packages_in(other.entries, item) { return true }
  }

  false
}

// Returns the positions of two boxes on the line that hold the same food.
pub fn find_twins(problem: Problem, designs: [Design]) -> (Size, Size)? {
  claim if result is none { packs_no_box_twice(problem, designs) }

  for later, box in designs {
    for earlier in 0..later {
      other = designs[earlier]
      if other.is_packed and box.is_packed and not other.differs_from(box, problem) {
        return (earlier, later)
      }
    }
  }

  none
}

pub fn uses_the_line(problem: Problem, designs: [Design]) -> Bool {
  claim if result {
    wastes_no_place(problem, designs) and reserves_only_if_the_line_is_full(problem, designs)
  }

  is_full = designs.count(design => design.is_packed) >= problem.line.max_designs
  for design in designs {
    if design.count() == 0 { return false }
    if not design.is_packed and (not is_full or design.has_general(problem)) { return false }
  }

  find_twins(problem, designs) is none
}

// Only a Plan can be printed.
pub type Plan { pub readonly problem: Problem, pub readonly designs: List<Design> }
  claim follows_the_rules(@problem, @designs)
  claim passes_nobody_over(@problem, @designs)
  claim reserves_only_if_the_line_is_full(@problem, @designs)
  claim wastes_no_place(@problem, @designs)

pub fn Plan.checked(take given: Problem, take designs: List<Design>) -> Plan {
  claim identical(result.problem, old given) and identical(result.designs, old designs)

  if not is_valid(given, designs) { panic("the search made a plan that breaks a rule") }
  if not is_fair(given, designs) { panic("the search passed a restricted household over") }
  if not uses_the_line(given, designs) { panic("the search wasted a place on the line") }
  Plan { problem: given, designs }
}

pub fn Plan.served(self) -> Int { served(@designs) }
