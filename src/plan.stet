// A plan is a list of box designs. The search proposes plans, and `Plan.checked` decides.
import ./problem { Problem }

// These packages count toward this one category, even if their food is approved for others.
pub data Entry { item: Size, category: Size, packages: Size }

pub data Design {
  households: List<Size>,  // How many of each diet get this box.
  entries: List<Entry>,
  // If false, the line has no room for this box, but its food is reserved for its households.
  is_packed: Bool = true,
}

pub fn Design.count(self) -> Int { @households.sum() }

pub fn Design.weight(self, problem: Problem) -> Int {
  problem.line.empty_box + @entries.sum(entry => entry.packages * problem.items[entry.item].weight)
}

pub fn Design.packages_of(self, item: Int) -> Int {
  @entries.sum(entry => if entry.item == item { entry.packages } else { 0 })
}

pub fn packages_used(designs: [Design], item: Int) -> Int {
  designs.sum(design => design.count() * design.packages_of(item))
}

pub fn packed(designs: [Design]) -> List<Design> { designs.filter(design => design.is_packed) }

pub fn served(designs: [Design]) -> Int {
  designs.sum(design => if design.is_packed { design.count() } else { 0 })
}

// This counts those whose food is only reserved too, as `restricted_households` does.
pub fn households_of_diet(designs: [Design], diet: Int) -> Int {
  designs.sum(design => design.households[diet])
}

pub fn Design.restricted_households(self, problem: Problem) -> Int {
  claim result == range_list(0, @households.size).sum(diet => {
    if problem.diets.get(diet) is some(listed) and listed.is_restricted {
      @households[diet]
    } else {
      0
    }
  })

  var total = 0
  for diet, count in @households {
    if problem.diets[diet].is_restricted { total += count }
  }

  total
}

pub fn restricted_households(problem: Problem, designs: [Design]) -> Int {
  designs.sum(design => design.restricted_households(problem))
}

// The rules, in the words of NOTES.md. They share no code with the check below.

spec fn parts_in_one_package(problem: Problem, entry: Entry) -> Int {
  item = problem.items.get(entry.item) else return 0
  worth = item.worth.get(entry.category) else return 0
  worth.parts
}

pub spec fn weight_of_one_package(problem: Problem, entry: Entry) -> Int {
  item = problem.items.get(entry.item) else return 0
  item.weight
}

pub spec fn may_eat(problem: Problem, diet: Int, entry: Entry) -> Bool {
  problem.items.get(entry.item) is some(item) and item.suits.get(diet) == true
}

spec fn meets_minimums(problem: Problem, design: Design) -> Bool {
  every category in 0..problem.categories.size {
    problem.categories[category].parts <= design.entries.sum(entry => {
      if entry.category == category {
        entry.packages * parts_in_one_package(problem, entry)
      } else {
        0
      }
    })
  }
}

spec fn suits_its_households(problem: Problem, design: Design) -> Bool {
  every diet in 0..design.households.size {
    design.households[diet] == 0 or every entry in design.entries { may_eat(problem, diet, entry) }
  }
}

spec fn can_be_lifted(problem: Problem, design: Design) -> Bool {
  food = design.entries.sum(entry => entry.packages * weight_of_one_package(problem, entry))
  problem.line.empty_box + food < problem.line.lifting_limit
}

spec fn is_within_stock(problem: Problem, designs: [Design]) -> Bool {
  every item in 0..problem.items.size {
    problem.items[item].lots.sum(lot => lot.packages) >= designs.sum(design => {
      design.households.sum()
        * design.entries.sum(entry => if entry.item == item { entry.packages } else { 0 })
    })
  }
}

spec fn is_within_demand(problem: Problem, designs: [Design]) -> Bool {
  every diet in 0..problem.diets.size {
    designs.sum(design => design.households.get(diet) else 0) <= problem.diets[diet].households
  }
}

pub spec fn follows_the_rules(problem: Problem, designs: [Design]) -> Bool {
  (every design in designs {
    design.households.size == problem.diets.size
      and meets_minimums(problem, design)
      and suits_its_households(problem, design)
      and can_be_lifted(problem, design)
  })
    and is_within_stock(problem, designs)
    and is_within_demand(problem, designs)
    and designs.count(design => design.is_packed) <= problem.line.max_designs
}

spec fn is_waiting(problem: Problem, designs: [Design], diet: Int) -> Bool {
  listed = problem.diets.get(diet) else return false
  listed.is_restricted
    and listed.households > designs.sum(design => {
      if design.is_packed { design.households.get(diet) else 0 } else { 0 }
    })
}

spec fn goes_to_general(problem: Problem, design: Design) -> Bool {
  any diet in 0..problem.diets.size {
    not problem.diets[diet].is_restricted and (design.households.get(diet) else 0) > 0
  }
}

pub spec fn packages_among(entries: [Entry], item: Int) -> Int {
  entries.sum(entry => if entry.item == item { entry.packages } else { 0 })
}

spec fn left_over(problem: Problem, designs: [Design], item: Int) -> Int {
  stocked = problem.items.get(item) else return 0
  stocked.lots.sum(lot => lot.packages)
    - designs.sum(design => design.households.sum() * packages_among(design.entries, item))
}

spec fn restricted_in(problem: Problem, design: Design) -> Int {
  range_list(0, design.households.size).sum(diet => {
    if problem.diets.get(diet) is some(listed) and listed.is_restricted {
      design.households[diet]
    } else {
      0
    }
  })
}

// These packages are left over, or in a general household's box.
pub spec fn unclaimed(problem: Problem, designs: [Design], item: Int) -> Int {
  stocked = problem.items.get(item) else return 0
  stocked.lots.sum(lot => lot.packages)
    - designs.sum(design => restricted_in(problem, design) * packages_among(design.entries, item))
}

spec fn could_pack_another(
  problem: Problem,
  designs: [Design],
  box: Design,
  set_aside: [Entry],
) -> Bool {
  every entry in box.entries {
    packages_among(box.entries, entry.item)
      <= left_over(problem, designs, entry.item) + packages_among(set_aside, entry.item)
  }
}

// Whether one more household of this diet could have this box, at no cost to a restricted one.
spec fn could_have(problem: Problem, designs: [Design], diet: Int, box: Design) -> Bool {
  box.is_packed
    and (every entry in box.entries { may_eat(problem, diet, entry) })
    and (goes_to_general(problem, box)
      or could_pack_another(problem, designs, box, [])
      or any reserved in designs {
        not reserved.is_packed
          and (reserved.households.get(diet) else 0) > 0
          and could_pack_another(problem, designs, box, reserved.entries)
      })
}

spec fn passes_nobody_over(problem: Problem, designs: [Design]) -> Bool {
  every diet in 0..problem.diets.size {
    not is_waiting(problem, designs, diet)
      or every box in designs { not could_have(problem, designs, diet, box) }
  }
}

spec fn hold_different_food(problem: Problem, one: Design, other: Design) -> Bool {
  any item in 0..problem.items.size {
    packages_among(one.entries, item) != packages_among(other.entries, item)
  }
}

spec fn packs_no_box_twice(problem: Problem, designs: [Design]) -> Bool {
  every later in 0..designs.size {
    every earlier in 0..later {
      not (designs[earlier].is_packed and designs[later].is_packed)
        or hold_different_food(problem, designs[earlier], designs[later])
    }
  }
}

spec fn wastes_no_place(problem: Problem, designs: [Design]) -> Bool {
  packs_no_box_twice(problem, designs) and every design in designs { design.households.sum() > 0 }
}

spec fn reserves_only_if_the_line_is_full(problem: Problem, designs: [Design]) -> Bool {
  every design in designs {
    if not design.is_packed {
      designs.count(box => box.is_packed) >= problem.line.max_designs
        and not goes_to_general(problem, design)
    }
  }
}

pub fn Design.parts_in(self, problem: Problem, category: Int) -> Int {
  @entries.sum(entry => {
    if entry.category == category {
      entry.packages * problem.items[entry.item].worth[entry.category].parts
    } else {
      0
    }
  })
}

fn Design.is_valid(self, problem: Problem) -> Bool {
  claim if result {
    @households.size == problem.diets.size
      and meets_minimums(problem, self)
      and suits_its_households(problem, self)
      and can_be_lifted(problem, self)
  }

  if @households.size != problem.diets.size { return false }
  for index, category in problem.categories {
    if @parts_in(problem, index) < category.parts { return false }
  }

  for diet, count in @households {
    if count > 0 and not @entries.all(entry => problem.items[entry.item].suits[diet]) {
      return false
    }
  }

  @weight(problem) < problem.line.lifting_limit
}

pub fn is_valid(problem: Problem, designs: [Design]) -> Bool {
  claim if result { follows_the_rules(problem, designs) }

  if not designs.all(design => design.is_valid(problem)) { return false }
  for index, item in problem.items {
    if packages_used(designs, index) > item.stock() { return false }
  }

  for index, diet in problem.diets {
    if households_of_diet(designs, index) > diet.households { return false }
  }

  designs.count(design => design.is_packed) <= problem.line.max_designs
}

pub fn count_unclaimed(problem: Problem, designs: [Design], item: Size) -> Int {
  claim result == unclaimed(problem, designs, item)

  var packages = problem.items[item].stock()
  for design in designs {
    packages -= design.restricted_households(problem) * design.packages_of(item)
  }

  packages
}

fn has_food_for(problem: Problem, designs: [Design], box: Design, set_aside: [Entry]) -> Bool {
  claim result == could_pack_another(problem, designs, box, set_aside)

  box.entries.all(entry => {
    left = problem.items[entry.item].stock() - packages_used(designs, entry.item)
    held = set_aside.sum(other => if other.item == entry.item { other.packages } else { 0 })
    box.packages_of(entry.item) <= left + held
  })
}

fn Design.has_general(self, problem: Problem) -> Bool {
  claim result == goes_to_general(problem, self)

  for index, diet in problem.diets {
    if not diet.is_restricted and @households[index] > 0 { return true }
  }

  false
}

fn is_available(problem: Problem, designs: [Design], diet: Size, box: Design) -> Bool {
  claim result == could_have(problem, designs, diet, box)

  if not box.is_packed { return false }
  if not box.entries.all(entry => problem.items[entry.item].suits[diet]) { return false }
  if box.has_general(problem) { return true }

  has_food_for(problem, designs, box, []) or designs.any(reserved => {
    not reserved.is_packed
      and reserved.households[diet] > 0
      and has_food_for(problem, designs, box, reserved.entries)
  })
}

// Whether no restricted household waits for a box that it could have.
pub fn is_fair(problem: Problem, designs: [Design]) -> Bool {
  claim result == passes_nobody_over(problem, designs)

  for index, diet in problem.diets {
    with_box = designs.sum(design => if design.is_packed { design.households[index] } else { 0 })
    if not diet.is_restricted or with_box >= diet.households { continue }
    if designs.any(box => is_available(problem, designs, index, box)) { return false }
  }

  true
}

pub fn Design.differs_from(self, other: Design, problem: Problem) -> Bool {
  claim result == hold_different_food(problem, self, other)

  for item in 0..problem.items.size {
    if @packages_of(item) != other.packages_of(item) { return true }
  }

  false
}

// Returns the positions of two boxes on the line that hold the same food.
pub fn find_twins(problem: Problem, designs: [Design]) -> (Size, Size)? {
  claim if result is none { packs_no_box_twice(problem, designs) }

  for later, box in designs {
    for earlier in 0..later {
      other = designs[earlier]
      if other.is_packed and box.is_packed and not other.differs_from(box, problem) {
        return (earlier, later)
      }
    }
  }

  none
}

pub fn uses_the_line(problem: Problem, designs: [Design]) -> Bool {
  claim if result {
    wastes_no_place(problem, designs) and reserves_only_if_the_line_is_full(problem, designs)
  }

  is_full = designs.count(design => design.is_packed) >= problem.line.max_designs
  for design in designs {
    if design.count() == 0 { return false }
    if not design.is_packed and (not is_full or design.has_general(problem)) { return false }
  }

  find_twins(problem, designs) is none
}

// Only a Plan can be printed.
pub type Plan { pub readonly problem: Problem, pub readonly designs: List<Design> }
  claim follows_the_rules(@problem, @designs)
  claim passes_nobody_over(@problem, @designs)
  claim reserves_only_if_the_line_is_full(@problem, @designs)
  claim wastes_no_place(@problem, @designs)

pub fn Plan.checked(take given: Problem, take designs: List<Design>) -> Plan {
  claim identical(result.problem, old given) and identical(result.designs, old designs)

  if not is_valid(given, designs) { panic("the search made a plan that breaks a rule") }
  if not is_fair(given, designs) { panic("the search passed a restricted household over") }
  if not uses_the_line(given, designs) { panic("the search wasted a place on the line") }
  Plan { problem: given, designs }
}

pub fn Plan.served(self) -> Int { served(@designs) }
