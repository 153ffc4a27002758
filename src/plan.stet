// A plan is a list of box designs. The search proposes plans, and `is_valid` decides.
import ./problem { Problem }

// These packages count toward this one category, even if their food is approved for others.
pub data Entry { item: Size, category: Size, packages: Size }

pub data Design {
  households: List<Size>,  // How many of each diet get this box.
  entries: List<Entry>,
  // If false, the line has no room for this box, but its food is reserved for its households.
  is_packed: Bool = true,
}

pub fn Design.count(self) -> Int { @households.sum() }

pub fn Design.weight(self, problem: Problem) -> Int {
  problem.line.empty_box + @entries.sum(entry => entry.packages * problem.items[entry.item].weight)
}

pub fn Design.packages_of(self, item: Int) -> Int {
  @entries.sum(entry => if entry.item == item { entry.packages } else { 0 })
}

pub fn packages_used(designs: [Design], item: Int) -> Int {
  designs.sum(design => design.count() * design.packages_of(item))
}

pub fn packed(designs: [Design]) -> List<Design> { designs.filter(design => design.is_packed) }

pub fn served(designs: [Design]) -> Int {
  designs.sum(design => if design.is_packed { design.count() } else { 0 })
}

// This counts those whose food is only reserved too, as `restricted_households` does.
pub fn households_of_diet(designs: [Design], diet: Int) -> Int {
  designs.sum(design => design.households[diet])
}

pub fn Design.restricted_households(self, problem: Problem) -> Int {
  claim result == range_list(0, @households.size).sum(diet => {
    if problem.diets.get(diet) is some(listed) and listed.is_restricted {
      @households[diet]
    } else {
      0
    }
  })

  var total = 0
  for diet, count in @households {
    if problem.diets[diet].is_restricted { total += count }
  }

  total
}

pub fn restricted_households(problem: Problem, designs: [Design]) -> Int {
  designs.sum(design => design.restricted_households(problem))
}

// The rules, in the words of NOTES.md. They share no code with the check below.

spec fn parts_in_one_package(problem: Problem, entry: Entry) -> Int {
  item = problem.items.get(entry.item) else return 0
  worth = item.worth.get(entry.category) else return 0
  worth.parts
}

spec fn weight_of_one_package(problem: Problem, entry: Entry) -> Int {
  item = problem.items.get(entry.item) else return 0
  item.weight
}

spec fn may_eat(problem: Problem, diet: Int, entry: Entry) -> Bool {
  problem.items.get(entry.item) is some(item) and item.suits.get(diet) == true
}

spec fn meets_minimums(problem: Problem, design: Design) -> Bool {
  every category in 0..problem.categories.size {
    problem.categories[category].parts <= design.entries.sum(entry => {
      if entry.category == category {
        entry.packages * parts_in_one_package(problem, entry)
      } else {
        0
      }
    })
  }
}

spec fn suits_its_households(problem: Problem, design: Design) -> Bool {
  every diet in 0..design.households.size {
    design.households[diet] == 0 or every entry in design.entries { may_eat(problem, diet, entry) }
  }
}

spec fn can_be_lifted(problem: Problem, design: Design) -> Bool {
  food = design.entries.sum(entry => entry.packages * weight_of_one_package(problem, entry))
  problem.line.empty_box + food < problem.line.lifting_limit
}

spec fn is_within_stock(problem: Problem, designs: [Design]) -> Bool {
  every item in 0..problem.items.size {
    problem.items[item].lots.sum(lot => lot.packages) >= designs.sum(design => {
      design.households.sum()
        * design.entries.sum(entry => if entry.item == item { entry.packages } else { 0 })
    })
  }
}

spec fn is_within_demand(problem: Problem, designs: [Design]) -> Bool {
  every diet in 0..problem.diets.size {
    designs.sum(design => design.households.get(diet) else 0) <= problem.diets[diet].households
  }
}

pub spec fn follows_the_rules(problem: Problem, designs: [Design]) -> Bool {
  (every design in designs {
    design.households.size == problem.diets.size
      and meets_minimums(problem, design)
      and suits_its_households(problem, design)
      and can_be_lifted(problem, design)
  })
    and is_within_stock(problem, designs)
    and is_within_demand(problem, designs)
    and designs.count(design => design.is_packed) <= problem.line.max_designs
}

pub fn Design.parts_in(self, problem: Problem, category: Int) -> Int {
  @entries.sum(entry => {
    if entry.category == category {
      entry.packages * problem.items[entry.item].worth[entry.category].parts
    } else {
      0
    }
  })
}

fn Design.is_valid(self, problem: Problem) -> Bool {
  claim if result {
    @households.size == problem.diets.size
      and meets_minimums(problem, self)
      and suits_its_households(problem, self)
      and can_be_lifted(problem, self)
  }

  if @households.size != problem.diets.size { return false }
  for index, category in problem.categories {
    if @parts_in(problem, index) < category.parts { return false }
  }

  for diet, count in @households {
    if count > 0 and not @entries.all(entry => problem.items[entry.item].suits[diet]) {
      return false
    }
  }

  @weight(problem) < problem.line.lifting_limit
}

pub fn is_valid(problem: Problem, designs: [Design]) -> Bool {
  claim if result { follows_the_rules(problem, designs) }

  if not designs.all(design => design.is_valid(problem)) { return false }
  for index, item in problem.items {
    if packages_used(designs, index) > item.stock() { return false }
  }

  for index, diet in problem.diets {
    if households_of_diet(designs, index) > diet.households { return false }
  }

  designs.count(design => design.is_packed) <= problem.line.max_designs
}

// Only a Plan can be printed.
pub type Plan { pub readonly problem: Problem, pub readonly designs: List<Design> }
  claim follows_the_rules(@problem, @designs)

pub fn Plan.checked(take given: Problem, take designs: List<Design>) -> Plan {
  claim identical(result.problem, old given) and identical(result.designs, old designs)

  if not is_valid(given, designs) { panic("the search made a plan that breaks a rule") }
  Plan { problem: given, designs }
}

pub fn Plan.served(self) -> Int { served(@designs) }
