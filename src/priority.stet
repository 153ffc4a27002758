// Rule 6: general boxes never take food that would have fed a household with a restricted diet.
//
// `promised` is always the plan that the restricted diets got with the warehouse to themselves.
import ./mix { find_mix }
import ./plain { no_plain_box_is_left }
import ./plan {
  Design, Entry, count_unclaimed, households_of_diet, is_mix, is_suitable, packages_among,
  packages_in, unclaimed,
}
import ./problem { Problem }

// The rule. It shares no code with the check below.

spec fn with_food(designs: [Design], diet: Int) -> Int {
  designs.sum(design => design.households.get(diet) else 0)
}

spec fn would_feed(problem: Problem, designs: [Design], diet: Int, box: Design) -> Bool {
  is_suitable(problem, diet, box) and any mix: List<Entry> {
    is_mix(box.slots, mix) and every item in 0..problem.items.size {
      packages_among(box.entries, item) + packages_among(mix, item)
        <= max(unclaimed(problem, designs, item), 0)
    }
  }
}

// A household has nothing, though the unclaimed food would make it a box that's on the line.
spec fn is_denied_a_box(problem: Problem, designs: [Design], diet: Int) -> Bool {
  listed = problem.diets.get(diet) else return false
  with_food(designs, diet) < listed.households
    and any box in designs { box.is_packed and would_feed(problem, designs, diet, box) }
}

// A household has nothing, though the unclaimed food would make it a plain box.
spec fn is_denied_food(problem: Problem, designs: [Design], diet: Int) -> Bool {
  listed = problem.diets.get(diet) else return false
  with_food(designs, diet) < listed.households and not no_plain_box_is_left(problem, designs, diet)
}

// A household lost what it was promised, and not because another restricted diet has the food.
spec fn lost_its_food(problem: Problem, promised: [Design], designs: [Design], diet: Int) -> Bool {
  with_food(designs, diet) < with_food(promised, diet) and any box in promised {
    (box.households.get(diet) else 0) > 0 and would_feed(problem, designs, diet, box)
  }
}

pub spec fn puts_each_diet_first(problem: Problem, promised: [Design], designs: [Design]) -> Bool {
  every diet in 0..problem.diets.size {
    if problem.diets[diet].is_restricted {
      not is_denied_a_box(problem, designs, diet)
        and not is_denied_food(problem, designs, diet)
        and not lost_its_food(problem, promised, designs, diet)
    }
  }
}

// Each restricted diet has a box or reserved food for as many households as it had before.
pub spec fn no_diet_loses_food(problem: Problem, before: [Design], after: [Design]) -> Bool {
  every diet in 0..problem.diets.size {
    if problem.diets[diet].is_restricted { with_food(after, diet) >= with_food(before, diet) }
  }
}

// This many more households of a diet should each have this food.
pub data Debt { diet: Size, entries: List<Entry>, households: Size }

// Returns some mix of a box, for as many as the unclaimed food allows, up to `wanted`.
fn could_make(problem: Problem, designs: [Design], diet: Size, box: Design, wanted: Int) -> Debt? {
  claim (result is not none) == (wanted > 0 and would_feed(problem, designs, diet, box))

  if wanted <= 0 or not box.suits(problem, diet) { return none }
  shelf = List.filled_by(problem.items.size, item => {
    if box.lists(item) { count_unclaimed(problem, designs, item) } else { 0 }
  })

  entries = box.entries + try find_mix(box, shelf)
  var households = wanted
  for entry in entries {
    households = min(households, shelf[entry.item] / packages_in(entries, entry.item))
  }

  Debt { diet, entries, households }
}

pub fn find_debt(problem: Problem, promised: [Design], designs: [Design]) -> Debt? {
  claim (result is none) == puts_each_diet_first(problem, promised, designs)

  for diet, listed in problem.diets {
    if listed.is_restricted and debt_to(problem, promised, designs, diet) is some(debt) {
      return debt
    }
  }

  none
}

fn debt_to(problem: Problem, promised: [Design], designs: [Design], diet: Size) -> Debt? {
  claim (result is not none)
    == (is_denied_a_box(problem, designs, diet)
      or is_denied_food(problem, designs, diet)
      or lost_its_food(problem, promised, designs, diet))

  fed = households_of_diet(designs, diet)
  unfed = problem.diets[diet].households - fed
  for box in designs {
    if not box.is_packed { continue }
    if could_make(problem, designs, diet, box, unfed) is some(debt) { return debt }
  }

  lost = households_of_diet(promised, diet) - fed
  for box in promised {
    if box.households[diet] == 0 { continue }
    if could_make(problem, designs, diet, box, lost) is some(debt) { return debt }
  }

  if unfed <= 0 { return none }
  box = Design { households: [], entries: try plain.lightest_box(problem, designs, diet, 1) }
  debt = could_make(problem, designs, diet, box, unfed) else panic("its items are unclaimed")
  debt
}

pub fn keeps_their_food(problem: Problem, before: [Design], after: [Design]) -> Bool {
  claim result == no_diet_loses_food(problem, before, after)

  for diet, listed in problem.diets {
    if listed.is_restricted and households_of_diet(after, diet) < households_of_diet(before, diet) {
      return false
    }
  }

  true
}

// Returns what `before` gave the restricted households that `after` leaves out, as reserved boxes.
pub fn food_to_keep(problem: Problem, before: [Design], after: [Design]) -> List<Design> {
  var left_out = List<Size>.filled_by(problem.diets.size, diet => {
    if not problem.diets[diet].is_restricted { return 0 }
    max(households_of_diet(before, diet) - households_of_diet(after, diet), 0)
  })

  var reserved = List<Design>()
  for box in before {
    households = List<Size>.filled_by(left_out.size, at => min(left_out[at], box.households[at]))
    if households.sum() == 0 { continue }
    for diet, count in households { left_out[diet] -= count }
    reserved.append(box.set_aside(households))
  }

  reserved
}
