// Compares plans by whom they feed. Restricted households with a box or reserved food come first,
// and then all of the households with a box.
import ./draft { Draft }
import ./plan { Design, restricted_households }
import ./problem { Problem }

// Returns how many restricted households have food, and how many households have a box.
pub fn reach(boxes: Draft) -> (Int, Int) {
  (restricted_households(boxes.problem, boxes.designs), boxes.served())
}

// Rule 12. It shares no code with the check below.
pub spec fn is_no_worse(given: Problem, designs: [Design], others: [Design]) -> Bool {
  with_food = designs.sum(design => plan.restricted_in(given, design))
  before = others.sum(design => plan.restricted_in(given, design))
  with_food >= before and (with_food > before or with_box(designs) >= with_box(others))
}

spec fn with_box(designs: [Design]) -> Int {
  designs.sum(design => if design.is_packed { design.households.sum() } else { 0 })
}

pub fn reaches_as_far(given: Problem, designs: [Design], others: [Design]) -> Bool {
  claim result == is_no_worse(given, designs, others)

  (with_food, to_match) =
    (restricted_households(given, designs), restricted_households(given, others))
  with_food > to_match or (with_food == to_match and plan.served(designs) >= plan.served(others))
}
