// Adds one package of an item to the boxes of a finished plan, from what that leaves over.
import ./plan { Design, Plan, packages_used }
import ./problem { Problem }

// `boxes` has how many get one, for each packed design in order.
pub data Extra { item: Size, boxes: List<Size> }

pub fn Extra.packages(self) -> Int { @boxes.sum() }

// Packers don't track which of a design's boxes get an extra, so it has to be right for them all.
fn can_take(given: Problem, design: Design, item: Size) -> Bool {
  extra = given.items[item]
  for diet, count in design.households {
    if count > 0 and not extra.suits[diet] { return false }
  }

  design.weight(given) + extra.weight < given.line.lifting_limit
}

pub fn Extra.new(made: Plan, item: Size) -> Extra {
  var left = made.problem.items[item].stock() - packages_used(made.designs, item)
  var boxes = List<Size>()
  for design in plan.packed(made.designs) {
    count = if can_take(made.problem, design, item) { min(design.count(), left) } else { 0 }
    boxes.push(count)
    left -= count
  }

  Extra { item, boxes }
}
