// Adds one package of an item to the boxes of a finished plan, from what that leaves over.
import ./plan { Design, Entry, Plan, is_mix, left_over, may_eat, packages_used, weight_among }
import ./problem { Problem }

// `boxes` has how many get one, for each packed design in order.
pub data Extra { item: Size, boxes: List<Size> }

pub fn Extra.packages(self) -> Int { @boxes.sum() }

// Rules 2 and 3, for any of a design's boxes with the extra in it.
spec fn is_right_for(given: Problem, design: Design, item: Int) -> Bool {
  extra = given.items.get(item) else return false
  (every diet in 0..design.households.size {
    design.households[diet] == 0 or may_eat(given, diet, item)
  })
    and every mix: List<Entry> {
      if is_mix(design.slots, mix) {
        given.line.empty_box
            + weight_among(given, design.entries)
            + weight_among(given, mix)
            + extra.weight
          < given.line.lifting_limit
      }
    }
}

// Packers don't track which of a design's boxes get an extra, so it has to be right for them all.
fn can_take(given: Problem, design: Design, item: Size) -> Bool {
  claim if design.has_a_mix() { result == is_right_for(given, design, item) }

  extra = given.items[item]
  for diet, count in design.households {
    invariant every earlier in 0..diet {
      design.households[earlier] == 0 or may_eat(given, earlier, item)
    }

    if count > 0 and not extra.suits[diet] { return false }
  }

  design.weight(given) + extra.weight < given.line.lifting_limit
}

pub fn Extra.new(made: Plan, item: Size) -> Extra {
  spec designs = plan.packed(made.designs)
  spec spare = left_over(made.problem, made.designs, item)
  claim result.item == item and result.boxes.size == designs.size

  // Extras, boxes and reserved food together are within the stock.
  claim result.boxes.sum() <= spare

  // No box gets two. Nobody gets one that they can't eat, or a box that they can't lift.
  claim every at, count in result.boxes {
    count <= designs[at].households.sum()
      and (count == 0 or is_right_for(made.problem, designs[at], item))
  }

  // A box that could take one goes without only if the earlier boxes got them all.
  claim every at, count in result.boxes {
    if is_right_for(made.problem, designs[at], item) and count < designs[at].households.sum() {
      result.boxes[..at].sum() + count == spare
    }
  }

  var left = made.problem.items[item].stock() - packages_used(made.designs, item)
  var boxes = List<Size>()
  for design in plan.packed(made.designs) {
    count = if can_take(made.problem, design, item) { min(design.count(), left) } else { 0 }
    boxes.push(count)
    left -= count
  }

  Extra { item, boxes }
}
