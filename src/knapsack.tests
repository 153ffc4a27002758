type Small = Int where 1 <= it <= 9

data Drawn { parts: Small, weight: Small, cost: Small }

fn total(groups: [List<Load>], chosen: [(Size, Size)]) -> Load {
  loads = chosen.map(((group, option)) => groups[group][option])
  Load {
    parts: loads.sum(load => load.parts),
    weight: loads.sum(load => load.weight),
    cost: loads.sum(load => load.cost),
  }
}

test "it finds the cheapest of all portions, and the lightest of those" (
  drawn: [[Drawn; 2]; 5],
  parts: Small,
  max_weight: Small,
  max_cost: Small,
) {
  groups = drawn.map(options => options.map(one => {
    Load { parts: one.parts, weight: one.weight, cost: F64(one.cost / 3) }
  }))

  goal = Goal { parts: 2 * parts, max_weight: 3 * max_weight, max_cost: F64(max_cost) }
  var every_way = List<(F64, Int)>()
  for code in 0..243 {
    var chosen = List<(Size, Size)>()
    for group in 0..5 {
      option = code / 3.pow(group) % 3
      if option < 2 { chosen.push((group, option)) }
    }

    load = total(groups, chosen)
    if load.parts >= goal.parts and load.weight <= goal.max_weight and load.cost < goal.max_cost {
      every_way.push((load.cost, load.weight))
    }
  }

  answer = best_portion(groups, goal)
  found = answer.chosen.map(chosen => total(groups, chosen))
  expect answer.partials is not none
  expect found.map(load => (load.cost, load.weight)) == every_way.min_by(x => x)
  if found is some(load) { expect load.parts >= goal.parts }
}

// Every sum of these is different, so no portion beats another.
fn doubling(count: Size) -> List<List<Load>> {
  List.filled_by(count, at => List.filled(1, Load { parts: 2 << at, weight: 2 << at }))
}

test "it says when there are too many portions to keep, or too few steps" {
  goal = Goal { parts: 1 << 30, max_weight: 1 << 30 }
  expect best_portion(doubling(17), goal).partials is not none
  expect best_portion(doubling(18), goal).partials is none
  expect best_portion(doubling(5), Goal { ..goal, max_steps: 20 }).partials is none
}

expect best_portion([], Goal { parts: 1, max_weight: 9 }).chosen is none
