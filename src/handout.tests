import random
import ./plan { Design }
import ./problem { Problem }
import ./samples { box, describe, lot, swapping_box, swapping_month, warehouse }

fn topped_up(given: Problem, take designs: List<Design>) -> List<Design> {
  var boxes = Draft.of(given, designs)
  top_up(edit boxes)
  boxes.designs
}

test "when boxes are few, households with nothing set aside get them first" {
  stock = [lot("rice", 12, 99), lot("tuna", 12, 5), lot("tofu", 12, 6)]
  given = warehouse(stock, "general,9 gf,3 veg,7", 1)
  expect describe(given, topped_up(given, [box([5, 0, 0], 0, 1), box([0, 3, 3], 0, 2, false)]))
    == ["[0, 1, 4]: 1 rice 12, 1 tuna 12", "[0, 2, 3]: 1 rice 12, 1 tofu 12"]
}

test "food that's freed goes to a restricted diet before the general households" {
  stock = [
    lot("rice", 12, 5),
    lot("oats", 12, 9, "veg"),
    lot("tuna", 12, 9, "gf"),
    lot("tofu", 12, 4),
    lot("beans", 12, 3),
    lot("beef", 12, 9, ""),
  ]
  given = warehouse(stock, "general,9 gf,3 veg,4", 3)
  designs = topped_up(given, [
    box([1, 0, 0], 0, 5),
    box([0, 1, 0], 0, 2),
    box([0, 0, 1], 1, 3),
    box([0, 0, 3], 0, 4, false),
  ])
  expect designs == [box([2, 0, 0], 0, 5), box([0, 3, 0], 0, 2), box([0, 0, 4], 1, 3)]
}

test "reclaiming food takes apart only as many general boxes as it needs" {
  stock = [lot("rice", 12, 10), lot("tuna", 12, 9, "gf"), lot("beef", 12, 9, "")]
  given = warehouse(stock, "general,9 gf,9", 1)
  var boxes = Draft.of(given, [box([9, 0], 0, 2)])
  reclaim(edit boxes, 1, box([], 0, 1).entries, 3)
  expect boxes.designs == [box([7, 0], 0, 2), box([0, 3], 0, 1, false)]
}

test "reclaimed food is packed if the general box that had it is gone" {
  stock = [lot("rice", 12, 3), lot("tuna", 12, 9, "gf"), lot("beef", 12, 9, "")]
  given = warehouse(stock, "general,9 gf,9", each(1, 2))
  var designs: List<Design> = [box([2, 0], 0, 2), box([0, 1], 0, 1)]
  designs.truncate(given.line.max_designs)
  var boxes = Draft.of(given, designs)
  reclaim(edit boxes, 1, box([], 0, 1).entries, 4 - designs.size)
  expect boxes.designs == [box([0, 3], 0, 1)]
}

test "topping up any plan passes nobody over, and costs no restricted household its food" {
  var rng = random.new(each(0..500)), designs = List<Design>()
  foods: [Str] = ["rice", "oats", "beans", "tuna", "tofu"]
  marks: [Str] = ["gf", "veg", "gf;veg", "gf;veg"]
  suits = foods.map(_ => rng.below(marks.size))
  max_designs = 1 + rng.below(3)
  for at in 0..max_designs + rng.below(3) {
    (grains, protein, is_packed) = (rng.below(3), 2 + rng.below(3), at < max_designs)
    var households: List<Size> = [if is_packed { rng.below(5) } else { 0 }]
    for diet in marks[..2] {
      may_eat = [grains, protein].all(food => marks[suits[food]].contains(diet))
      households.push(if may_eat { rng.below(5) } else { 0 })
    }

    designs.push(box(households, grains, protein, is_packed))
  }

  rows = List.filled_by(foods.size, at => {
    lot(foods[at], 12, plan.packages_used(designs, at) + rng.below(4), marks[suits[at]])
  })

  counts = [0, 1, 2].map(diet => plan.households_of_diet(designs, diet) + rng.below(4))
  diets = "general,{counts[0]} gf,{counts[1]} veg,{counts[2]}"
  given = warehouse(rows.map(row => row[..]), diets, max_designs)
  after = topped_up(given, designs)
  expect plan.is_valid(given, after) and plan.is_fair(given, after)
  expect plan.served(after) >= plan.served(designs)
  for diet in [1, 2] {
    expect plan.households_of_diet(after, diet) >= plan.households_of_diet(designs, diet)
  }
}

test "topping up uses every choice" {
  given = swapping_month("general,20")
  expect describe(given, topped_up(given, [swapping_box([2], [(0, 1), (1, 1)], [(2, 1), (3, 1)])]))
    == ["[9]: 1 rice 12 in 5 or 1 oats 12 in 4, 1 tuna 12 in 7 or 1 tofu 12 in 2"]
}

test "twins with swaps are joined choice by choice" {
  given = swapping_month("general,7")
  var boxes = Draft.of(given, [
    swapping_box([3], [(0, 2), (1, 1)], [(2, 3)]),
    swapping_box([4], [(1, 3), (0, 1)], [(2, 4)]),
  ])
  join_twins(edit boxes)
  expect describe(given, boxes.designs) == ["[7]: 1 rice 12 in 3 or 1 oats 12 in 4, 1 tuna 12"]
}

// Gluten-free households need both of the choices in a design that they can't have.
fn reclaimed(general: Size) -> List<Text> {
  stock = [lot("rice", 12, 99, "veg"), lot("beans", 12, 9), lot("tofu", 12, 9)]
  given = warehouse(stock, "general,9 veg,{18 - general} gf,9", 1, max_swaps: 1)
  var boxes =
    Draft.of(given, [swapping_box([general, 18 - general, 0], [(0, 18)], [(1, 9), (2, 9)])])
  reclaim(edit boxes, 2, box([], 1, 2).entries, general)
  expect plan.is_valid(given, boxes.designs)
  boxes.designs.map(design => "{design.households}")
}

test "a general box that's taken apart frees only one choice of a slot" {
  expect reclaimed(8) == ["[0, 10, 0]", "[0, 0, 4]"]
  expect reclaimed(1) == ["[0, 17, 0]"]
}
