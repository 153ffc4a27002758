// Rule 14: the report says that a diet has no box only if that's so. The search in lift.stet hands
// over its reasons, and they're checked here.
import ./plan {
  Entry, may_eat, parts_among, parts_in_one_package, weight_among, weight_of_one_package,
}
import ./problem { Problem }

// The rule. It shares no code with the check below. Any mix of a design's choices is such a box.
spec fn is_a_box(problem: Problem, diet: Int, box: [Entry]) -> Bool {
  (every entry in box { may_eat(problem, diet, entry.item) })
    and (every category in 0..problem.categories.size {
      parts_among(problem, box, category) >= problem.categories[category].parts
    })
    and problem.line.empty_box + weight_among(problem, box) < problem.line.lifting_limit
}

pub spec fn has_no_box(problem: Problem, diet: Int) -> Bool {
  every box: List<Entry> { not is_a_box(problem, diet, box) }
}

pub data Amount { parts: Size, weight: Size }

// The reason that a category's minimum can't be met with less than this weight. However packages
// are added, a portion stays *covered*: it has that weight already, or it would reach it even if
// the rest were the leanest food, or it's no better than one of `partials`.
pub data Floor {
  weight: Size,
  leanest: Amount,
  partials: List<Amount> = [],  // All are short of the minimum. The one with most parts is first.
}

spec fn is_covered(floor: Floor, minimum: Int, parts: Int, weight: Int) -> Bool {
  weight >= floor.weight
    or (floor.weight - 1 - weight) * floor.leanest.parts < (minimum - parts) * floor.leanest.weight
    or any partial in floor.partials { partial.parts >= parts and partial.weight <= weight }
}

// Whether one more package leaves every covered portion covered.
spec fn stays_covered(floor: Floor, minimum: Int, parts: Int, weight: Int) -> Bool {
  weight >= floor.weight
    or (parts * floor.leanest.weight <= weight * floor.leanest.parts
      and every partial in floor.partials {
        is_covered(floor, minimum, partial.parts + parts, partial.weight + weight)
      })
}

spec fn holds(problem: Problem, diet: Int, category: Int, floor: Floor) -> Bool {
  listed = problem.categories.get(category) else return false
  is_covered(floor, listed.parts, 0, 0)
    and (every partial in floor.partials { partial.parts < listed.parts })
    and every item in problem.items {
      if item.suits.get(diet) == true {
        item.worth.get(category) is some(worth)
          and stays_covered(floor, listed.parts, worth.parts, item.weight)
      }
    }
}

fn Floor.covers(self, minimum: Size, parts: Size, weight: Size) -> Bool {
  claim if result { is_covered(self, minimum, parts, weight) }

  if weight >= @weight { return true }
  if i128(@weight - 1 - weight) * @leanest.parts < i128(minimum - parts) * @leanest.weight {
    return true
  }

  // Of those with enough parts, the last is the lightest.
  enough = @partials.partition_point(partial => partial.parts >= parts)
  enough > 0 and @partials[enough - 1].weight <= weight
}

fn Floor.allows(self, minimum: Size, parts: Size, weight: Size) -> Bool {
  claim if result { stays_covered(self, minimum, parts, weight) }

  if weight >= @weight { return true }
  i128(parts) * @leanest.weight <= i128(weight) * @leanest.parts
    and @partials.all(partial => @covers(minimum, partial.parts + parts, partial.weight + weight))
}

fn Floor.is_sound(self, problem: Problem, diet: Size, category: Size) -> Bool {
  claim if result { holds(problem, diet, category, self) }

  minimum = problem.categories[category].parts
  @covers(minimum, 0, 0)
    and @partials.all(partial => partial.parts < minimum)
    and problem.items.all(item => {
      not item.suits[diet] or @allows(minimum, item.worth[category].parts, item.weight)
    })
}

proof fn packages_stay_covered(
  floor: Floor,
  minimum: Int,
  each: Amount,
  parts: Int,
  weight: Int,
  packages: Int,
) {
  require weight >= 0, packages >= 0, is_covered(floor, minimum, parts, weight)
  require stays_covered(floor, minimum, each.parts, each.weight)
  claim is_covered(floor, minimum, parts + packages * each.parts, weight + packages * each.weight)

  if packages > 0 {
    packages_stay_covered(
      floor,
      minimum,
      each,
      parts + each.parts,
      weight + each.weight,
      packages - 1,
    )
  }
}

// The weight of a box's food in the categories before this one.
spec fn weight_before(problem: Problem, box: [Entry], category: Int) -> Int {
  box.sum(entry => {
    if entry.category < category {
      entry.packages * weight_of_one_package(problem, entry)
    } else {
      0
    }
  })
}

spec fn weight_in(problem: Problem, box: [Entry], category: Int) -> Int {
  weight_before(problem, box, category + 1) - weight_before(problem, box, category)
}

proof fn portion_is_covered(
  problem: Problem,
  diet: Int,
  category: Int,
  floor: Floor,
  box: [Entry],
) {
  require 0 <= category < problem.categories.size, holds(problem, diet, category, floor)
  require every entry in box { may_eat(problem, diet, entry.item) }
  claim weight_in(problem, box, category) >= 0
  claim is_covered(
    floor,
    problem.categories[category].parts,
    parts_among(problem, box, category),
    weight_in(problem, box, category),
  )

  if box.last() is some(last) {
    rest = box[..box.size - 1]
    portion_is_covered(problem, diet, category, floor, rest)
    if last.category == category {
      packages_stay_covered(
        floor,
        problem.categories[category].parts,
        Amount {
          parts: parts_in_one_package(problem, last),
          weight: weight_of_one_package(problem, last),
        },
        parts_among(problem, rest, category),
        weight_in(problem, rest, category),
        last.packages,
      )
    }
  }
}

// Returns true only if these floors, by category, show that every box for a diet is too heavy.
pub fn rules_out_every_box(problem: Problem, diet: Size, floors: [Floor]) -> Bool {
  claim if result { has_no_box(problem, diet) }

  var least = 0
  for category, floor in floors {
    invariant every box: List<Entry> {
      if is_a_box(problem, diet, box) { least <= weight_before(problem, box, category) }
    }

    if not floor.is_sound(problem, diet, category) { return false }
    prove every box: List<Entry> {
      if is_a_box(problem, diet, box) { floor.weight <= weight_in(problem, box, category) }
    } by {
      portion_is_covered(problem, diet, category, floor, box)
    }

    least += floor.weight
  }

  problem.line.empty_box + least >= problem.line.lifting_limit
}
