// Plain boxes, which can be found with no search. The search has to do at least as well as them for
// the restricted diets.
//
// A plain box has a single item for each category. So that no item is needed twice, a food that's
// approved for several categories is only used for the first.
//
// A box can't use the food that `designs` gives to restricted households.
import ./plan { Design, Entry }
import ./problem { Problem }

spec fn weight_of(problem: Problem, entry: Entry) -> Int {
  entry.packages * plan.weight_of_one_package(problem, entry)
}

spec fn is_plain_entry(
  problem: Problem,
  designs: [Design],
  diet: Int,
  count: Int,
  category: Int,
  entry: Entry,
) -> Bool {
  item = problem.items.get(entry.item) else return false
  worth = item.worth.get(category) else return false
  minimum = problem.categories.get(category) else return false
  entry.category == category
    and item.worth.find_where(other => other.parts > 0) == category
    and item.suits.get(diet) == true
    and entry.packages * worth.parts >= minimum.parts
    and entry.packages * count <= plan.unclaimed(problem, designs, entry.item)
}

// Whether `count` households of a restricted diet could each have this box.
spec fn could_serve(
  problem: Problem,
  designs: [Design],
  diet: Int,
  count: Int,
  box: [Entry],
) -> Bool {
  listed = problem.diets.get(diet) else return false
  food = box.sum(entry => weight_of(problem, entry))
  listed.is_restricted
    and count <= listed.households
    and box.size == problem.categories.size
    and (every at in 0..box.size { is_plain_entry(problem, designs, diet, count, at, box[at]) })
    and problem.line.empty_box + food < problem.line.lifting_limit
}

pub spec fn no_plain_box_serves_more(problem: Problem, households: Int) -> Bool {
  every diet in 0..problem.diets.size { serves_at_most(problem, diet, households) }
}

spec fn serves_at_most(problem: Problem, diet: Int, households: Int) -> Bool {
  every count: Int {
    every box: List<Entry> {
      if could_serve(problem, [], diet, count, box) { count <= households }
    }
  }
}

pub spec fn no_plain_box_is_left(problem: Problem, designs: [Design], diet: Int) -> Bool {
  every box: List<Entry> { not could_serve(problem, designs, diet, 1, box) }
}

// Returns the fewest packages of an item that make a plain entry for `count` boxes.
fn smallest_entry(
  problem: Problem,
  designs: [Design],
  diet: Size,
  count: Size,
  category: Size,
  item: Size,
) -> Entry? {
  claim if result is some(entry) {
    entry.item == item and is_plain_entry(problem, designs, diet, count, category, entry)
  }

  claim every other: Entry {
    if other.item == item and is_plain_entry(problem, designs, diet, count, category, other) {
      result is some(entry) and weight_of(problem, entry) <= weight_of(problem, other)
    }
  }

  stocked = problem.items[item]
  if stocked.worth.find_where(worth => worth.parts > 0) != category { return none }
  packages = problem.categories[category].parts.ceil_div(stocked.worth[category].parts)
  if not stocked.suits[diet] { return none }
  if packages * count > plan.count_unclaimed(problem, designs, item) { return none }
  Entry { item, category, packages }
}

fn lightest_entry(
  problem: Problem,
  designs: [Design],
  diet: Size,
  count: Size,
  category: Size,
) -> Entry? {
  claim if result is some(entry) {
    is_plain_entry(problem, designs, diet, count, category, entry)
  }

  claim every other: Entry {
    if is_plain_entry(problem, designs, diet, count, category, other) {
      result is some(entry) and weight_of(problem, entry) <= weight_of(problem, other)
    }
  }

  var lightest: Entry? = none, least: i128 = 0
  for item in 0..problem.items.size {
    invariant if lightest is some(entry) {
      is_plain_entry(problem, designs, diet, count, category, entry)
        and least == weight_of(problem, entry)
    }

    invariant every other: Entry {
      if other.item < item and is_plain_entry(problem, designs, diet, count, category, other) {
        lightest is not none and least <= weight_of(problem, other)
      }
    }

    entry = smallest_entry(problem, designs, diet, count, category, item) else continue
    weight: i128 = entry.packages * problem.items[item].weight
    if lightest is none or weight < least {
      lightest = entry
      least = weight
    }
  }

  lightest
}

pub fn lightest_box(problem: Problem, designs: [Design], diet: Size, count: Size) -> List<Entry>? {
  claim if result is some(box) { could_serve(problem, designs, diet, count, box) }
  claim if result is none {
    every box: List<Entry> { not could_serve(problem, designs, diet, count, box) }
  }

  if not problem.diets[diet].is_restricted or count > problem.diets[diet].households { return none }
  var entries = List<Entry>(), spare: i128 = problem.line.lifting_limit - problem.line.empty_box
  for category in 0..problem.categories.size {
    invariant spare
      == problem.line.lifting_limit
        - problem.line.empty_box
        - entries.sum(entry => weight_of(problem, entry))
    invariant every box: List<Entry> {
      if could_serve(problem, designs, diet, count, box) {
        entries.sum(entry => weight_of(problem, entry))
          <= box[..category].sum(entry => weight_of(problem, entry))
      }
    }

    entry = try lightest_entry(problem, designs, diet, count, category)
    spare -= i128(entry.packages) * problem.items[entry.item].weight
    entries.push(entry)
  }

  if spare > 0 { entries } else { none }
}

// The design has no households if there's no plain box.
pub fn best_design(problem: Problem) -> Design {
  claim no_plain_box_serves_more(problem, result.households.sum())

  nobody = List<Size>.filled(problem.diets.size, 0)
  var best = Design { households: nobody, entries: [] }
  for diet, listed in problem.diets {
    while lightest_box(problem, [], diet, best.count() + 1) is some(entries) {
      invariant every other in 0..diet { serves_at_most(problem, other, best.households.sum()) }

      var count: Size = listed.households
      for entry in entries {
        invariant count > best.households.sum()

        count = min(count, problem.items[entry.item].stock() / entry.packages)
      }

      best = Design { households: nobody, entries }
      best.households[diet] = count
    }
  }

  best
}
