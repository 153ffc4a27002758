// Finds a box that can be lifted, however tight the limit is, or shows that there's none.
import ./draft { Draft }
import ./effort { Effort }
import ./floor { Amount, Floor, has_no_box, rules_out_every_box }
import ./knapsack { Goal, Load }
import ./plan { Design, Entry, packages_in }
import ./positions { positions }
import ./problem { Problem }

// The floors are by category. It's `undecided` only if the search gave up.
pub type Finding = box(List<Entry>) | impossible(List<Floor>) | undecided

// An item that a box may use in one category. The parts and the weight are for one package.
data Supply {
  item: Size,
  parts: Int,
  weight: Int,
  max_packages: Int,  // A box may not have more, or has no use for more.
} where parts > 0 and weight > 0

// Some packages of an item, which go in a box together or not at all.
data Bundle { item: Size, packages: Size, load: Load }

// What's known of one category's lightest portion.
type Bounds { floor: Floor, lightest: List<Entry>? }

fn weight_of(given: Problem, entries: [Entry]) -> Int {
  entries.sum(entry => entry.packages * given.items[entry.item].weight)
}

fn room_for_food(given: Problem) -> Int { given.line.lifting_limit - 1 - given.line.empty_box }

// Lists each category's items, from the lightest for their parts. `allowed` gives the most packages
// of an item that a box may hold.
fn supplies_in(given: Problem, allowed: fn(Size) -> Int) -> List<List<Supply>> {
  var supplies = List<List<Supply>>.filled(given.categories.size, [])
  for index, item in given.items {
    most = min(allowed(index), room_for_food(given) / item.weight)
    for category, worth in item.worth {
      if most <= 0 or worth.parts == 0 { continue }
      max_packages = min(most, given.categories[category].parts.ceil_div(worth.parts))
      supplies[category].push(Supply {
        item: index,
        parts: worth.parts,
        weight: item.weight,
        max_packages,
      })
    }
  }

  for edit listed in supplies {
    listed.sort_with((a, b) => i128(a.weight) * b.parts < i128(b.weight) * a.parts)
  }

  supplies
}

// Returns bounds that take no search.
fn first_bounds(given: Problem, category: Size, supplies: [Supply]) -> Bounds {
  (parts, too_heavy) = (given.categories[category].parts, room_for_food(given) + 1)
  leanest = supplies.first().map(supply => Amount { parts: supply.parts, weight: supply.weight })
    else Amount { parts: 0, weight: 1 }
  weight = min(parts.mul_div(leanest.weight, leanest.parts, :ceiling) else too_heavy, too_heavy)
  alone = supplies
    .filter(supply => supply.max_packages * supply.parts >= parts)
    .min_by(supply => supply.max_packages * supply.weight)
  Bounds {
    floor: Floor { weight, leanest },
    lightest: alone.map(supply => [
      Entry { item: supply.item, category, packages: supply.max_packages },
    ]),
  }
}

// Splits each supply into bundles of 1, 2, 4 and more packages, which can make up any number.
fn bundles(supplies: [Supply]) -> List<Bundle> {
  var found = List<Bundle>()
  for supply in supplies {
    var left = supply.max_packages, size = 1
    while left > 0 {
      packages = min(size, left)
      load = Load { parts: packages * supply.parts, weight: packages * supply.weight }
      found.push(Bundle { item: supply.item, packages, load })
      left -= packages
      size *= 2
    }
  }

  found
}

// Looks for a lighter portion, of at most `max_weight`.
fn Bounds.tighten(
  edit self,
  given: Problem,
  category: Size,
  supplies: [Supply],
  max_weight: Int,
  edit steps: Int,
) {
  to_beat =
    min(@lightest.map(entries => weight_of(given, entries)) else max_weight + 1, max_weight + 1)
  pieces = bundles(supplies)
  groups = pieces.map(piece => List.filled(1, piece.load))
  goal = Goal { parts: given.categories[category].parts, max_weight: to_beat - 1 }
  answer = knapsack.best_portion(groups, goal)
  steps += answer.steps
  var least = to_beat
  if answer.chosen is some(chosen) {
    var packages = Map<Size, Size>()
    for (piece, _) in chosen {
      packages.get_or_insert(pieces[piece].item, 0) += pieces[piece].packages
    }

    entries = packages.map((item, count) => Entry { item, category, packages: count })
    least = weight_of(given, entries)
    @lightest = entries
  }

  if answer.partials is some(kept) {
    @floor.weight = least
    @floor.partials = kept.map(load => Amount { parts: load.parts, weight: load.weight })
  }
}

fn box_from(given: Problem, bounds: [Bounds]) -> List<Entry>? {
  var box = List<Entry>()
  for known in bounds { box.extend(try known.lightest) }
  if weight_of(given, box) <= room_for_food(given) { box } else { none }
}

// An item that's offered in two categories may be used in full by both.
fn find_box(given: Problem, supplies: [List<Supply>], edit steps: Int) -> Finding {
  steps += supplies.sum(listed => listed.size)
  var bounds = List.filled_by(supplies.size, at => first_bounds(given, at, supplies[at]))
  for category in 0..=supplies.size {
    if box_from(given, bounds) is some(box) { return :box(box) }
    spare = room_for_food(given) - bounds.sum(known => known.floor.weight)
    if spare < 0 { return :impossible(bounds.map(known => known.floor)) }
    if category == supplies.size { break }
    max_weight = bounds[category].floor.weight + spare
    bounds[category].tighten(given, category, supplies[category], max_weight, edit steps)
  }

  :undecided
}

// Looks for a box that suits all of these diets, whatever must be bought for it.
pub fn box_to_buy(given: Problem, diets: [Size], edit steps: Int) -> Finding {
  supplies = supplies_in(given, item => {
    if diets.all(diet => given.items[item].suits[diet]) { Int.max_value() } else { 0 }
  })

  find_box(given, supplies, edit steps)
}

pub fn box_for_diet(given: Problem, diet: Size) -> Finding {
  claim if result is :impossible(_) { has_no_box(given, diet) }

  var steps = 0
  finding = box_to_buy(given, [diet], edit steps)
  if finding is :impossible(floors) and not rules_out_every_box(given, diet, floors) {
    panic("the search ruled out a box without good reason")
  }

  finding
}

fn put_in(edit boxes: Draft, at: Size, box: [Entry]) {
  recipe = Design { households: boxes.designs[at].households, entries: copy box }
  for category in 0..boxes.problem.categories.size {
    boxes.replace(at, category, recipe.slots_of(category))
  }
}

// Replaces all of a design's food, whatever is in stock. Returns false if no box would do.
pub fn repack_by_buying(edit boxes: Draft, at: Size, edit effort: Effort) -> Bool {
  households = boxes.designs[at].households
  diets = positions(households.size).filter(diet => households[diet] > 0)
  :box(box) = box_to_buy(boxes.problem, diets, edit effort.steps) else return false
  put_in(edit boxes, at, box)
  true
}

// Where categories compete for an item, these limit the ways that are tried to share it out.
const max_shares = 1000
const max_sharing_steps = 5_000_000

// This saves a search where the stock is plainly too little.
fn has_enough(given: Problem, supplies: [List<Supply>]) -> Bool {
  for category, listed in supplies {
    parts = listed.sum(supply => supply.max_packages * supply.parts)
    if parts < given.categories[category].parts { return false }
  }

  true
}

// Returns the ways to let one of a box's categories have a package less of an item.
fn with_less(supplies: [List<Supply>], box: [Entry], item: Size) -> List<List<List<Supply>>> {
  box.filter(entry => entry.item == item).map(entry => {
    var fewer = copy supplies
    for edit supply in fewer[entry.category] {
      if supply.item == item { supply.max_packages = entry.packages - 1 }
    }

    fewer
  })
}

// Replaces all of a design's food from what the other designs leave. If it returns false, the draft
// is only fit to be thrown away.
pub fn repack_from_stock(edit boxes: Draft, at: Size, edit effort: Effort) -> Bool {
  given = boxes.problem
  put_in(edit boxes, at, [])
  allowed = List.filled_by(given.items.size, item => {
    if boxes.may_hold(at, item) { boxes.left[item] / boxes.designs[at].count() } else { 0 }
  })

  var to_try: List<List<List<Supply>>> = [supplies_in(given, item => allowed[item])]
  var tried = Set<List<List<Supply>>>()
  last_step = effort.steps + max_sharing_steps
  while tried.size < max_shares and effort.steps < last_step and to_try.pop() is some(supplies) {
    if not (has_enough(given, supplies) and tried.add(supplies)) { continue }
    :box(box) = find_box(given, supplies, edit effort.steps) else continue
    overdrawn = box.first_where(entry => packages_in(box, entry.item) > allowed[entry.item])
    if overdrawn is some(entry) {
      to_try.append(with_less(supplies, box, entry.item))
    } else {
      put_in(edit boxes, at, box)
      return true
    }
  }

  false
}
