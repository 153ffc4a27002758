// Finds a box that can be lifted, however tight the limit is, or shows that there's none.
import ./draft { Draft }
import ./effort { Effort }
import ./floor { Amount, Floor, has_no_box, rules_out_every_box }
import ./knapsack { Goal, Load }
import ./plan { Design, Entry, packages_in }
import ./portion { Offer }
import ./positions { positions }
import ./problem { Problem }

// The floors are by category. It's `undecided` only if the search gave up.
pub type Finding = box(List<Entry>) | impossible(List<Floor>) | undecided

// What's known of one category's lightest portion.
type Bounds { floor: Floor, lightest: List<Entry>? }

fn weight_of(given: Problem, entries: [Entry]) -> Int {
  entries.sum(entry => entry.packages * given.items[entry.item].weight)
}

fn room_for_food(given: Problem) -> Int { given.line.lifting_limit - 1 - given.line.empty_box }

// Lists each category's items, from the lightest for their parts. `allowed` gives the most packages
// of an item that a box may hold.
fn offers_in(given: Problem, allowed: fn(Size) -> Int) -> List<List<Offer>> {
  var offers = List<List<Offer>>.filled(given.categories.size, [])
  for index, item in given.items {
    most = min(allowed(index), room_for_food(given) / item.weight)
    for category, worth in item.worth {
      if most <= 0 or worth.parts == 0 { continue }
      in_stock = min(most, given.categories[category].parts.ceil_div(worth.parts))
      offers[category].push(Offer {
        item: index,
        parts: worth.parts,
        weight: item.weight,
        in_stock,
      })
    }
  }

  for edit listed in offers {
    listed.sort_with((a, b) => i128(a.weight) * b.parts < i128(b.weight) * a.parts)
  }

  offers
}

// Returns bounds that take no search.
fn first_bounds(given: Problem, category: Size, offers: [Offer]) -> Bounds {
  (parts, too_heavy) = (given.categories[category].parts, room_for_food(given) + 1)
  leanest = offers.first().map(offer => Amount { parts: offer.parts, weight: offer.weight })
    else Amount { parts: 0, weight: 1 }
  weight = min(parts.mul_div(leanest.weight, leanest.parts, :ceiling) else too_heavy, too_heavy)
  alone = offers
    .filter(offer => offer.in_stock * offer.parts >= parts)
    .min_by(offer => offer.in_stock * offer.weight)
  Bounds {
    floor: Floor { weight, leanest },
    lightest: alone.map(offer => [Entry { item: offer.item, category, packages: offer.in_stock }]),
  }
}

// Splits each offer into bundles of 1, 2, 4 and more packages, which can make up any number.
fn bundles(offers: [Offer]) -> List<Offer> {
  var found = List<Offer>()
  for offer in offers {
    var left = offer.in_stock, packages = 1
    while left > 0 {
      found.push(Offer { ..offer, in_stock: min(packages, left) })
      left -= packages
      packages *= 2
    }
  }

  found
}

// Looks for a lighter portion, of at most `max_weight`.
fn Bounds.tighten(
  edit self,
  given: Problem,
  category: Size,
  offers: [Offer],
  max_weight: Int,
  edit steps: Int,
) {
  to_beat =
    min(@lightest.map(entries => weight_of(given, entries)) else max_weight + 1, max_weight + 1)
  pieces = bundles(offers)
  groups = pieces.map(piece => {
    List.filled(1, Load {
      parts: piece.in_stock * piece.parts,
      weight: piece.in_stock * piece.weight,
    })
  })

  goal = Goal { parts: given.categories[category].parts, max_weight: to_beat - 1 }
  answer = knapsack.best_portion(groups, goal)
  steps += answer.steps
  var least = to_beat
  if answer.chosen is some(chosen) {
    var packages = Map<Size, Size>()
    for (piece, _) in chosen {
      packages.get_or_insert(pieces[piece].item, 0) += pieces[piece].in_stock
    }

    entries = packages.map((item, count) => Entry { item, category, packages: count })
    least = weight_of(given, entries)
    @lightest = entries
  }

  if answer.partials is some(kept) {
    @floor.weight = least
    @floor.partials = kept.map(load => Amount { parts: load.parts, weight: load.weight })
  }
}

fn box_from(given: Problem, bounds: [Bounds]) -> List<Entry>? {
  var box = List<Entry>()
  for known in bounds { box.extend(try known.lightest) }
  if weight_of(given, box) <= room_for_food(given) { box } else { none }
}

// An item that's offered in two categories may be used in full by both.
fn find_box(given: Problem, offers: [List<Offer>], edit steps: Int) -> Finding {
  steps += offers.sum(listed => listed.size)
  var bounds = List.filled_by(offers.size, at => first_bounds(given, at, offers[at]))
  for category in 0..=offers.size {
    if box_from(given, bounds) is some(box) { return :box(box) }
    spare = room_for_food(given) - bounds.sum(known => known.floor.weight)
    if spare < 0 { return :impossible(bounds.map(known => known.floor)) }
    if category == offers.size { break }
    max_weight = bounds[category].floor.weight + spare
    bounds[category].tighten(given, category, offers[category], max_weight, edit steps)
  }

  :undecided
}

// Looks for a box that suits all of these diets, whatever must be bought for it.
pub fn box_to_buy(given: Problem, diets: [Size], edit steps: Int) -> Finding {
  offers = offers_in(given, item => {
    if diets.all(diet => given.items[item].suits[diet]) { Int.max_value() } else { 0 }
  })

  find_box(given, offers, edit steps)
}

pub fn box_for_diet(given: Problem, diet: Size) -> Finding {
  claim if result is :impossible(_) { has_no_box(given, diet) }

  var steps = 0
  finding = box_to_buy(given, [diet], edit steps)
  if finding is :impossible(floors) and not rules_out_every_box(given, diet, floors) {
    panic("the search ruled out a box without good reason")
  }

  finding
}

fn put_in(edit boxes: Draft, at: Size, box: [Entry]) {
  recipe = Design { households: boxes.designs[at].households, entries: copy box }
  for category in 0..boxes.problem.categories.size {
    boxes.replace(at, category, recipe.slots_of(category))
  }
}

// Replaces all of a design's food, whatever is in stock. Returns false if no box would do.
pub fn repack_by_buying(edit boxes: Draft, at: Size, edit effort: Effort) -> Bool {
  households = boxes.designs[at].households
  diets = positions(households.size).filter(diet => households[diet] > 0)
  :box(box) = box_to_buy(boxes.problem, diets, edit effort.steps) else return false
  put_in(edit boxes, at, box)
  true
}

// Where categories compete for an item, these limit the ways that are tried to share it out.
const max_shares = 1000
const max_sharing_steps = 5_000_000

// This saves a search where the stock is plainly too little.
fn has_enough(given: Problem, offers: [List<Offer>]) -> Bool {
  for category, listed in offers {
    parts = listed.sum(offer => offer.in_stock * offer.parts)
    if parts < given.categories[category].parts { return false }
  }

  true
}

// Returns the ways to let one of a box's categories have a package less of an item.
fn with_less(offers: [List<Offer>], box: [Entry], item: Size) -> List<List<List<Offer>>> {
  box.filter(entry => entry.item == item).map(entry => {
    var fewer = copy offers
    for edit offer in fewer[entry.category] {
      if offer.item == item { offer.in_stock = entry.packages - 1 }
    }

    fewer
  })
}

// Replaces all of a design's food from what the other designs leave. If it returns false, the draft
// is only fit to be thrown away.
pub fn repack_from_stock(edit boxes: Draft, at: Size, edit effort: Effort) -> Bool {
  given = boxes.problem
  put_in(edit boxes, at, [])
  allowed = List.filled_by(given.items.size, item => {
    if boxes.may_hold(at, item) { boxes.left[item] / boxes.designs[at].count() } else { 0 }
  })

  var to_try: List<List<List<Offer>>> = [offers_in(given, item => allowed[item])]
  var tried = Set<List<List<Offer>>>()
  last_step = effort.steps + max_sharing_steps
  while tried.size < max_shares and effort.steps < last_step and to_try.pop() is some(offers) {
    if not (has_enough(given, offers) and tried.add(offers)) { continue }
    :box(box) = find_box(given, offers, edit effort.steps) else continue
    overdrawn = box.first_where(entry => packages_in(box, entry.item) > allowed[entry.item])
    if overdrawn is some(entry) {
      to_try.append(with_less(offers, box, entry.item))
    } else {
      put_in(edit boxes, at, box)
      return true
    }
  }

  false
}
