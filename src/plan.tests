import time
import ./problem { Category, Diet, Item, Lot, PackingLine, Worth }
import ./quantity { Quantity }
import ./samples { lot, swapping_box }

const pound = Quantity { number: 1, unit: "lb" }

fn item(name: Str, packages: problem.Count, parts: [problem.Parts], is_gluten_free: Bool) -> Item {
  lot = Lot { received: time.Date { year: 2027, month: 1, day: 1 }, packages }
  Item {
    name,
    food: 0,
    size: pound,
    weight: 10,
    lots: [lot, lot],
    worth: parts.map(each_parts => Worth { parts: each_parts }),
    suits: [true, is_gluten_free],
  }
}

// A box needs two packages of grains and one of protein. Lentils may count as either.
fn warehouse() -> Problem {
  Problem {
    categories: [
      Category { name: "grains", minimum: pound, parts: 2 },
      Category { name: "protein", minimum: pound, parts: 1 },
    ],
    diets: [
      Diet { name: "general", households: 3, is_restricted: false },
      Diet { name: "gluten-free", households: 2, is_restricted: true },
    ],
    items: [item("pasta", 3, [1, 0], false), item("lentils", 3, [1, 1], true)],
    line: PackingLine { max_designs: 2, lifting_limit: 45, empty_box: 5 },
  }
}

fn box(general: Size, gluten_free: Size, entries: [(Size, Size, Size)]) -> Design {
  Design {
    households: [general, gluten_free],
    entries: entries.map(((stocked, category, packages)) => Entry {
      item: stocked,
      category,
      packages,
    }),
  }
}

fn pasta_box(general: Size, gluten_free: Size) -> Design {
  box(general, gluten_free, [(0, 0, 2), (1, 1, 1)])
}

fn lentil_box(general: Size, gluten_free: Size) -> Design {
  box(general, gluten_free, [(1, 0, 2), (1, 1, 1)])
}

test "a plan may use all of the stock, or none" {
  expect is_valid(warehouse(), [pasta_box(3, 0), lentil_box(0, 1)])
  expect is_valid(warehouse(), [])
}

test "a box that's short of a category is refused" {
  expect not is_valid(warehouse(), [box(1, 0, [(0, 0, 1), (1, 1, 1)])])
  expect not is_valid(warehouse(), [box(1, 0, [(0, 0, 2), (0, 1, 1)])])  // Pasta isn't protein.
  expect not is_valid(warehouse(), [box(1, 0, [(1, 0, 2)])])  // Lentils don't count twice.
}

test "a box that doesn't suit one of its households is refused" {
  expect not is_valid(warehouse(), [pasta_box(1, 1)])
}

test "a box of exactly the lifting limit is refused" {
  expect not is_valid(warehouse(), [box(1, 0, [(0, 0, 3), (1, 1, 1)])])
}

test "stock is shared by all boxes and categories" {
  expect not is_valid(warehouse(), [pasta_box(1, 0), lentil_box(0, 2)])
}

test "reserved food takes up stock, but no place on the line" {
  reserved = Design { ..lentil_box(0, 1), is_packed: false }
  expect is_valid(warehouse(), [pasta_box(1, 0), pasta_box(2, 0), reserved])
  expect not is_valid(warehouse(), [lentil_box(1, 0), pasta_box(1, 0), reserved])
}

test "too many designs or too many boxes are refused" {
  expect not is_valid(warehouse(), [pasta_box(1, 0), pasta_box(1, 0), pasta_box(1, 0)])
  expect not is_valid(warehouse(), [pasta_box(3, 0), lentil_box(1, 0)])
}

test "a general household may have a box only if nobody that it suits is waiting" {
  reserved = Design { ..lentil_box(0, 1), is_packed: false }
  expect not is_fair(warehouse(), [lentil_box(1, 1)])
  expect not is_fair(warehouse(), [lentil_box(1, 0), reserved])
  expect is_fair(warehouse(), [lentil_box(0, 2)])
  expect is_fair(warehouse(), [pasta_box(3, 0), reserved])
}

test "a restricted household may wait only if what's left and its own food won't make a box" {
  reserved = Design { ..lentil_box(0, 1), is_packed: false }
  expect not is_fair(warehouse(), [lentil_box(0, 1)])
  expect not is_fair(warehouse(), [lentil_box(0, 1), reserved])
  expect is_fair(warehouse(), [lentil_box(0, 1), pasta_box(1, 0)])
}

test "food may be reserved only if the line is full of different boxes that someone gets" {
  reserved = Design { ..lentil_box(0, 1), is_packed: false }
  mixed = box(1, 0, [(0, 0, 1), (1, 0, 1), (1, 1, 1)])
  reordered = box(1, 0, [(1, 1, 1), (0, 0, 1), (0, 0, 1)])
  expect uses_the_line(warehouse(), [pasta_box(1, 0)])
  expect uses_the_line(warehouse(), [pasta_box(1, 0), mixed, reserved])
  expect not uses_the_line(warehouse(), [pasta_box(1, 0), reserved])
  expect not uses_the_line(warehouse(), [pasta_box(0, 0), mixed, reserved])
  expect not uses_the_line(warehouse(), [pasta_box(1, 0), reordered, reserved])
}

test "food may not be reserved for a general household" {
  reserved = Design { ..pasta_box(1, 0), is_packed: false }
  expect not uses_the_line(warehouse(), [pasta_box(1, 0), lentil_box(0, 1), reserved])
}

// The limit is 40 oz, and the line takes one design with two swaps.
fn swapping_month() -> Problem {
  stock = [
    lot("rice", 12, 4),
    lot("pasta", 12, 4, "", 20),
    lot("oats", 11, 9),
    lot("tuna", 12, 4),
    lot("beef", 12, 4, weight: 20),
    lot("tofu", 12, 9),
  ]
  samples.warehouse(stock, "general,9 gf,2", 1, 40, max_swaps: 2)
}

fn is_allowed(design: Design) -> Bool { is_valid(swapping_month(), [design]) }

test "each choice takes stock for its own boxes" {
  expect is_allowed(swapping_box([8, 0], [(0, 4), (1, 4)], [(3, 4), (5, 4)]))
  expect not is_allowed(swapping_box([8, 0], [(0, 5), (1, 3)], [(3, 4), (5, 4)]))
}

test "a design is refused if any mix is short, too heavy or unsuitable" {
  expect is_allowed(swapping_box([1, 1], [(0, 2)], [(3, 1), (4, 1)]))
  expect not is_allowed(swapping_box([2, 0], [(0, 1), (2, 1)], [(3, 2)]))
  expect not is_allowed(swapping_box([2, 0], [(0, 1), (1, 1)], [(4, 1), (3, 1)]))
  expect not is_allowed(swapping_box([1, 1], [(0, 1), (1, 1)], [(3, 2)]))
}

test "a slot's choices each go in some boxes, and together in all of them" {
  (rice, pasta) = each((3, 0), (1, 1), (2, 2))
  expect not is_allowed(swapping_box([3, 0], [(0, rice), (1, pasta)], [(3, 3)]))
  expect not is_allowed(swapping_box([3, 0], [], [(3, 3)]))
}

test "an item is listed only once in a category" {
  expect not is_allowed(swapping_box([2, 0], [(0, 1), (0, 1)], [(3, 2)]))

  var design = swapping_box([2, 0], [(0, 2)], [(3, 1), (5, 1)])
  design.entries.push(Entry { item: each(0, 3), category: each(0, 1), packages: 1 })
  added = design.entries[1]
  expect is_allowed(design) == (added.item / 3 != added.category)
}

test "a design has no more swaps than allowed, and reserved food has none" {
  expect is_allowed(swapping_box([3, 0], [(0, 3)], [(3, 1), (4, 1), (5, 1)]))

  var given = swapping_month()
  given.line.max_swaps = 1
  expect not is_valid(given, [swapping_box([3, 0], [(0, 3)], [(3, 1), (4, 1), (5, 1)])])
  expect not is_valid(given, [swapping_box([2, 0], [(0, 1), (1, 1)], [(3, 1), (5, 1)])])

  design = swapping_box([0, 2], [(0, 2)], [(3, 1), (5, 1)])
  expect is_allowed(design) and not is_allowed(Design { ..design, is_packed: false })
}

test "a restricted household may wait only if no mix of what's left makes a box" {
  stock = [lot("rice", 12, 1), lot("beans", 12, each(2, 3, 4)), lot("tuna", 12, 1)]
  given = samples.warehouse(stock, "gf,9", 1, max_swaps: 2)
  design = swapping_box([2], [(0, 1), (1, 1)], [(1, 1), (2, 1)])

  // Either slot could take the last of the beans, but not both.
  expect is_fair(given, [design]) == (given.items[1].stock() < 4)
}

test "each choice counts as being in the general households' boxes, up to their number" {
  design = swapping_box([3, 2], [(0, 4), (1, 1)], [(3, 5)])
  given = samples.warehouse(
    [lot("rice", 12, 4), lot("pasta", 12, 1), lot("oats", 12, 0), lot("tuna", 12, 5)],
    "general,3 gf,2",
    1,
  )
  expect [0, 1, 3].map(at => count_unclaimed(given, [design], at)) == [3, 1, 3]
}

test "designs are the same if they have the same choices, however many boxes get each" {
  one = swapping_box([3, 0], [(0, 2), (1, 1)], [(3, 3)])
  expect not one.differs_from(swapping_box([4, 0], [(1, 3), (0, 1)], [(3, 4)]), swapping_month())
  expect one.differs_from(swapping_box([3, 0], [(0, 2), (2, 1)], [(3, 3)]), swapping_month())
  expect one.differs_from(swapping_box([3, 0], [(0, 3)], [(3, 3)]), swapping_month())
}
