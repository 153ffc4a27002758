import time
import ./problem { Category, Diet, Item, Lot, PackingLine, Worth }
import ./quantity { Quantity }

const pound = Quantity { number: 1, unit: "lb" }

fn item(name: Str, packages: problem.Count, parts: [problem.Parts], is_gluten_free: Bool) -> Item {
  lot = Lot { received: time.Date { year: 2027, month: 1, day: 1 }, packages }
  Item {
    name,
    food: 0,
    size: pound,
    weight: 10,
    lots: [lot, lot],
    worth: parts.map(each_parts => Worth { parts: each_parts }),
    suits: [true, is_gluten_free],
  }
}

// A box needs two packages of grains and one of protein. Lentils may count as either.
fn warehouse() -> Problem {
  Problem {
    categories: [
      Category { name: "grains", minimum: pound, parts: 2 },
      Category { name: "protein", minimum: pound, parts: 1 },
    ],
    diets: [
      Diet { name: "general", households: 3, is_restricted: false },
      Diet { name: "gluten-free", households: 2, is_restricted: true },
    ],
    items: [item("pasta", 3, [1, 0], false), item("lentils", 3, [1, 1], true)],
    line: PackingLine { max_designs: 2, lifting_limit: 45, empty_box: 5 },
  }
}

fn box(general: Size, gluten_free: Size, entries: [(Size, Size, Size)]) -> Design {
  Design {
    households: [general, gluten_free],
    entries: entries.map(((stocked, category, packages)) => Entry {
      item: stocked,
      category,
      packages,
    }),
  }
}

fn pasta_box(general: Size, gluten_free: Size) -> Design {
  box(general, gluten_free, [(0, 0, 2), (1, 1, 1)])
}

fn lentil_box(general: Size, gluten_free: Size) -> Design {
  box(general, gluten_free, [(1, 0, 2), (1, 1, 1)])
}

test "a plan may use all of the stock, or none" {
  expect is_valid(warehouse(), [pasta_box(3, 0), lentil_box(0, 1)])
  expect is_valid(warehouse(), [])
}

test "a box that's short of a category is refused" {
  expect not is_valid(warehouse(), [box(1, 0, [(0, 0, 1), (1, 1, 1)])])
  expect not is_valid(warehouse(), [box(1, 0, [(0, 0, 2), (0, 1, 1)])])  // Pasta isn't protein.
  expect not is_valid(warehouse(), [box(1, 0, [(1, 0, 2)])])  // Lentils don't count twice.
}

test "a box that doesn't suit one of its households is refused" {
  expect not is_valid(warehouse(), [pasta_box(1, 1)])
}

test "a box of exactly the lifting limit is refused" {
  expect not is_valid(warehouse(), [box(1, 0, [(0, 0, 3), (1, 1, 1)])])
}

test "stock is shared by all boxes and categories" {
  expect not is_valid(warehouse(), [pasta_box(1, 0), lentil_box(0, 2)])
}

test "reserved food takes up stock, but no place on the line" {
  reserved = Design { ..lentil_box(0, 1), is_packed: false }
  expect is_valid(warehouse(), [pasta_box(1, 0), pasta_box(2, 0), reserved])
  expect not is_valid(warehouse(), [lentil_box(1, 0), pasta_box(1, 0), reserved])
}

test "too many designs or too many boxes are refused" {
  expect not is_valid(warehouse(), [pasta_box(1, 0), pasta_box(1, 0), pasta_box(1, 0)])
  expect not is_valid(warehouse(), [pasta_box(3, 0), lentil_box(1, 0)])
}

test "a general household may have a box only if nobody that it suits is waiting" {
  reserved = Design { ..lentil_box(0, 1), is_packed: false }
  expect not is_fair(warehouse(), [lentil_box(1, 1)])
  expect not is_fair(warehouse(), [lentil_box(1, 0), reserved])
  expect is_fair(warehouse(), [lentil_box(0, 2)])
  expect is_fair(warehouse(), [pasta_box(3, 0), reserved])
}

test "a restricted household may wait only if what's left and its own food won't make a box" {
  reserved = Design { ..lentil_box(0, 1), is_packed: false }
  expect not is_fair(warehouse(), [lentil_box(0, 1)])
  expect not is_fair(warehouse(), [lentil_box(0, 1), reserved])
  expect is_fair(warehouse(), [lentil_box(0, 1), pasta_box(1, 0)])
}

test "food may be reserved only if the line is full of different boxes that someone gets" {
  reserved = Design { ..lentil_box(0, 1), is_packed: false }
  mixed = box(1, 0, [(0, 0, 1), (1, 0, 1), (1, 1, 1)])
  reordered = box(1, 0, [(1, 1, 1), (0, 0, 1), (0, 0, 1)])
  expect uses_the_line(warehouse(), [pasta_box(1, 0)])
  expect uses_the_line(warehouse(), [pasta_box(1, 0), mixed, reserved])
  expect not uses_the_line(warehouse(), [pasta_box(1, 0), reserved])
  expect not uses_the_line(warehouse(), [pasta_box(0, 0), mixed, reserved])
  expect not uses_the_line(warehouse(), [pasta_box(1, 0), reordered, reserved])
}

test "food may not be reserved for a general household" {
  reserved = Design { ..pasta_box(1, 0), is_packed: false }
  expect not uses_the_line(warehouse(), [pasta_box(1, 0), lentil_box(0, 1), reserved])
}
