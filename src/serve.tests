import ./problem { Problem }
import ./samples { describe, lot, warehouse }

fn served(given: Problem) -> List<Text> {
  var effort = Effort {}
  limits = Limits { patience: 300, max_steps: 10_000_000 }
  boxes = serve(Draft.new(given), Scope {}, limits, edit effort)
  expect plan.is_valid(given, boxes.designs)
  describe(given, boxes.designs)
}

test "each further design uses more of an uneven stock" {
  stock = [lot("rice", 12, 500), lot("oats", 12, 450), lot("tuna", 12, 600), lot("beef", 12, 400)]
  expect served(warehouse(stock, "general,1000", 1)) == ["[500]: 1 rice 12, 1 tuna 12"]
  expect served(warehouse(stock, "general,1000", 2))
    == ["[400]: 1 oats 12, 1 beef 12", "[500]: 1 rice 12, 1 tuna 12"]
  expect served(warehouse(stock, "general,1000", 3)).size == 3
}

test "the largest box isn't kept if two smaller ones feed more" {
  // Two packages of rice would make 60 boxes, and leave enough for only 32 more.
  stock = [lot("rice", 8, 120), lot("oats", 4, 50), lot("pasta", 4, 50), lot("tuna", 12, 999)]
  expect served(warehouse(stock, "general,200", 2))
    == ["[50]: 1 rice 8, 1 oats 4, 1 tuna 12", "[50]: 1 rice 8, 1 pasta 4, 1 tuna 12"]
}

test "diets share a box when the line is short of designs" {
  stock = [
    lot("rice", 12, 30),
    lot("pasta", 12, 100, "veg"),
    lot("tofu", 12, 30),
    lot("beef", 12, 100, "gf"),
  ]
  expect served(warehouse(stock, "general,100 gf,10 veg,20", 2))
    == ["[0, 10, 20]: 1 rice 12, 1 tofu 12", "[100, 0, 0]: 1 pasta 12, 1 beef 12"]
}

test "a box is made of many small items, if that feeds everyone" {
  packets = List.filled_by(60, at => "packet {at},rice,0.5 oz,0.5 oz,,100,2027-01-01")
  stock = packets + [lot("tuna", 12, 100)]
  boxes = served(warehouse(stock.map(row => row[..]), "general,100", 1))
  expect boxes.map(box => box.cut(':').0) == ["[100]"]
}

test "with no stock or no households, there are no boxes" {
  expect served(warehouse([], "general,5", 2)).is_empty()
  expect served(warehouse([lot("beans", 12, 9)], each("", "general,0"), 2)).is_empty()
}

test "each further swap uses more of an uneven stock" {
  stock = [lot("rice", 12, 500), lot("oats", 12, 450), lot("tuna", 12, 600), lot("beef", 12, 350)]
  expect served(warehouse(stock, "general,1000", 1, max_swaps: 1)).map(box => box.cut(':').0)
    == ["[600]"]
  expect served(warehouse(stock, "general,1000", 1, max_swaps: 2))
    == ["[950]: 1 rice 12 in 500 or 1 oats 12 in 450, 1 tuna 12 in 600 or 1 beef 12 in 350"]
}

test "a category may have several slots with swaps" {
  stock = [
    lot("rice", 7, 6),
    lot("oats", 8, 4),
    lot("pasta", 5, 7),
    lot("beans", 6, 3),
    lot("tuna", 12, 99),
  ]
  expect served(warehouse(stock, "general,20", 1, max_swaps: 2))
    == ["[10]: 1 rice 7 in 6 or 1 oats 8 in 4, 1 pasta 5 in 7 or 1 beans 6 in 3, 1 tuna 12"]
}
