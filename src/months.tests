// Generates months that have no model. Each model has generators of its own.
import random
import ./problem { Problem }
import ./samples { lot, warehouse }

// The diets share no protein, and compete for scarce grains.
pub fn rival_diets(seed: Int) -> Problem {
  var rng = random.new(seed)
  grains: [(Str, Str)] = [("rice", "a;b;c"), ("oats", "b;c"), ("pasta", "b")]
  proteins: [(Str, Str)] = [("tuna", "a"), ("tofu", "b"), ("beef", "c")]
  rows = grains.map(((food, diets)) => lot(food, 4 * rng.between(1, 3), rng.below(30), diets))
    + proteins.map(((food, diet)) => lot(food, 12, rng.below(40), diet))
  households = "general,{rng.between(1, 20)} a,5 b,5 c,{rng.between(1, 8)}"
  warehouse(rows.map(row => row[..]), households, rng.between(1, 2))
}

// Short lots of several ages, for diets that overlap. Beans count toward either category.
pub fn uneven_month(seed: Int) -> Problem {
  var rng = random.new(seed), rows = List<Text>()
  foods: [Str] = ["rice", "oats", "beans", "beans", "tuna", "tofu"]
  marks: [Str] = ["", "a", "b", "a;b", "a;b"]
  most = rng.between(3, 14)
  for at in 0..rng.between(4, 8) {
    (food, suits) = (foods[rng.below(foods.size)], marks[rng.below(marks.size)])
    ounces = rng.choice([4, 6, 8, 12, 12, 16]) else panic("there are sizes")
    received = "2026-0{rng.between(1, 3)}-01"
    rows.push("{at}" + lot(food, ounces, rng.below(most), suits, ounces + rng.below(5), received))
  }

  households = "general,{rng.between(1, most)} a,{rng.below(most)} b,{rng.below(most)}"
  (max_designs, max_swaps) = (rng.between(1, 3), rng.between(1, 4))
  warehouse(rows.map(row => row[..]), households, max_designs, rng.between(30, 50), max_swaps)
}
