// A tiny warehouse, and the best plans for it, found by trying them all. This is written from
// SPEC.md, and uses none of the program's code. It can model several designs, but only five items.
// by_ounce_model.tests is for larger boxes.
import random
import ./problem { Problem }
import ./samples { lot, warehouse }

const foods: [Str] = ["rice", "pasta", "beans", "tuna", "beef"]

// A position here has a bit for each restriction. It stands for a diet, or for a product's marks.
const diets: [Str] = ["general", "gf", "veg", "gf;veg"]

pub data Product { ounces: Int, weight: Int, stock: Int, marks: Int }

pub data Tiny {
  products: List<Product>,
  households: [Int; 4],
  max_designs: Size,
  limit: Size,
  max_swaps: Size = 0,
}

fn draw_products(edit rng: random.Rng) -> List<Product> {
  foods.map(_ => {
    ounces = rng.choice([4, 5, 7, 8, 12, 16]) else panic("there are sizes")
    weight = ounces + rng.below(4)
    Product { ounces, weight, stock: rng.below(14), marks: if rng.chance(0.7) { 1 } else { 0 } }
  })
}

// This has one restricted diet, and two designs.
pub fn Tiny.new(seed: Int) -> Tiny {
  var rng = random.new(seed)
  products = draw_products(edit rng)
  households = [rng.between(1, 9), rng.below(5), 0, 0]
  Tiny { products, households, max_designs: 2, limit: rng.between(28, 42) }
}

// This has three restricted diets, which overlap and compete for food.
pub fn Tiny.with_diets(seed: Int, max_designs: Size) -> Tiny {
  var rng = random.new(seed), products = draw_products(edit rng)
  for edit product in products { product.marks = min(rng.below(5), 3) }
  households = [rng.between(1, 7), rng.between(1, 4), rng.between(1, 4), rng.below(3)]
  Tiny { products, households, max_designs, limit: rng.between(32, 46) }
}

// This has one design, and only general households.
pub fn Tiny.with_swaps(seed: Int, max_swaps: Size) -> Tiny {
  var rng = random.new(seed)
  products = draw_products(edit rng)
  households = [rng.between(4, 14), 0, 0, 0]
  Tiny { products, households, max_designs: 1, limit: rng.between(28, 44), max_swaps }
}

pub fn Tiny.problem(self) -> Problem {
  rows = List.filled_by(foods.size, at => {
    Product { ounces, weight, stock, marks } = @products[at]
    suits = if marks == 0 { "" } else { diets[marks] }
    lot(foods[at], ounces, stock, suits, weight, "2026-0{at + 1}-01")
  })

  var counts = List.filled_by(diets.size, at => "{diets[at]},{@households[at]}")
  if @households[2..].sum() == 0 { counts.truncate(2) }
  warehouse(rows.map(row => row[..]), counts.join(" "), @max_designs, @limit, @max_swaps)
}

// Returns the ways to make 12 oz from three products, with no package to spare.
fn Tiny.portions(self, first: Int) -> List<[Int; 3]> {
  var found = List<[Int; 3]>()
  for code in 0..64 {
    counts = [code % 4, code / 4 % 4, code / 16]
    sizes = [0, 1, 2].filter(at => counts[at] > 0).map(at => @products[first + at].ounces)
    total = [0, 1, 2].sum(at => counts[at] * @products[first + at].ounces)
    if total >= 12 and sizes.all(size => total - size < 12) { found.push(counts) }
  }

  found
}

// Returns the packages of each product in every box that can be lifted.
fn Tiny.recipes(self) -> List<[Int; 5]> {
  var found = List<[Int; 5]>()
  for grains in @portions(0) {
    for protein in @portions(2) {
      recipe = [grains[0], grains[1], grains[2] + protein[0], protein[1], protein[2]]
      if [0, 1, 2, 3, 4].sum(at => recipe[at] * @products[at].weight) < @limit {
        found.push(recipe)
      }
    }
  }

  found
}

// Returns the marks that all of a box's products have.
fn Tiny.marks(self, recipe: [Int; 5]) -> Int {
  var marks = 3
  for at, product in @products {
    if recipe[at] > 0 { marks &= product.marks }
  }

  marks
}

// What a plan comes to: its packages by product, and its boxes by their marks.
data Totals { packages: [Int; 5] = [0; 5], boxes: [Int; 4] = [0; 4], designs: Int = 0 }

fn Tiny.ounces_lacking(self, totals: Totals) -> Int {
  var lacking = 0
  for at, product in @products {
    lacking += max(totals.packages[at] - product.stock, 0) * product.ounces
  }

  lacking
}

// A box with one mark suits one restricted diet, and a box with both suits any of them.
fn Tiny.restricted_served(self, totals: Totals) -> Int {
  with_one_mark = min(totals.boxes[1], @households[1]) + min(totals.boxes[2], @households[2])
  min(with_one_mark + totals.boxes[3], @households[1..].sum())
}

// Calls `visit` for each way to add some of these recipes to a plan. It returns false if no plan
// with still more boxes is of interest.
fn Tiny.each_plan(self, start: Totals, recipes: [[Int; 5]], visit: fn(Totals) -> Bool) {
  if start.designs == @max_designs { return }
  for index, recipe in recipes {
    marks = @marks(recipe)
    var totals = Totals { ..start, designs: start.designs + 1 }
    for _ in start.boxes.sum()..@households.sum() {
      totals.boxes[marks] += 1
      for at, packages in recipe { totals.packages[at] += packages }
      if not visit(totals) { break }
      @each_plan(totals, recipes[index + 1..], visit)
    }
  }
}

// Returns the most restricted households that can be served, and the most in all along with them.
pub fn Tiny.most_served(self) -> (Int, Int) {
  var best = (0, 0)
  @each_plan(Totals {}, @recipes(), totals => {
    if @ounces_lacking(totals) > 0 { return false }
    restricted = @restricted_served(totals)
    best = max(best, (restricted, min(totals.boxes.sum(), restricted + @households[0])))
    true
  })

  best
}

// Returns the most general households that can be served along with all of the restricted ones.
pub fn Tiny.most_general(self) -> Int? {
  (restricted, in_all) = @most_served()
  if restricted == @households[1..].sum() { in_all - restricted } else { none }
}

// Returns the most restricted households that could each have a box's food, with any number of
// designs.
pub fn Tiny.most_with_food(self) -> Int {
  var fed = Map.of_pairs([([0; 5], 0)])  // By the packages that are used.
  for diet in 1..4 {
    recipes = @recipes().filter(recipe => (@marks(recipe) & diet) == diet)
    for _ in 0..@households[diet] {
      for used, count in copy fed {
        for recipe in recipes {
          var more = used
          for at, packages in recipe { more[at] += packages }
          if [0, 1, 2, 3, 4].any(at => more[at] > @products[at].stock) { continue }
          edit most = fed.get_or_insert(more, 0)
          most = max(most, count + 1)
        }
      }
    }
  }

  fed.values().max() else 0
}

// Returns how many of the wanted packages can be left over, by a plan that serves everyone.
pub fn Tiny.most_left(self, wanted: [Int]) -> Int {
  var most = 0
  @each_plan(Totals {}, @recipes(), totals => {
    if @ounces_lacking(totals) > 0 { return false }
    if totals.boxes.sum() == @households.sum()
        and @restricted_served(totals) == @households[1..].sum() {
      most = max(
        most,
        [0, 1, 2, 3, 4].sum(at => min(wanted[at], @products[at].stock - totals.packages[at])),
      )
    }

    true
  })

  most
}

pub fn Tiny.ounces(self, product: Int) -> Int { @products[product].ounces }

// Returns the fewest ounces to buy so that everyone is served, if any purchase would do that.
pub fn Tiny.least_purchase(self) -> Int? {
  var least: Int? = none
  @each_plan(Totals {}, @recipes(), totals => {
    lacking = @ounces_lacking(totals)
    if least is some(ounces) and lacking >= ounces { return false }
    served = min(totals.boxes.sum(), @restricted_served(totals) + @households[0])
    if served == @households.sum() { least = lacking }
    true
  })

  least
}

// What one category of a design comes to: the beans in all of its boxes, the ounces of its other
// products that are lacking, the weight of its heaviest mix, and its swaps.
data Spread { beans: Int, lacking: Int, weight: Int, swaps: Int }

// Each way to put three products in slots.
const groupings: [[Int; 3]] = [[0, 1, 2], [0, 0, 1], [0, 1, 0], [0, 1, 1], [0, 0, 0]]

// Returns the ways to fill one category of `count` boxes from three products, with swaps.
fn Tiny.spreads(self, first: Int, count: Int) -> List<Spread> {
  var found = Set<Spread>()
  for code in 0..64 {
    packages = [code % 4, code / 4 % 4, code / 16]
    for slot_of in groupings {
      slots = [0, 1, 2]
        .map(slot => [0, 1, 2].filter(at => slot_of[at] == slot and packages[at] > 0))
        .filter(slot => not slot.is_empty())
      ounces =
        slots.sum(slot => slot.map(at => packages[at] * @products[first + at].ounces).min() else 0)
      weight =
        slots.sum(slot => slot.map(at => packages[at] * @products[first + at].weight).max() else 0)
      swaps = slots.sum(slot => slot.size - 1)
      if ounces < 12 or weight + 12 >= @limit or swaps > @max_swaps { continue }
      for boxes in splits(slots, count) {
        var beans = 0, lacking = 0
        for at in 0..3 {
          (used, product) = (boxes[at] * packages[at], @products[first + at])
          if first + at == 2 {
            beans = used
          } else {
            lacking += max(used - product.stock, 0) * product.ounces
          }
        }

        found.add(Spread { beans, lacking, weight, swaps })
      }
    }
  }

  found.keys()
}

// Returns the boxes that get each product, for every way to share `count` among each slot's
// choices.
fn splits(slots: [List<Int>], count: Int) -> List<[Int; 3]> {
  var start = [count; 3], found = List<[Int; 3]>()

  // There's room for only one.
  choices = slots.first_where(slot => slot.size > 1) else return [start]
  for one in 1..count {
    start[choices[0]] = one
    for two in 1..=count - one {
      start[choices[1]] = two
      rest = count - one - two
      if choices.size == 3 { start[choices[2]] = rest }
      if (rest > 0) == (choices.size == 3) { found.push(start) }
    }
  }

  found
}

// Returns the fewest ounces to buy for `count` boxes of one design, and the fewest swaps with that.
pub fn Tiny.least_with_swaps(self, count: Int) -> (Int, Int)? {
  var least: (Int, Int)? = none
  proteins = @spreads(2, count)
  for grains in @spreads(0, count) {
    for protein in proteins {
      swaps = grains.swaps + protein.swaps
      if swaps > @max_swaps or grains.weight + protein.weight >= @limit { continue }
      beans = max(grains.beans + protein.beans - @products[2].stock, 0) * @products[2].ounces
      cost = (grains.lacking + protein.lacking + beans, swaps)
      least = min(least else cost, cost)
    }
  }

  least
}
