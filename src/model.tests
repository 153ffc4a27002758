// A tiny warehouse, and the best plans for it, found by trying them all. The line takes two
// designs. This is written from SPEC.md, and uses none of the program's code.
import random
import ./problem { Problem }
import ./samples { lot, warehouse }

const foods: [Str] = ["rice", "pasta", "beans", "tuna", "beef"]

data Product { ounces: Int, weight: Int, stock: Int, is_gluten_free: Bool }

pub data Tiny { products: List<Product>, general: Int, gluten_free: Int, limit: Size }

pub fn Tiny.new(seed: Int) -> Tiny {
  var rng = random.new(seed), products = List<Product>()
  for _ in foods {
    ounces = rng.choice([4, 5, 7, 8, 12, 16]) else panic("there are sizes")
    weight = ounces + rng.below(4)
    products.push(Product { ounces, weight, stock: rng.below(14), is_gluten_free: rng.chance(0.7) })
  }

  Tiny {
    products,
    general: rng.between(1, 9),
    gluten_free: rng.below(5),
    limit: rng.between(28, 42),
  }
}

pub fn Tiny.problem(self) -> Problem {
  rows = List.filled_by(foods.size, at => {
    product = @products[at]
    suits = if product.is_gluten_free { "gf" } else { "" }
    lot(foods[at], product.ounces, product.stock, suits, product.weight, "2026-0{at + 1}-01")
  })

  warehouse(rows.map(row => row[..]), "general,{@general} gf,{@gluten_free}", 2, @limit)
}

// Returns the ways to make 12 oz from three products, with no package to spare.
fn Tiny.portions(self, first: Int) -> List<[Int; 3]> {
  var found = List<[Int; 3]>()
  for code in 0..64 {
    counts = [code % 4, code / 4 % 4, code / 16]
    sizes = [0, 1, 2].filter(at => counts[at] > 0).map(at => @products[first + at].ounces)
    total = [0, 1, 2].sum(at => counts[at] * @products[first + at].ounces)
    if total >= 12 and sizes.all(size => total - size < 12) { found.push(counts) }
  }

  found
}

// Returns the packages of each product in every box that can be lifted.
fn Tiny.recipes(self) -> List<[Int; 5]> {
  var found = List<[Int; 5]>()
  for grains in @portions(0) {
    for protein in @portions(2) {
      recipe = [grains[0], grains[1], grains[2] + protein[0], protein[1], protein[2]]
      if [0, 1, 2, 3, 4].sum(at => recipe[at] * @products[at].weight) < @limit {
        found.push(recipe)
      }
    }
  }

  found
}

fn Tiny.is_gluten_free(self, recipe: [Int; 5]) -> Bool {
  [0, 1, 2, 3, 4].all(at => recipe[at] == 0 or @products[at].is_gluten_free)
}

// Calls `visit` for each pair of boxes and counts, with how many of the boxes are gluten-free, how
// many there are in all, and how many ounces the warehouse lacks for them.
fn Tiny.each_plan(self, visit: fn(Int, Int, Int)) {
  recipes = @recipes()
  everyone = @general + @gluten_free
  for index, a in recipes {
    for b in recipes[index..] {
      (a_suits, b_suits) = (@is_gluten_free(a), @is_gluten_free(b))
      for m in 0..=everyone {
        for n in 0..=everyone - m {
          var lacking = 0
          for at, product in @products {
            lacking += max(m * a[at] + n * b[at] - product.stock, 0) * product.ounces
          }

          visit((if a_suits { m } else { 0 }) + (if b_suits { n } else { 0 }), m + n, lacking)
        }
      }
    }
  }
}

// Returns the most gluten-free households that can be served, and the most in all along with them.
pub fn Tiny.most_served(self) -> (Int, Int) {
  var best = (0, 0)
  @each_plan((suitable, boxes, lacking) => {
    restricted = min(suitable, @gluten_free)
    if lacking == 0 {
      best = max(best, (restricted, min(boxes, restricted + @general)))
    }
  })

  best
}

pub fn Tiny.ounces(self, product: Int) -> Int { @products[product].ounces }

// Returns the fewest ounces to buy so that everyone is served, if any purchase would do that.
pub fn Tiny.least_purchase(self) -> Int? {
  var least: Int? = none
  @each_plan((suitable, boxes, lacking) => {
    if boxes == @general + @gluten_free and suitable >= @gluten_free {
      least = min(least else lacking, lacking)
    }
  })

  least
}
