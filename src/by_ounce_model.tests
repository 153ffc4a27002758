// A warehouse whose boxes hold dozens of packages in many sizes, and the exact answers for it.
// They're worked out ounce by ounce, with none of the program's code. That's quick, but looks at
// one box at a time. every_plan_model.tests is for designs that compete for stock.
import random
import ./problem { Problem }
import ./samples { lot, warehouse }

const foods: [Str] = ["rice", "tuna", "beans"]
const beans = 2  // These count toward either category, and a month has at most one size of them.
const restrictions: [Str] = ["a", "b", "c", "d", "e", "f", "g", "h"]

// `marks` has a bit for each restriction that the product suits.
pub data Product { food: Size, ounces: Int, weight: Int, stock: Int, marks: Int = 0 }

pub data Month {
  products: List<Product>,
  minimum: Size,          // In each of the two categories.
  households: List<Int>,  // The general ones, and then those with each restriction.
  max_designs: Size = 1,
  limit: Size = 1000,
}

// The stock is about enough for the households, but some products have none.
fn Month.draw(edit rng: random.Rng) -> Month {
  (minimum, households) = (rng.between(60, 200), rng.between(2, 40))
  kinds = List<Size>.filled(rng.between(4, 9), 0)
    + List<Size>.filled(rng.between(1, 5), 1)
    + List<Size>.filled(rng.below(2), beans)
  products = kinds.map(food => {
    ounces = rng.between(1, if rng.chance(0.4) { 8 } else { 45 })
    stock = if rng.chance(0.2) { 0 } else { rng.below(households * minimum / ounces + 2) }
    Product { food, ounces, weight: ounces + rng.between(1, 3), stock }
  })

  Month { products, minimum, households: [households] }
}

// The limit is at most three ounces above the lightest box, and may just rule that out.
pub fn Month.tight(seed: Int) -> Month {
  var rng = random.new(seed), month = Month.draw(edit rng)
  lightest = month.lightest_box(month.for_sale(0)) else panic("each category has products")
  Month { ..month, limit: lightest + rng.below(4) }
}

// The limit only just allows the lightest box that some of the households could have from stock.
pub fn Month.tight_today(seed: Int) -> Month {
  var rng = random.new(seed), month = Month.draw(edit rng)
  count = rng.between(1, month.households[0])
  lightest = month.lightest_box(month.products.map(product => product.stock / count))
  Month { ..month, limit: (lightest else 1000) + 1 }
}

// There's too little of most products. The limit may be far off, or rule out most of the boxes.
pub fn Month.short(seed: Int) -> Month {
  var rng = random.new(seed), month = Month.draw(edit rng)
  for edit product in month.products { product.stock /= rng.between(2, 4) }
  lightest = month.lightest_box(month.for_sale(0)) else panic("each category has products")
  Month { ..month, limit: lightest + rng.between(1, if rng.chance(0.5) { 40 } else { 300 }) }
}

// Up to eight restricted diets compete for a few designs. About half of the products have to be
// bought, and their weight may decide which diets can share a box.
pub fn Month.crowded(seed: Int) -> Month {
  var rng = random.new(seed), products = List<Product>()
  diets = rng.between(3, 8)
  for at in 0..rng.between(4, 9) {
    var marks = 0
    for diet in 0..diets {
      if rng.chance(0.65) { marks |= 1 << diet }
    }

    ounces = rng.between(4, 16)
    stock = if rng.chance(0.5) { 0 } else { rng.below(300) }
    products.push(Product { food: at % 2, ounces, weight: ounces + rng.below(3), stock, marks })
  }

  households = List.filled_by(diets + 1, _ => rng.below(if rng.chance(0.2) { 200 } else { 30 }))
  limit = if rng.chance(0.5) { 1000 } else { rng.between(27, 36) }
  Month { products, minimum: 12, households, max_designs: rng.between(1, 3), limit }
}

pub fn Month.problem(self) -> Problem {
  rows = List.filled_by(@products.size, at => {
    Product { food, ounces, weight, stock, marks } = @products[at]
    var labels = List<Str>()
    for bit, label in restrictions {
      if (marks >> bit) % 2 == 1 { labels.push(label) }
    }

    "{at}" + lot(foods[food], ounces, stock, labels.join(";"), weight)
  })

  counts = List.filled_by(@households.size, diet => {
    "{if diet == 0 { "general" } else { restrictions[diet - 1] }},{@households[diet]}"
  })

  warehouse(rows.map(row => row[..]), counts.join(" "), @max_designs, @limit, minimum_oz: @minimum)
}

// Returns how many of each product a box with these marks could hold, if they're bought.
fn Month.for_sale(self, marks: Int) -> List<Int> {
  @products.map(product => if (product.marks & marks) == marks { 2 * @minimum } else { 0 })
}

// Returns the least weight that meets a minimum, for each number of beans up to what's allowed.
fn Month.lightest_portions(self, category: Size, allowed: [Int]) -> List<Int?> {
  var weights = List<Int?>.filled(@minimum + 1, none)  // Of at least this many ounces.
  weights[0] = 0
  var by_beans: List<Int?> = [none]
  for food in [category, beans] {
    for at, product in @products {
      if product.food != food { continue }
      for _ in 0..min(allowed[at], 2 * @minimum.ceil_div(product.ounces)) {
        for ounces in reverse 1..=@minimum {
          weight = (weights[max(ounces - product.ounces, 0)] else continue) + product.weight
          weights[ounces] = min(weights[ounces] else weight, weight)
        }

        if food == beans { by_beans.push(weights[@minimum]) }
      }
    }

    if food == category { by_beans[0] = weights[@minimum] }
  }

  by_beans
}

// `allowed` has the most packages of each product that the box may hold.
fn Month.lightest_box(self, allowed: [Int]) -> Int? {
  (grains, protein) = (@lightest_portions(0, allowed), @lightest_portions(1, allowed))
  weights = List.filled_by(grains.size, at => (grains[at], protein[grains.size - 1 - at]))
  weights.filter_map(((one, other)) => (try one) + (try other)).min()
}

// Whether some box has these marks and can be lifted, whatever must be bought for it.
pub fn Month.has_box(self, marks: Int) -> Bool {
  @lightest_box(@for_sale(marks)) is some(weight) and weight < @limit
}

// Returns the most households of one diet that a single design could serve from the stock.
pub fn Month.most_today(self, diet: Size) -> Int {
  suitable = @for_sale(if diet == 0 { 0 } else { 1 << (diet - 1) })
  for count in 1..=@households[diet] {
    allowed = List.filled_by(suitable.size, at => min(suitable[at], @products[at].stock / count))
    if not (@lightest_box(allowed) is some(weight) and weight < @limit) { return count - 1 }
  }

  @households[diet]
}

// Returns the most households that any purchase could serve.
pub fn Month.most_after_buying(self) -> Int {
  if not @has_box(0) { return 0 }
  boxes = List.filled_by(1 << (@households.size - 1), marks => marks).filter(one => @has_box(one))
  var reached = Set.of([0])  // The restrictions that some box on the line suits.
  for _ in 0..@max_designs {
    for marks in reached.keys() { reached.extend(boxes.map(box => box | marks)) }
  }

  served = reached.keys().map(marks => {
    List.filled_by(@households.size - 1, at => (marks >> at) % 2 * @households[at + 1]).sum()
  })

  @households[0] + (served.max() else 0)
}

// The price of an order's line, in hundredths of an ounce. Being there at all costs 1% of a
// minimum.
fn Month.price(self, at: Size, packages: Int) -> Int {
  lacking = packages - @products[at].stock
  if lacking > 0 { 100 * lacking * @products[at].ounces + @minimum } else { 0 }
}

// `used` has the packages of each product in all of the boxes.
pub fn Month.order_price(self, used: [Int]) -> Int {
  List.filled_by(used.size, at => @price(at, used[at])).sum()
}

// The least price of the order, by the ounces and the weight of a box so far.
type Prices = Map<(Int, Int), Int>

fn keep_least(edit prices: Prices, ounces: Int, weight: Int, price: Int) {
  edit least = prices.get_or_insert((ounces, weight), price)
  least = min(least, price)
}

// One category of `count` boxes is empty. The rest of their food has these packages in all, and
// this weight in each box.
pub data Gap { category: Size, count: Int, used: List<Int>, weight: Int }

fn Month.products_for(self, gap: Gap) -> List<Size> {
  List<Size>
    .filled_by(@products.size, at => at)
    .filter(at => @products[at].food == gap.category or @products[at].food == beans)
}

fn Month.added_price(self, gap: Gap, at: Size, packages: Int) -> Int {
  @price(at, gap.used[at] + packages) - @price(at, gap.used[at])
}

// Finishes each of these boxes in every way, with the same number of each product in every box.
fn Month.finish(self, gap: Gap, take started: Prices, products: [Size]) -> Int? {
  var prices = started
  for at in products {
    for (ounces, weight), price in copy prices {
      for packages in 1..=(@minimum - ounces).ceil_div(@products[at].ounces) {
        heavier = weight + packages * @products[at].weight
        if heavier >= @limit { break }
        more = min(ounces + packages * @products[at].ounces, @minimum)
        keep_least(edit prices, more, heavier, price + @added_price(gap, at, gap.count * packages))
      }
    }
  }

  prices
    .filter_map((key, price) => if key.0 == @minimum and key.1 < @limit { price } else { none })
    .min()
}

// Returns the least price of the order, with no swaps in the gap.
pub fn Month.least_price(self, gap: Gap) -> Int? {
  @finish(gap, Map.of_pairs([((0, gap.weight), @order_price(gap.used))]), @products_for(gap))
}

// Returns the least price of the order, with one swap in the gap.
pub fn Month.least_price_with_swap(self, gap: Gap) -> Int? {
  products = @products_for(gap)
  var found = List<Int>()
  for position, one in products {
    for other in products[..position] {
      (first, second) = (@products[one], @products[other])
      var prices = Map<(Int, Int), Int>()
      for ones in 1..=@minimum.ceil_div(first.ounces) {
        for others in 1..=@minimum.ceil_div(second.ounces) {
          ounces = min(min(ones * first.ounces, others * second.ounces), @minimum)
          weight = gap.weight + max(ones * first.weight, others * second.weight)
          for boxes in 1..gap.count {
            price = @added_price(gap, one, boxes * ones)
              + @added_price(gap, other, (gap.count - boxes) * others)
            keep_least(edit prices, ounces, weight, price)
          }
        }
      }

      rest = products.filter(at => at != one and at != other)
      if @finish(gap, prices, rest) is some(price) { found.push(@order_price(gap.used) + price) }
    }
  }

  found.min()
}
