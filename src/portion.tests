type Small = Int where 1 <= it <= 9

data Product { parts: Small, weight: Small, price: Small, in_stock: Small }

fn choose(products: [Product], request: Request, take current: Portion? = none) -> Portion? {
  offers = List.filled_by(products.size, item => {
    product = products[item]
    Offer { item, parts: product.parts, weight: product.weight, in_stock: product.in_stock - 1 }
  })

  cheapest(
    request,
    offers,
    current,
    (_, pick) => F64(pick.packages * products[pick.item].price),
  ).portion
}

fn request_for(parts: Int) -> Request {
  Request { parts, max_weight: 1000, free_weight: 1000, weight_price: 0.0, max_steps: 1_000_000 }
}

test "it finds the cheapest of all portions" (
  products: [Product; 3],
  parts: Small,
  free_weight: Small,
  spreads: Bool,
) {
  total = choose(products, Request {
    ..request_for(parts),
    max_weight: 15,
    free_weight,
    weight_price: 2.0,
    lowest_price: 1.0 / 9.0,
    spreads,
  })

  [x, y, z] = products
  var costs = List<Int>()
  for a in 0..=9 {
    for b in 0..=9 {
      for c in 0..=9 {
        weight = a * x.weight + b * y.weight + c * z.weight
        if a * x.parts + b * y.parts + c * z.parts < parts or weight > 15 { continue }
        costs.push(a * x.price + b * y.price + c * z.price + 2 * max(weight - free_weight, 0))
      }
    }
  }

  expect total?.cost == costs.min().map(cost => F64(cost))
  if total is some(found) {
    expect found.picks.sum(pick => pick.packages * products[pick.item].parts) >= parts
    expect found.picks.sum(pick => pick.packages * products[pick.item].weight) <= 15
  }
}

test "the current portion is kept on a tie" {
  product = Product { parts: 2, weight: 1, price: 1, in_stock: 9 }
  current = Portion { picks: [Pick { item: 1, packages: 2 }], cost: 2.0 }
  expect choose([product, product], request_for(4), current)?.picks == current.picks
}

test "with no steps to spare, it still tries each offer by itself" {
  dear = Product { parts: 2, weight: 1, price: 9, in_stock: 9 }
  cheap = Product { ..dear, price: 1 }
  expect choose([dear, cheap], Request { ..request_for(3), max_steps: 0 })?.picks
    == [Pick { item: 1, packages: 2 }]
}

test "with no steps to spare, it still finds a portion that's in stock" (
  drawn: [Product; 40],
  tenths: Small,
) {
  offers = List.filled_by(drawn.size, item => {
    Offer { item, parts: drawn[item].parts, weight: 1, in_stock: drawn[item].in_stock }
  })

  parts = offers.sum(offer => offer.parts * offer.in_stock) * (tenths + 1) / 10
  answer = cheapest(Request { ..request_for(parts), max_steps: 0 }, offers, none, (_, pick) => {
    F64(max(pick.packages - offers[pick.item].in_stock, 0))
  })

  expect answer.portion?.cost == 0.0
}

expect choose([], request_for(1)) is none
