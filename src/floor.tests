import ./samples { lot, warehouse }

test "a floor is refused if a lighter portion exists, or if it leaves out a partial one" {
  // The lightest 12 oz of grains are the two packages of rice, at 14 oz.
  given = warehouse([lot("rice", 7, 0), lot("tuna", 12, 0)], "general,1", 1, 26)
  amounts = [0, 1].map(at => {
    Amount { parts: given.items[at].worth[at].parts, weight: given.items[at].weight }
  })

  partials: List<Amount> = [amounts[0], Amount { parts: 0, weight: 0 }]
  grains = Floor { weight: 2 * amounts[0].weight, leanest: amounts[0], partials }
  protein = Floor { weight: amounts[1].weight, leanest: amounts[1] }
  expect rules_out_every_box(given, 0, [grains, protein])
  expect not rules_out_every_box(given, 0, [grains])
  expect not rules_out_every_box(given, 0, [Floor { ..grains, weight: grains.weight + 1 }, protein])
  expect not rules_out_every_box(given, 0, [Floor { ..grains, partials: partials[1..] }, protein])
}
