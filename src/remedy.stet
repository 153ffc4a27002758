// Purchases, and the plan that they make possible.
import time
import ./plan { Design, Plan, packages_used }
import ./priority { keeps_their_food, no_diet_loses_food }
import ./problem { Item, Lot, Problem }

// Stock that's still to be bought is newer than any other.
const not_yet_received = time.Date { year: 9999, month: 12, day: 31 }

// Returns how many packages of each item these boxes need beyond the stock.
pub fn lacking(given: Problem, designs: [Design]) -> List<Size> {
  claim result.size == given.items.size
  claim every item in 0..result.size {
    result[item] == max(packages_used(designs, item) - given.items[item].stock(), 0)
  }

  List.filled_by(given.items.size, item => {
    max(packages_used(designs, item) - given.items[item].stock(), 0)
  })
}

// Returns how many packages of each item are in the new boxes of the restricted households that
// have nothing today. If a diet has several new boxes or choices, theirs are those that need a
// purchase.
pub fn awaited(given: Problem, today: [Design], after: [Design]) -> List<Int> {
  purchases = lacking(given, after)
  var new_boxes = plan.packed(after).sorted_by(box => {
    box.entries.all(entry => purchases[entry.item] == 0)
      and box.slots.all(slot => slot.choices.all(choice => purchases[choice.item] == 0))
  })

  for edit box in new_boxes {
    for edit slot in box.slots { slot.choices.sort_by(choice => purchases[choice.item] == 0) }
  }

  theirs = priority.food_to_keep(given, new_boxes, today)
  List.filled_by(given.items.size, item => packages_used(theirs, item))
}

// The purchase is one more lot, after the others.
spec fn is_restocked(before: Item, after: Item, bought: Int) -> Bool {
  after.lots.sum(lot => lot.packages) == before.lots.sum(lot => lot.packages) + bought
    and after.lots.size == before.lots.size + 1
    and after.lots[..before.lots.size] == before.lots
    and after.lots[before.lots.size].packages == bought
    and after.weight == before.weight
    and identical(after.worth, before.worth)
    and after.suits == before.suits
}

// Nothing that the rules look at differs, except that the purchases are in stock.
pub spec fn differs_only_by(before: Problem, after: Problem, purchases: [Size]) -> Bool {
  after.categories == before.categories
    and after.diets == before.diets
    and after.line == before.line
    and after.items.size == before.items.size == purchases.size
    and every item in 0..purchases.size {
      is_restocked(before.items[item], after.items[item], purchases[item])
    }
}

fn restock(item: Item, packages: Size) -> Item {
  claim is_restocked(item, result, packages)

  Item { ..item, lots: item.lots + [Lot { received: not_yet_received, packages }] }
}

pub fn after_buying(given: Problem, purchases: [Size]) -> Problem {
  require purchases.size == given.items.size
  claim differs_only_by(given, result, purchases)

  items = List.filled_by(given.items.size, item => restock(given.items[item], purchases[item]))
  Problem { ..given, items }
}

// `purchases` has the packages to buy of each item.
pub type Remedy { pub readonly purchases: List<Size>, pub readonly plan: Plan }

// `today` is the plan that needs no purchases.
pub fn Remedy.checked(given: Problem, today: [Design], take designs: List<Design>) -> Remedy {
  claim differs_only_by(given, result.plan.problem, result.purchases)
  claim no_diet_loses_food(given, today, result.plan.designs)

  // Nothing is bought just to be set aside.
  claim every item in 0..given.items.size {
    result.purchases[item] <= packages_used(plan.packed(result.plan.designs), item)
  }

  // Nothing is bought while the same item sits unused.
  claim every item in 0..given.items.size {
    result.purchases[item] == 0
      or packages_used(result.plan.designs, item)
        == given.items[item].stock() + result.purchases[item]
  }

  if not keeps_their_food(given, today, designs) { panic("the new boxes took reserved food") }
  purchases = lacking(given, designs)
  packed = plan.packed(designs)
  for item, bought in purchases {
    if bought > packages_used(packed, item) { panic("food was bought just to be set aside") }
  }

  Remedy { purchases, plan: Plan.checked(after_buying(given, purchases), designs) }
}
