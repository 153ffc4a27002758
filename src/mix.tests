import random
import ./plan { Choice }

fn slot(category: Size, choices: [(Size, Size)]) -> Slot {
  Slot { category, choices: choices.map(((item, packages)) => Choice { item, packages, boxes: 1 }) }
}

fn all_mixes(slots: [Slot]) -> List<List<Entry>> {
  first = slots.first() else return [[]]
  all_mixes(slots[1..]).flat_map(rest => first.choices.map(choice => [first.entry(choice)] + rest))
}

test "it finds a mix whenever the shelf has one" {
  var rng = random.new(each(0..2000))
  shelf = List.filled_by(5, _ => rng.below(4))
  slots = List.filled_by(rng.below(5), category => {
    slot(category, List<(Size, Size)>.filled_by(2, _ => (rng.below(5), rng.between(1, 2))))
  })

  entries: List<Entry> = [Entry { item: 0, category: 9, packages: 1 }]
  possible = all_mixes(slots).filter(mix => {
    [0, 1, 2, 3, 4].all(item => packages_in(entries + mix, item) <= shelf[item])
  })

  match find_mix(Design { households: [], entries, slots }, shelf) {
    some(mix) => expect possible.has(mix)
    none => expect possible.is_empty()
  }
}

test "slots that don't compete aren't tried in every combination" {
  slots = List.filled_by(60, at => slot(0, [(2 * at, 1), (2 * at + 1, 1)]))
  shelf = List.filled(118, 1) + [0, 0]
  expect find_mix(Design { households: [], entries: [], slots }, shelf) is none
}
