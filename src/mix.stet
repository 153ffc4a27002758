// Finds a way to make one more box of a design, from any of its choices.
//
// An item may be in several categories, so one slot's choice can use up what another needs. `shelf`
// always has the packages that may be used, by item.
import ./plan { Design, Entry, Slot, is_mix, packages_among, packages_in }

spec fn is_enough(shelf: [Int], entries: [Entry], mix: [Entry]) -> Bool {
  every item in 0..shelf.size {
    packages_among(entries, item) + packages_among(mix, item) <= max(shelf[item], 0)
  }
}

fn most_wanted(slots: [Slot], item: Size) -> Int {
  slots.sum(slot => slot.choices.sum(choice => if choice.item == item {
    choice.packages
  } else {
    0
  }))
}

fn finish(taken: [Entry], slots: [Slot], shelf: [Int]) -> List<Entry>? {
  claim if result is some(mix) { is_mix(slots, mix) and is_enough(shelf, taken, mix) }
  claim if result is none {
    every mix: List<Entry> { not (is_mix(slots, mix) and is_enough(shelf, taken, mix)) }
  }

  if taken.any(entry => packages_in(taken, entry.item) > max(shelf[entry.item], 0)) { return none }
  slot = slots.first() else return []
  for choice in slot.choices {
    more = taken + [slot.entry(choice)]
    if finish(more, slots[1..], shelf) is some(rest) { return [slot.entry(choice)] + rest }

    // If this choice left the later slots all that they could want, no other would do better.
    if packages_in(more, choice.item) + most_wanted(slots[1..], choice.item) <= shelf[choice.item] {
      return none
    }
  }

  none
}

// Returns a choice for each slot, such that the shelf has all that the box needs.
pub fn find_mix(design: Design, shelf: [Int]) -> List<Entry>? {
  claim if result is some(mix) {
    is_mix(design.slots, mix) and is_enough(shelf, design.entries, mix)
  }

  claim if result is none {
    every mix: List<Entry> {
      not (is_mix(design.slots, mix) and is_enough(shelf, design.entries, mix))
    }
  }

  finish(design.entries, design.slots, shelf)
}
