// Finds a way to make one more box of a design, from any of its choices.
//
// An item may be in several categories, so one slot's choice can use up what another needs. `shelf`
// always has the packages that may be used, by item.
import ./plan { Design, Entry, Slot, is_mix, packages_among, packages_in }

spec fn is_enough(shelf: [Int], entries: [Entry], mix: [Entry]) -> Bool {
  every item in 0..shelf.size {
    packages_among(entries, item) + packages_among(mix, item) <= max(shelf[item], 0)
  }
}

spec fn wanted_by(slots: [Slot], item: Int) -> Int {
  slots.sum(slot => slot.choices.sum(choice => if choice.item == item {
    choice.packages
  } else {
    0
  }))
}

fn most_wanted(slots: [Slot], item: Size) -> Int {
  claim result == wanted_by(slots, item)

  slots.sum(slot => slot.choices.sum(choice => if choice.item == item {
    choice.packages
  } else {
    0
  }))
}

proof fn takes_only_what_is_listed(slots: [Slot], mix: [Entry], item: Int) {
  require is_mix(slots, mix)
  claim packages_among(mix, item) <= wanted_by(slots, item)

  if slots.size > 0 { takes_only_what_is_listed(slots[1..], mix[1..], item) }
}

// The rest of a mix that fits can follow its own first choice, or any that takes nothing it needs.
proof fn rest_fits(
  shelf: [Int],
  taken: [Entry],
  slots: [Slot],
  mix: [Entry],
  first: Entry,
  more: [Entry],
) {
  require slots.size > 0, is_mix(slots, mix), is_enough(shelf, taken, mix), more == taken + [first]
  require first == mix[0]
    or packages_among(more, first.item) + wanted_by(slots[1..], first.item)
      <= (shelf.get(first.item) else 0)
  claim is_mix(slots[1..], mix[1..]) and is_enough(shelf, more, mix[1..])

  takes_only_what_is_listed(slots[1..], mix[1..], first.item)
}

fn finish(taken: [Entry], slots: [Slot], shelf: [Int]) -> List<Entry>? {
  claim if result is some(mix) { is_mix(slots, mix) and is_enough(shelf, taken, mix) }
  claim if result is none {
    every mix: List<Entry> { not (is_mix(slots, mix) and is_enough(shelf, taken, mix)) }
  }

  if taken.any(entry => packages_in(taken, entry.item) > max(shelf[entry.item], 0)) { return none }
  slot = slots.first() else return []
  for at, choice in slot.choices {
    invariant every mix: List<Entry> {
      if is_mix(slots, mix) and is_enough(shelf, taken, mix) {
        every earlier in 0..at {
          slot.choices[earlier].item != mix[0].item
            or slot.choices[earlier].packages != mix[0].packages
        }
      }
    }

    first = slot.entry(choice)
    more = taken + [first]
    if finish(more, slots[1..], shelf) is some(rest) { return [first] + rest }

    // If this choice left the later slots all that they could want, no other would do better.
    is_harmless =
      packages_in(more, first.item) + most_wanted(slots[1..], first.item) <= shelf[first.item]
    prove every mix: List<Entry> {
      if is_mix(slots, mix) and is_enough(shelf, taken, mix) and (is_harmless or mix[0] == first) {
        false
      }
    } by {
      rest_fits(shelf, taken, slots, mix, first, more)
    }

    if is_harmless { return none }
  }

  none
}

// Returns a choice for each slot, such that the shelf has all that the box needs.
pub fn find_mix(design: Design, shelf: [Int]) -> List<Entry>? {
  claim if result is some(mix) {
    is_mix(design.slots, mix) and is_enough(shelf, design.entries, mix)
  }

  claim if result is none {
    every mix: List<Entry> {
      not (is_mix(design.slots, mix) and is_enough(shelf, design.entries, mix))
    }
  }

  finish(design.entries, design.slots, shelf)
}
