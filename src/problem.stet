// What staff supply, with names resolved to positions and amounts to whole numbers.
import time
import ./quantity { Quantity }

// These ranges are far beyond any warehouse, and keep the search's products inside an Int.
pub type Count = Int where 0 <= it <= 100_000_000
pub type Micrograms = Int where 0 <= it <= 1_000_000_000_000_000

// Each category's minimum is divided into equal parts, and a package is worth a whole number of
// them. So three packages that are each a third of the minimum add up to it exactly.
pub const max_parts = 1_000_000_000_000
pub type Parts = Int where 0 <= it <= max_parts

pub data Category { name: Text, minimum: Quantity, parts: Parts }

pub data Diet { name: Text, households: Count, is_restricted: Bool }

pub data Lot { received: time.Date, packages: Size }

// What one package counts for in one category. Both are zero if the food isn't approved for it.
pub data Worth {
  parts: Parts = 0,  // Rounded down, and never more than the whole minimum. The rules use this.
  share: F64 = 0.0,  // The fraction of the minimum, which may be over 1. Only preferences use this.
}

pub data Item {
  name: Text,
  food: Size,  // The sizes and brands of one food have the same number.
  size: Quantity,
  weight: Micrograms,
  lots: List<Lot>,     // The oldest is first.
  worth: List<Worth>,  // By category.
  suits: List<Bool>,   // By diet.
} where every at in 1..lots.size { lots[at - 1].received <= lots[at].received }

pub fn Item.stock(self) -> Int { @lots.sum(lot => lot.packages) }

// How much food a package is, as the largest fraction of a minimum that it meets.
pub fn Item.share(self) -> F64 {
  var largest = 0.0
  for worth in @worth { largest = max(largest, worth.share) }
  largest
}

pub data PackingLine {
  max_designs: Int,
  max_swaps: Int = 0,  // In each design.
  lifting_limit: Micrograms,
  empty_box: Micrograms,
}

pub data Problem {
  categories: List<Category>,
  diets: List<Diet>,
  items: List<Item>,
  line: PackingLine,
}

pub fn Problem.without_swaps(self) -> Problem {
  Problem { ..self, line: PackingLine { ..@line, max_swaps: 0 } }
}

pub fn Problem.households(self) -> Int { @diets.sum(diet => diet.households) }

pub fn Problem.restricted_households(self) -> Int {
  @diets.sum(diet => if diet.is_restricted { diet.households } else { 0 })
}

// Returns how many packages to take from each lot.
fn Item.pull(self, packages: Size) -> List<Int> {
  require packages <= @stock()
  claim result.size == @lots.size and result.sum() == packages
  claim every at in 0..result.size { 0 <= result[at] <= @lots[at].packages }

  // No lot is opened while an earlier one has anything left.
  claim every later in 0..result.size {
    every earlier in 0..later {
      result[later] == 0 or result[earlier] == @lots[earlier].packages
    }
  }

  var pulled = List<Int>(), missing: Int = packages
  for at, lot in @lots {
    invariant missing == 0 or every earlier in 0..at { pulled[earlier] == @lots[earlier].packages }

    taken = min(missing, lot.packages)
    pulled.push(taken)
    missing -= taken
  }

  pulled
}

pub data LotSplit { pull: Int, reserve: Int, left: Int }

// Reserved food stays on the shelf, so the packed boxes get the oldest lots.
pub fn Item.split_lots(self, packed: Size, reserved: Size) -> List<LotSplit> {
  require packed + reserved <= @stock()
  claim result.size == @lots.size
  claim result.sum(lot => lot.pull) == packed and result.sum(lot => lot.reserve) == reserved
  claim every at, lot in result {
    lot.pull >= 0
      and lot.reserve >= 0
      and lot.left >= 0
      and lot.pull + lot.reserve + lot.left == @lots[at].packages
  }

  claim every later in 0..result.size {
    every earlier in 0..later {
      (result[later].pull == 0 or result[earlier].pull == @lots[earlier].packages)
        and (result[later].reserve == 0 or result[earlier].left == 0)
    }
  }

  pulled = @pull(packed)
  var splits = List<LotSplit>(), missing: Int = reserved
  for at, lot in @lots {
    invariant missing == 0 or every earlier in 0..at { splits[earlier].left == 0 }
    invariant splits.sum(split => split.pull) == pulled[..at].sum()
    invariant 0 <= missing <= @lots[at..].sum(other => other.packages) - pulled[at..].sum()
      or missing == 0

    reserve = min(missing, lot.packages - pulled[at])
    splits.push(LotSplit { pull: pulled[at], reserve, left: lot.packages - pulled[at] - reserve })
    missing -= reserve
  }

  splits
}
