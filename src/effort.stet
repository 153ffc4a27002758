import random
import ./positions { positions }

// The search's random choices, and its work so far. It counts steps and not seconds, so that the
// same files give the same plan on any machine.
pub data Effort { rng: random.Rng = random.new(1), steps: Int = 0 }

pub fn Effort.shuffled(edit self, size: Size) -> List<Size> {
  var order = positions(size)
  @rng.shuffle(edit order)
  order
}
