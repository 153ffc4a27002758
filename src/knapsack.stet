// Finds the best way to meet one category's minimum, exactly. It's slower than portion.stet, which
// the searches use for each of their many changes, and which may miss a close fit.
//
// It takes the groups of options in turn, and keeps each part-filled portion that no other beats.

// With more part-filled portions than this, it gives up. README.md says what that rules out.
const max_partials = 200_000

// What some packages come to.
pub data Load { parts: Int = 0, weight: Int = 0, cost: F64 = 0.0 }

pub data Goal {
  parts: Int,
  max_weight: Int,
  max_cost: F64 = F64.infinity(),  // A portion has to cost less.
  max_steps: Int = Int.max_value(),
}

// The options in a portion, from the last to the first.
data Trail { group: Size, option: Size, earlier: Frozen<Trail>? }

data Partial { load: Load = Load {}, trail: Frozen<Trail>? = none }

type Packer {
  goal: Goal,
  leanest: Load,  // No option weighs less for its parts.
  best: Partial? = none,
  steps: Int = 0,
}

// Whether a portion that begins with this load could meet the goal, and beat the best so far.
fn Packer.is_promising(self, load: Load) -> Bool {
  var max_weight = @goal.max_weight
  if load.cost >= @goal.max_cost { return false }
  if @best is some(best) {
    if load.cost > best.load.cost { return false }
    if load.cost == best.load.cost { max_weight = best.load.weight - 1 }
  }

  missing = max(@goal.parts - load.parts, 0)
  i128(missing) * @leanest.weight <= i128(max_weight - load.weight) * @leanest.parts
}

// Drops each portion that has no more parts than another, and is neither cheaper nor lighter.
fn drop_beaten(edit partials: List<Partial>) {
  partials.sort_by(partial => (-partial.load.parts, partial.load.cost, partial.load.weight))

  // Of the loads that have been kept, these are the lightest for their cost, from the cheapest up.
  var front = List<Load>()
  partials.retain(partial => {
    load = partial.load
    at = front.partition_point(other => other.cost <= load.cost)
    if at > 0 and front[at - 1].weight <= load.weight { return false }
    first = front.partition_point(other => other.cost < load.cost)
    front.replace_range(first, front.partition_point(other => other.weight >= load.weight), [load])
    true
  })
}

// Returns these portions with and without each of a group's options, or none if it gives up.
fn Packer.extend(edit self, partials: [Partial], group: Size, options: [Load]) -> List<Partial>? {
  var extended = partials.filter(partial => @is_promising(partial.load))
  for option, added in options {
    @steps += partials.size
    for partial in partials {
      Load { parts, weight, cost } = partial.load
      load = Load {
        parts: parts + added.parts,
        weight: weight + added.weight,
        cost: cost + added.cost,
      }

      if not @is_promising(load) { continue }
      more = Partial { load, trail: Frozen.of(Trail { group, option, earlier: partial.trail }) }
      if load.parts >= @goal.parts { @best = more } else { extended.push(more) }
    }

    if extended.size > 2 * max_partials or option == options.size - 1 {
      drop_beaten(edit extended)
      if extended.size > max_partials { return none }
    }

    if @steps > @goal.max_steps { return none }
  }

  extended
}

pub data Answer {
  chosen: List<(Size, Size)>?,  // Each is a group, and one of its options.

  // The part-filled portions that it kept, from the most parts down. If this is none, it gave up,
  // and may have missed a better portion.
  partials: List<Load>?,
  steps: Int,
}

fn options_in(trail: Frozen<Trail>?) -> List<(Size, Size)> {
  last = trail else return []
  options_in(last.earlier) + [(last.group, last.option)]
}

// Takes at most one option from each group. It returns the cheapest portion that meets the goal,
// and the lightest of those. Every option has some parts, and none has a negative weight or cost.
pub fn best_portion(groups: [List<Load>], goal: Goal) -> Answer {
  var leanest = Load { parts: 0, weight: 1 }
  for options in groups {
    for load in options {
      if i128(load.weight) * leanest.parts < i128(leanest.weight) * load.parts { leanest = load }
    }
  }

  var packer = Packer { goal, leanest }, partials: List<Partial>? = [Partial {}]
  for group, options in groups {
    partials = packer.extend((partials else break), group, options)
  }

  Answer {
    chosen: packer.best.map(best => options_in(best.trail)),
    partials: partials.map(kept => kept.map(partial => partial.load)),
    steps: packer.steps,
  }
}
