// Decides who gets a draft's boxes and spare food, with restricted households first. It never
// reworks a box's recipe.
import ./draft { Draft }
import ./plan { Entry, packages_in }
import ./positions { positions }

// Gives boxes on the line to a diet's households: those whose food is in the design `reserved`, or
// else those with nothing. Returns whether any got one.
fn hand_out(edit boxes: Draft, diet: Size, reserved: Size?) -> ignorable Bool {
  wanted = if reserved is some(from) {
    boxes.designs[from].households[diet]
  } else {
    boxes.unserved(diet)
  }

  var waiting: Int = wanted
  for at in 0..boxes.designs.size {
    if waiting == 0 { break }
    if not (boxes.designs[at].is_packed and boxes.suits(at, diet)) { continue }
    waiting -= boxes.pack_more(at, diet, waiting, reserved)
    if not boxes.problem.diets[diet].is_restricted { continue }
    taken = boxes.take_from_general(at, diet, waiting)
    if reserved is some(from) { boxes.adjust(from, diet, -taken) }
    waiting -= taken
  }

  waiting < wanted
}

// Gives boxes to one group of restricted households, or returns false if none can have any. Those
// with nothing go first, since the others keep their food if the boxes run out.
fn hand_out_to_restricted(edit boxes: Draft) -> Bool {
  for index, diet in boxes.problem.diets {
    if diet.is_restricted and hand_out(edit boxes, index, none) { return true }
  }

  for at in 0..boxes.designs.size {
    if boxes.designs[at].is_packed { continue }
    for diet in 0..boxes.problem.diets.size {
      if hand_out(edit boxes, diet, at) { return true }
    }
  }

  false
}

// Serves whoever can be served without changing the contents of any box, with restricted households
// ahead of general ones. The stock mustn't be overdrawn. Designs may change their positions.
pub fn top_up(edit boxes: Draft) {
  for at in 0..boxes.designs.size {
    if not boxes.is_line_full() { boxes.put_on_line(at) }
  }

  // The food that one group no longer needs may make boxes for another.
  while hand_out_to_restricted(edit boxes) {}
  boxes.drop_unused()
  for index, diet in boxes.problem.diets {
    if not diet.is_restricted { hand_out(edit boxes, index, none) }
  }
}

fn find_reserved_twins(boxes: Draft) -> (Size, Size)? {
  for later, box in boxes.designs {
    if box.is_packed { continue }
    twin = boxes.designs[..later].find_where(
      other => not other.is_packed and not other.differs_from(box, boxes.problem)
    )
    if twin is some(earlier) { return (earlier, later) }
  }

  none
}

// Joins the boxes that hold the same food, and gives any places that that frees to reserved boxes.
pub fn join_twins(edit boxes: Draft) {
  while (plan.find_twins(boxes.problem, boxes.designs) else find_reserved_twins(boxes))
      is some((kept, dropped)) {
    boxes.merge(kept, dropped)
    top_up(edit boxes)
  }
}

fn general_households(boxes: Draft, at: Size) -> Int {
  boxes.designs[at].count() - boxes.designs[at].restricted_households(boxes.problem)
}

// Takes apart a design's general boxes for as long as that gives back an item that's overdrawn.
fn recover(edit boxes: Draft, at: Size, item: Size) {
  while boxes.left[item] < 0
      and boxes.designs[at].lists(item)
      and general_households(boxes, at) > 0 {
    choices =
      boxes.designs[at].slots.flat_map(slot => slot.choices.filter(choice => choice.item == item))
    per_box = packages_in(boxes.designs[at].entries, item) + choices.sum(choice => choice.packages)
    wanted = (-boxes.left[item]).ceil_div(per_box)
    boxes.drop_general(at, min(wanted, choices.map(choice => choice.boxes).min() else wanted))
  }
}

// Reserves this food for more of a diet's households, and takes general boxes apart for it. Returns
// false if that leaves the stock overdrawn.
fn try_to_reserve(edit boxes: Draft, diet: Size, entries: [Entry], households: Size) -> Bool {
  reserved = boxes.open()
  for entry in entries { boxes.add_entry(reserved, entry) }
  boxes.reserve(reserved)
  boxes.adjust(reserved, diet, households)
  for item in 0..boxes.left.size {
    for at in 0..reserved { recover(edit boxes, at, item) }
  }

  boxes.left.all(left => left >= 0)
}

// Gives this food to some of these households, and returns false if none can have it. They get a
// box if the line has room for it, and otherwise the food is reserved.
fn give_food(edit boxes: Draft, diet: Size, entries: [Entry], households: Size) -> Bool {
  var wanted = households
  while wanted > 0 {
    var trial = boxes
    if try_to_reserve(edit trial, diet, entries, wanted) {
      boxes = trial
      boxes.drop_unused()
      top_up(edit boxes)
      return true
    }

    wanted /= 2
  }

  false
}

// Takes one general household out of a shared design that has some of this food as a choice. This
// doesn't top up the general households, since that would put it back.
fn stop_sharing(edit boxes: Draft, entries: [Entry]) {
  shared = positions(boxes.designs.size).filter(at => {
    design = boxes.designs[at]
    0 < general_households(boxes, at) < design.count() and design.slots.any(slot => {
      slot.choices.any(choice => packages_in(entries, choice.item) > 0)
    })
  })

  at = shared.min_by(at => general_households(boxes, at))
    else panic("any other box frees what it holds")
  boxes.drop_general(at, 1)
  while hand_out_to_restricted(edit boxes) {}
  boxes.drop_unused()
}

// Gives this food to more households of a diet, and takes general boxes apart for whatever isn't
// left over.
//
// Rule 6 counts two choices of one slot as both being in a general household's box, though taking
// that apart frees only one. So fewer may get the food. If none can, a general household stops
// sharing the design, since it's then the only way to keep the rule.
pub fn reclaim(edit boxes: Draft, diet: Size, entries: [Entry], households: Size) {
  if not give_food(edit boxes, diet, entries, households) { stop_sharing(edit boxes, entries) }
  join_twins(edit boxes)
}
