// Works out the plan after buying: the new boxes, and the food that stays reserved beside them. The
// order is whatever that plan needs beyond the stock.
//
// `today` is always the plan that needs no purchases.
import ./buy
import ./draft { Draft }
import ./effort { Effort }
import ./handout { join_twins, top_up }
import ./plan { Design }
import ./priority { food_to_keep }
import ./problem { Problem }
import ./refine { refine }
import ./remedy
import ./rotate { rotate }
import ./search { Limits }
import ./trim { trim }

// Some new boxes, and today's food for the restricted households that they leave out.
//
// The kept food depends on who gets a new box, and not on what's in it. So it stays right when the
// boxes are trimmed. Refining and topping up may serve more households, so each of those is
// followed by a new Proposal.
type Proposal { given: read Problem, new_boxes: List<Design>, kept: List<Design> }

fn Proposal.new(today: Draft, take new_boxes: List<Design>) -> Proposal {
  kept = food_to_keep(today.problem, today.designs, new_boxes)
  Proposal { given: today.problem, new_boxes, kept }
}

// Returns the warehouse once it has what the new boxes and the kept food need.
fn Proposal.stocked(self) -> Problem {
  remedy.after_buying(@given, remedy.lacking(@given, @new_boxes + @kept))
}

// Returns whether the order shrank.
fn Proposal.trim(edit self, limits: Limits) -> ignorable Bool {
  var boxes = Draft.of(@given, copy @new_boxes)
  has_shrunk = trim(edit boxes, @kept, limits)
  @new_boxes = boxes.designs
  has_shrunk
}

// Returns the new boxes, reworked for variety and age within `stocked`. The kept food is left out
// of that, so that it stays what today's plan set aside.
fn Proposal.refined(self, stocked: Problem, limits: Limits, edit effort: Effort) -> List<Design> {
  var boxes = Draft.of(stocked, copy @new_boxes)
  boxes.withhold(@kept)
  refine(boxes, limits, edit effort).designs
}

// Returns the new boxes and the kept food as one plan, which serves whoever else `stocked` allows,
// and has its swaps finished.
fn Proposal.topped_up(self, stocked: Problem, limits: Limits) -> List<Design> {
  var boxes = Draft.of(stocked, @new_boxes + @kept)
  top_up(edit boxes)
  join_twins(edit boxes)

  // What's bought is the stock to leave, since any that's left needn't be ordered.
  purchases = List.filled_by(stocked.items.size, item => {
    stocked.items[item].stock() - @given.items[item].stock()
  })

  rotate(edit boxes, purchases, limits)
  boxes.largest_first()
}

// Tops up and trims in turn, until reworking no category would shrink the order. Any change to the
// boxes can free the weight or the stock for that, so this has to come last.
fn top_up_and_trim(
  today: Draft,
  proposal: Proposal,
  stocked: Problem,
  limits: Limits,
) -> List<Design> {
  after_buying = proposal.topped_up(stocked, limits)
  var next = Proposal(today, plan.packed(after_buying))
  if not next.trim(limits) { return after_buying }
  top_up_and_trim(today, next, next.stocked(), limits)
}

// Returns a plan that serves more households than today's, if buying food allows that. The search
// may start from the boxes in `to_beat`.
pub fn plan_after_buying(
  today: Draft,
  to_beat: [Design],
  limits: Limits,
  edit effort: Effort,
) -> List<Design>? {
  found = buy.serve_by_buying(today, limits, edit effort, to_beat)
  if found.served() <= today.served() { return none }
  var cheapest = Proposal(today, found.designs)
  cheapest.trim(limits)
  stocked = cheapest.stocked()
  refined = Proposal(today, cheapest.refined(stocked, limits, edit effort))
  top_up_and_trim(today, refined, stocked, limits)
}

// Brings a plan after buying up to date, when today's boxes or reserved food have changed.
pub fn refit(today: Draft, after_buying: [Design], limits: Limits) -> List<Design> {
  proposal = Proposal(today, plan.packed(after_buying))
  top_up_and_trim(today, proposal, proposal.stocked(), limits)
}
