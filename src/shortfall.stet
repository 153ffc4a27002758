// Brings today's plan and the order into agreement, since each can change the other. `boxes` is
// always today's plan.
import ./draft { Draft }
import ./effort { Effort }
import ./order
import ./plan { Design }
import ./problem { Problem }
import ./reach { reach }
import ./remedy
import ./search { Limits }
import ./today { adopt, leave_stock_for }

fn needs_purchases(given: Problem, designs: [Design]) -> Bool {
  remedy.lacking(given, designs).sum() > 0
}

// Returns a plan that serves more than today's, and has today's leave the stock that it needs. Its
// new boxes have swaps only if `may_swap`.
fn find_order(
  edit boxes: Draft,
  may_swap: Bool,
  promised: [Design],
  to_beat: [Design],
  limits: Limits,
  edit effort: Effort,
) -> List<Design>? {
  given = boxes.problem
  for_buying = if may_swap { given } else { given.without_swaps() }
  loop {
    start = Draft.of(for_buying, copy boxes.designs)
    after_buying = try order.plan_after_buying(start, to_beat, limits, edit effort)
    has_changed = needs_purchases(given, after_buying)
      and leave_stock_for(edit boxes, after_buying, promised, limits, edit effort)
    if not has_changed { return after_buying }

    // If today's plan now feeds more, the shortfall is a different one, and needs another order.
    if reach(boxes) == reach(start) {
      return order.refit(Draft.of(for_buying, copy boxes.designs), after_buying, limits)
    }
  }
}

// Returns the plan after buying, if a purchase would serve more. If the search finds a plan that
// serves more with nothing bought, that becomes today's plan.
pub fn close_the_shortfall(
  edit boxes: Draft,
  promised: [Design],
  to_beat: [Design],
  limits: Limits,
  edit effort: Effort,
) -> List<Design>? {
  var may_swap = true
  while find_order(edit boxes, may_swap, promised, to_beat, limits, edit effort) is some(found) {
    if needs_purchases(boxes.problem, found) { return found }
    match adopt(edit boxes, found, promised, limits) {
      :all => break

      // Repaying may have left general households short again. Each time, more have a box or food.
      :part => continue

      // Rule 6 doesn't allow these swaps today, and with nothing to buy they can't be new boxes.
      :nothing => may_swap = false
    }
  }

  none
}
