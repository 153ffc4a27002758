// Runs the searches in order, and has their result checked.
import ./draft { Draft, Effort }
import ./plan { Plan }
import ./problem { Problem }
import ./search { Limits }
import ./serve { Scope, serve }

pub fn search_limits(factor: Int) -> Limits {
  Limits { patience: 3000 * factor, max_steps: 40_000_000 * factor }
}

pub fn make_plan(given: Problem, limits: Limits) -> Plan {
  var effort = Effort {}
  boxes = serve(Draft.new(given), Scope {}, limits, edit effort)
  Plan.checked(given, boxes.designs.sorted_by(design => -design.count()))
}
