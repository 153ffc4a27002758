// Helpers for the tests that call the planner.
import ./plan
import ./planner { make_plans }
import ./problem { Problem }
import ./samples { describe }
import ./search { Limits }

pub const quick = Limits { patience: 300, max_steps: 10_000_000 }

// What's promised for some months mustn't depend on the search's luck.
pub const hasty = Limits { patience: 10, max_steps: 100_000 }

// Returns the boxes to pack, and those whose food is only reserved.
pub fn planned(given: Problem) -> (List<Text>, List<Text>) {
  designs = make_plans(given, quick).plan.designs
  (
    describe(given, plan.packed(designs)),
    describe(given, designs.filter(design => not design.is_packed)),
  )
}

// Returns the packages to buy of each item, the boxes to pack then, and those that are reserved.
pub fn remedied(given: Problem) -> (List<Size>, List<Text>, List<Text>)? {
  found = try make_plans(given, quick).remedy
  (
    found.purchases,
    describe(given, plan.packed(found.plan.designs)),
    describe(given, found.plan.designs.filter(design => not design.is_packed)),
  )
}
