import ./by_ounce_model { Month }
import ./plan { Design }
import ./remedy
import ./samples { lot, warehouse }

fn expect_valid(given: Problem, take entries: List<Entry>) {
  design = Design { households: [1], entries }
  expect plan.is_valid(remedy.after_buying(given, remedy.lacking(given, [design])), [design])
}

test "it finds a box if there's one, and otherwise says that there's none" {
  set_time_limit(120s)
  month = Month.tight(each(1000..1500))
  given = month.problem()
  match box_for_diet(given, 0) {
    :box(entries) => expect_valid(given, entries)
    :impossible(_) => expect not month.has_box(0)
    :undecided => expect false
  }
}

test "a box may hold thousands of packages" {
  // The lightest portion is 3,333 of the larger size and one of the smaller, at 13,334 oz.
  stock = [lot("beans", 3, 0, weight: 4), lot("beans", 1, 0, weight: 2)]
  too_heavy = warehouse(stock, "general,1", 1, 26_668, minimum_oz: 10_000)
  expect box_for_diet(too_heavy, 0) is :impossible(_)
  given = warehouse(stock, "general,1", 1, 26_669, minimum_oz: 10_000)
  :box(entries) = box_for_diet(given, 0) else panic("there's a box")
  expect_valid(given, entries)
}
