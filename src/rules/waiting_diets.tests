// Today's boxes try to leave the stock for a restricted diet that waits for a purchase.
import server/scenarios
import ../command { expect_report }
import ../plan
import ../planner { make_plans }
import ../planning { planned, quick }
import ../samples { lot, warehouse }

test "today's boxes leave the stock that a diet's new box needs" with scenarios {
  stock = """
    Rice,rice,16 oz,18 oz,gluten-free,20,2026-03-01
    Pasta,pasta,16 oz,18 oz,,40,2026-10-01
    Stew,stew,12 oz,14 oz,,20,2026-10-01
    Tuna,tuna,12 oz,14 oz,gluten-free,0,
    """
  households = "general,20\ngluten-free,10"
  expected = """
    This plan serves 20 of 30 households.

      Diet         Households  Served  Short
      general              20      20      0
      gluten-free          10       0     10

    Box 1: pack 20 (20 for general). Each weighs 50 oz.
      Category  Packages  Item    Size  Provides  Minimum
      Grains           2  Pasta  16 oz     32 oz    32 oz
      Protein          1  Stew   12 oz     12 oz    12 oz

    Packages to pull from each lot:
      Item   Received    Pull  Left
      Rice   2026-03-01     0    20
      Pasta  2026-10-01    40     0
      Stew   2026-10-01    20     0

    To close the shortfall, buy:
      Packages  Item   Size
            10  Tuna  12 oz

    With those purchases, pack these boxes in place of the ones above.

    New box 1: pack 20 (20 for general). Each weighs 50 oz.
      Category  Packages  Item    Size  Provides  Minimum
      Grains           2  Pasta  16 oz     32 oz    32 oz
      Protein          1  Stew   12 oz     12 oz    12 oz

    New box 2: pack 10 (10 for gluten-free). Each weighs 50 oz.
      Category  Packages  Item   Size  Provides  Minimum
      Grains           2  Rice  16 oz     32 oz    32 oz
      Protein          1  Tuna  12 oz     12 oz    12 oz

    Packages to pull from each lot after buying:
      Item   Received    Pull  Left
      Rice   2026-03-01    20     0
      Pasta  2026-10-01    40     0
      Stew   2026-10-01    20     0
      Tuna   to buy        10     0

    """
  expect_report(
    "Grains,32 oz\nProtein,12 oz",
    stock,
    households,
    "--boxes 2 --limit 80oz",
    expected,
  )
}

test "nobody loses a box today for a diet that waits for a purchase" with scenarios {
  stock = """
    Rice,rice,16 oz,18 oz,gluten-free,20,2026-03-01
    Stew,stew,12 oz,14 oz,,20,2026-10-01
    Tuna,tuna,12 oz,14 oz,gluten-free,0,
    """
  households = "general,20\ngluten-free,10"
  expected = """
    This plan serves 20 of 30 households.

      Diet         Households  Served  Short
      general              20      20      0
      gluten-free          10       0     10

    Box 1: pack 20 (20 for general). Each weighs 32 oz.
      Category  Packages  Item   Size  Provides  Minimum
      Grains           1  Rice  16 oz     16 oz    16 oz
      Protein          1  Stew  12 oz     12 oz    12 oz

    Packages to pull from each lot:
      Item  Received    Pull  Left
      Rice  2026-03-01    20     0
      Stew  2026-10-01    20     0

    To close the shortfall, buy:
      Packages  Item   Size
            10  Rice  16 oz
            10  Tuna  12 oz

    With those purchases, pack these boxes in place of the ones above.

    New box 1: pack 20 (20 for general). Each weighs 32 oz.
      Category  Packages  Item   Size  Provides  Minimum
      Grains           1  Rice  16 oz     16 oz    16 oz
      Protein          1  Stew  12 oz     12 oz    12 oz

    New box 2: pack 10 (10 for gluten-free). Each weighs 32 oz.
      Category  Packages  Item   Size  Provides  Minimum
      Grains           1  Rice  16 oz     16 oz    16 oz
      Protein          1  Tuna  12 oz     12 oz    12 oz

    Packages to pull from each lot after buying:
      Item  Received    Pull  Left
      Rice  2026-03-01    20     0
      Rice  to buy        10     0
      Stew  2026-10-01    20     0
      Tuna  to buy        10     0

    """
  expect_report(
    "Grains,16 oz\nProtein,12 oz",
    stock,
    households,
    "--boxes 2 --limit 80oz",
    expected,
  )
}

test "leaving a waiting diet's stock comes ahead of age and waste, even if the box must be lightened" {
  stock = [
    lot("rice", 12, 10, "gf", received: "2025-01-01"),
    lot("pasta", 20, 10, ""),
    lot("beef", 12, 10, "", 18, "2025-01-01"),
    lot("tofu", 12, 10, ""),
    lot("tuna", 12, 0, "gf"),
  ]
  expect planned(warehouse(stock, "general,10 gf,10", 2, 35))
    == (["[10, 0]: 1 pasta 20, 1 tofu 12"], [])
}

test "a spare design leaves as much of a waiting diet's stock as it can" {
  rice = lot("rice", 12, 10, "gf", received: "2025-01-01")
  stock = [rice, lot("pasta", 12, 7, ""), lot("beef", 12, 10, ""), lot("tuna", 12, 0, "gf")]
  expect planned(warehouse(stock, "general,10 gf,10", 2))
    == (["[3, 0]: 1 rice 12, 1 beef 12", "[7, 0]: 1 pasta 12, 1 beef 12"], [])
}

test "a swap leaves more of a waiting diet's stock, though that's the oldest" {
  rice = lot("rice", 12, 10, "gf", received: "2025-01-01")
  stock = [
    rice,
    lot("pasta", 12, 4, ""),
    lot("oats", 12, 3, ""),
    lot("beef", 12, 10, ""),
    lot("tuna", 12, 0, "gf"),
  ]
  (max_swaps, rice_used) = each((0, 6), (1, 3))
  given = warehouse(stock, "general,10 gf,10", 2, max_swaps: max_swaps)
  designs = make_plans(given, quick).plan.designs
  expect plan.served(designs) == 10 and plan.packages_used(designs, 0) == rice_used
}
