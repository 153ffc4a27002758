// Rule 6: restricted diets get the food first, and it's reserved if the line has no room for them.
import server/scenarios { run_command }
import ../command { expect_report, with_tool }
import ../plan { restricted_households }
import ../planner { make_plans }
import ../planning { planned, quick }
import ../samples { lot, warehouse }
import ../search { Limits }
import ../today { restricted_first }

test "it shows food that's reserved for a box the line can't take" with scenarios {
  with_tool(() => {
    output = run_command("in --boxes 1 --limit 40lb").stdout
    expect output.starts_with("This plan serves 10 of 14 households.")
    expect output.contains("\n  gluten-free           4       0      4\n")
    expect output.contains("but its food is set aside (4 for gluten-free).\n")
    expect output.contains("\n  Rice     2026-10-01     0        8     0\n")
    expect output.contains("\n  Tuna     2026-12-01    10        4     0\n")
    expect not output.contains("Box 2")
  })
}

test "households that no box on the line suits keep their food" with scenarios {
  stock = """
    Tofu,tofu,12 oz,14 oz,gluten-free; vegetarian,10,2026-10-01
    Stew,stew,12 oz,14 oz,,100,2026-10-01
    """
  households = "general,80\ngluten-free,6\nvegetarian,4"
  expected = """
    This plan serves 80 of 90 households.

      Diet         Households  Served  Short
      general              80      80      0
      gluten-free           6       0      6
      vegetarian            4       0      4

    Box 1: pack 80 (80 for general). Each weighs 14 oz.
      Category  Packages  Item   Size  Provides  Minimum
      Protein          1  Stew  12 oz     12 oz    12 oz

    Reserved: the line has no room for this box, but its food is set aside (6 for gluten-free, 4 for vegetarian).
      Category  Packages  Item   Size  Provides  Minimum
      Protein          1  Tofu  12 oz     12 oz    12 oz

    Packages to pull from each lot:
      Item  Received    Pull  Reserve  Left
      Tofu  2026-10-01     0       10     0
      Stew  2026-10-01    80        0    20

    To close the shortfall, buy:
      Packages  Item   Size
            80  Tofu  12 oz

    With those purchases, pack these boxes in place of the ones above.

    New box 1: pack 90 (80 for general, 6 for gluten-free, 4 for vegetarian). Each weighs 14 oz.
      Category  Packages  Item   Size  Provides  Minimum
      Protein          1  Tofu  12 oz     12 oz    12 oz

    Packages to pull from each lot after buying:
      Item  Received    Pull  Left
      Tofu  2026-10-01    10     0
      Tofu  to buy        80     0
      Stew  2026-10-01     0   100

    """
  expect_report("Protein,12 oz", stock, households, "--boxes 1 --limit 80oz", expected)
}

test "food is set aside for a diet that has no place on the line" with scenarios {
  stock = """
    Rice,rice,16 oz,18 oz,gluten-free; vegetarian,70,2026-03-01
    Pasta,pasta,16 oz,18 oz,vegetarian,200,2026-10-01
    Tofu,tofu,12 oz,14 oz,vegetarian,100,2026-10-01
    Tuna,tuna,12 oz,14 oz,gluten-free,10,2026-10-01
    """
  households = "general,50\nvegetarian,20\ngluten-free,10"
  expected = """
    This plan serves 70 of 80 households.

      Diet         Households  Served  Short
      general              50      50      0
      vegetarian           20      20      0
      gluten-free          10       0     10

    Box 1: pack 70 (50 for general, 20 for vegetarian). Each weighs 50 oz.
      Category  Packages  Item    Size  Provides  Minimum
      Grains           2  Pasta  16 oz     32 oz    32 oz
      Protein          1  Tofu   12 oz     12 oz    12 oz

    Reserved: the line has no room for this box, but its food is set aside (10 for gluten-free).
      Category  Packages  Item   Size  Provides  Minimum
      Grains           2  Rice  16 oz     32 oz    32 oz
      Protein          1  Tuna  12 oz     12 oz    12 oz

    Packages to pull from each lot:
      Item   Received    Pull  Reserve  Left
      Rice   2026-03-01     0       20    50
      Pasta  2026-10-01   140        0    60
      Tofu   2026-10-01    70        0    30
      Tuna   2026-10-01     0       10     0

    Buying the listed items won't serve these:
      gluten-free (10 households): no way was found to fit them in. Raise --boxes, or list items that suit more diets.

    """
  expect_report(
    "Grains,32 oz\nProtein,12 oz",
    stock,
    households,
    "--boxes 1 --limit 80oz",
    expected,
  )
}

test "food is set aside even if general households lose boxes by it" with scenarios {
  stock = """
    Rice,rice,16 oz,18 oz,gluten-free; vegetarian,50,2026-10-01
    Tofu,tofu,12 oz,14 oz,vegetarian,100,2026-10-01
    Tuna,tuna,12 oz,14 oz,gluten-free,10,2026-10-01
    """
  households = "general,80\nvegetarian,10\ngluten-free,6"
  expected = """
    This plan serves 44 of 96 households.

      Diet         Households  Served  Short
      general              80      34     46
      vegetarian           10      10      0
      gluten-free           6       0      6

    Box 1: pack 44 (34 for general, 10 for vegetarian). Each weighs 32 oz.
      Category  Packages  Item   Size  Provides  Minimum
      Grains           1  Rice  16 oz     16 oz    16 oz
      Protein          1  Tofu  12 oz     12 oz    12 oz

    Reserved: the line has no room for this box, but its food is set aside (6 for gluten-free).
      Category  Packages  Item   Size  Provides  Minimum
      Grains           1  Rice  16 oz     16 oz    16 oz
      Protein          1  Tuna  12 oz     12 oz    12 oz

    Packages to pull from each lot:
      Item  Received    Pull  Reserve  Left
      Rice  2026-10-01    44        6     0
      Tofu  2026-10-01    44        0    56
      Tuna  2026-10-01     0        6     4

    To serve 90 of 96 households, buy:
      Packages  Item   Size
            46  Rice  16 oz

    With those purchases, pack these boxes in place of the ones above.

    New box 1: pack 90 (80 for general, 10 for vegetarian). Each weighs 32 oz.
      Category  Packages  Item   Size  Provides  Minimum
      Grains           1  Rice  16 oz     16 oz    16 oz
      Protein          1  Tofu  12 oz     12 oz    12 oz

    After buying: the line has no room for this box, but its food is set aside (6 for gluten-free).
      Category  Packages  Item   Size  Provides  Minimum
      Grains           1  Rice  16 oz     16 oz    16 oz
      Protein          1  Tuna  12 oz     12 oz    12 oz

    Packages to pull from each lot after buying:
      Item  Received    Pull  Reserve  Left
      Rice  2026-10-01    50        0     0
      Rice  to buy        40        6     0
      Tofu  2026-10-01    90        0    10
      Tuna  2026-10-01     0        6     4

    Buying the listed items won't serve these:
      gluten-free (6 households): no way was found to fit them in. Raise --boxes, or list items that suit more diets.

    """
  expect_report(
    "Grains,16 oz\nProtein,12 oz",
    stock,
    households,
    "--boxes 1 --limit 80oz",
    expected,
  )
}

test "only whole boxes are set aside, and none is bought to be" with scenarios {
  stock = """
    Rice,rice,16 oz,18 oz,gluten-free; vegetarian,20,2026-10-01
    Rice,rice,16 oz,18 oz,gluten-free; vegetarian,30,2026-03-01
    Tofu,tofu,12 oz,14 oz,vegetarian,100,2026-10-01
    Tuna,tuna,12 oz,14 oz,gluten-free,4,2026-10-01
    """
  households = "general,80\nvegetarian,10\ngluten-free,6"
  expected = """
    This plan serves 46 of 96 households.

      Diet         Households  Served  Short
      general              80      36     44
      vegetarian           10      10      0
      gluten-free           6       0      6

    Box 1: pack 46 (36 for general, 10 for vegetarian). Each weighs 32 oz.
      Category  Packages  Item   Size  Provides  Minimum
      Grains           1  Rice  16 oz     16 oz    16 oz
      Protein          1  Tofu  12 oz     12 oz    12 oz

    Reserved: the line has no room for this box, but its food is set aside (4 for gluten-free).
      Category  Packages  Item   Size  Provides  Minimum
      Grains           1  Rice  16 oz     16 oz    16 oz
      Protein          1  Tuna  12 oz     12 oz    12 oz

    Packages to pull from each lot:
      Item  Received    Pull  Reserve  Left
      Rice  2026-03-01    30        0     0
      Rice  2026-10-01    16        4     0
      Tofu  2026-10-01    46        0    54
      Tuna  2026-10-01     0        4     0

    To serve 90 of 96 households, buy:
      Packages  Item   Size
            44  Rice  16 oz

    With those purchases, pack these boxes in place of the ones above.

    New box 1: pack 90 (80 for general, 10 for vegetarian). Each weighs 32 oz.
      Category  Packages  Item   Size  Provides  Minimum
      Grains           1  Rice  16 oz     16 oz    16 oz
      Protein          1  Tofu  12 oz     12 oz    12 oz

    After buying: the line has no room for this box, but its food is set aside (4 for gluten-free).
      Category  Packages  Item   Size  Provides  Minimum
      Grains           1  Rice  16 oz     16 oz    16 oz
      Protein          1  Tuna  12 oz     12 oz    12 oz

    Packages to pull from each lot after buying:
      Item  Received    Pull  Reserve  Left
      Rice  2026-03-01    30        0     0
      Rice  2026-10-01    20        0     0
      Rice  to buy        40        4     0
      Tofu  2026-10-01    90        0    10
      Tuna  2026-10-01     0        4     0

    Buying the listed items won't serve these:
      gluten-free (6 households): no way was found to fit them in. Raise --boxes, or list items that suit more diets.

    """
  expect_report(
    "Grains,16 oz\nProtein,12 oz",
    stock,
    households,
    "--boxes 1 --limit 80oz",
    expected,
  )
}

test "a box that's set aside may mix the items of a category" with scenarios {
  stock = """
    Rice,rice,16 oz,18 oz,gluten-free; vegetarian,50,2026-10-01
    Tofu,tofu,12 oz,14 oz,vegetarian,100,2026-10-01
    Tuna,tuna,5 oz,7 oz,gluten-free,3,2026-10-01
    Chicken,chicken,7 oz,9 oz,gluten-free,3,2026-10-01
    """
  households = "general,40\nvegetarian,10\ngluten-free,3"
  expected = """
    This plan serves 47 of 53 households.

      Diet         Households  Served  Short
      general              40      37      3
      vegetarian           10      10      0
      gluten-free           3       0      3

    Box 1: pack 47 (37 for general, 10 for vegetarian). Each weighs 32 oz.
      Category  Packages  Item   Size  Provides  Minimum
      Grains           1  Rice  16 oz     16 oz    16 oz
      Protein          1  Tofu  12 oz     12 oz    12 oz

    Reserved: the line has no room for this box, but its food is set aside (3 for gluten-free).
      Category  Packages  Item      Size  Provides  Minimum
      Grains           1  Rice     16 oz     16 oz    16 oz
      Protein          1  Tuna      5 oz     12 oz    12 oz
                       1  Chicken   7 oz

    Packages to pull from each lot:
      Item     Received    Pull  Reserve  Left
      Rice     2026-10-01    47        3     0
      Tofu     2026-10-01    47        0    53
      Tuna     2026-10-01     0        3     0
      Chicken  2026-10-01     0        3     0

    To serve 50 of 53 households, buy:
      Packages  Item   Size
             3  Rice  16 oz

    With those purchases, pack these boxes in place of the ones above.

    New box 1: pack 50 (40 for general, 10 for vegetarian). Each weighs 32 oz.
      Category  Packages  Item   Size  Provides  Minimum
      Grains           1  Rice  16 oz     16 oz    16 oz
      Protein          1  Tofu  12 oz     12 oz    12 oz

    After buying: the line has no room for this box, but its food is set aside (3 for gluten-free).
      Category  Packages  Item      Size  Provides  Minimum
      Grains           1  Rice     16 oz     16 oz    16 oz
      Protein          1  Tuna      5 oz     12 oz    12 oz
                       1  Chicken   7 oz

    Packages to pull from each lot after buying:
      Item     Received    Pull  Reserve  Left
      Rice     2026-10-01    50        0     0
      Rice     to buy         0        3     0
      Tofu     2026-10-01    50        0    50
      Tuna     2026-10-01     0        3     0
      Chicken  2026-10-01     0        3     0

    Buying the listed items won't serve these:
      gluten-free (3 households): no way was found to fit them in. Raise --boxes, or list items that suit more diets.

    """
  expect_report(
    "Grains,16 oz\nProtein,12 oz",
    stock,
    households,
    "--boxes 1 --limit 80oz",
    expected,
  )
}

test "scarce food goes to a restricted diet, even if it would feed more general households" {
  // Ten tofu make five vegetarian boxes, or with the tuna, ten general ones.
  stock = [lot("rice", 12, 99), lot("tofu", 6, 10), lot("tuna", 6, 10, "")]
  expect planned(warehouse(stock, "general,20 veg,5", 2))
    == (["[0, 5]: 1 rice 12, 2 tofu 6", "[5, 0]: 1 rice 12, 2 tuna 6"], [])

  // Two tuna are too heavy for one box, so now the general households get nothing.
  heavy = [lot("rice", 12, 99), lot("tofu", 6, 10), lot("tuna", 6, 10, "", 10)]
  expect planned(warehouse(heavy, "general,20 veg,5", 2, 30))
    == (["[0, 5]: 1 rice 12, 2 tofu 6"], [])
}

test "a diet keeps its food when another, with nothing set aside, joins the general box" {
  stock = [lot("rice", 12, 50), lot("tofu", 12, 10, "veg"), lot("tuna", 12, 99, "gf")]
  expect planned(warehouse(stock, "general,80 gf,4 veg,10", 1))
    == (["[36, 4, 0]: 1 rice 12, 1 tuna 12"], ["[0, 0, 10]: 1 rice 12, 1 tofu 12"])
}

test "a diet keeps its food when another takes its place, though general boxes could use it" {
  // The line takes either diet's box. Only the one with tofu can go to general households too.
  (small, large) = each(("gf", "veg"), ("veg", "gf"))
  stock = [lot("rice", 12, 20), lot("tuna", 12, 4, small), lot("tofu", 12, 50, large)]
  given = warehouse(stock, "general,50 gf,4 veg,4", 1)
  promised = restricted_first(given, quick).designs
  designs = make_plans(given, quick).plan.designs
  for diet in [1, 2] {
    expect plan.households_of_diet(designs, diet) >= plan.households_of_diet(promised, diet)
  }

  expect plan.packages_used(designs, 0) == 20
}

test "a restricted box gives up the food that a diet with no place has to have" {
  rice = lot("rice", 12, 10, received: "2025-01-01")
  stock = [rice, lot("pasta", 12, 99, "veg"), lot("tofu", 12, 99, "veg"), lot("tuna", 12, 9, "gf")]
  expect planned(warehouse(stock, "general,0 gf,6 veg,10", 1))
    == (["[0, 0, 10]: 1 pasta 12, 1 tofu 12"], ["[0, 6, 0]: 1 rice 12, 1 tuna 12"])
}

test "no restricted household loses its box or its food so that more can be set aside" {
  // One box for diet a takes as much rice as two for b or c, which have oats to go with it.
  stock = [
    lot("rice", 6, 10, "a;b;c"),
    lot("oats", 6, 8, "b;c"),
    lot("pasta", 12, 99, ""),
    lot("tuna", 12, 5, "a"),
    lot("tofu", 12, 4, "b"),
    lot("beef", 12, 4, "c"),
    lot("beef", 16, 99, ""),
  ]
  given = warehouse(stock, each("general,0", "general,50") + " a,5 b,4 c,4", 1)
  designs = make_plans(given, quick).plan.designs
  expect plan.households_of_diet(designs, 1) == 5 and restricted_households(given, designs) == 9
}

test "food that's freed goes to a restricted household with nothing" {
  // On the line, the vegetarians need all of the rice. Off it, half of them can have oats.
  stock = [
    lot("rice", 12, 10),
    lot("oats", 12, 5, "veg"),
    lot("pasta", 12, 99, ""),
    lot("tofu", 12, 99, "veg"),
    lot("tuna", 12, 9, "gf"),
  ]
  given = warehouse(stock, "general,50 gf,5 veg,10", 1)
  designs = make_plans(given, quick).plan.designs
  expect restricted_households(given, designs) == 15
}

test "an odd lot is set aside, if that leaves food for a general box" {
  stock = [
    lot("rice", 12, 99, "gf"),
    lot("pasta", 12, 99, "veg"),
    lot("tofu", 12, 12),
    lot("tuna", 12, 1, "gf"),
  ]
  expect planned(warehouse(stock, "general,9 gf,3 veg,4", 1))
    == (
      ["[6, 0, 4]: 1 pasta 12, 1 tofu 12"],
      ["[0, 1, 0]: 1 rice 12, 1 tuna 12", "[0, 2, 0]: 1 rice 12, 1 tofu 12"],
    )
}

test "diets whose reserved food is the same share a table" {
  stock = [lot("rice", 12, 99, "a;b;c"), lot("tuna", 12, 9, "a"), lot("tofu", 12, 9, "b;c")]
  expect planned(warehouse(stock, "a,9 b,3 c,4", 1))
    == (["[9, 0, 0]: 1 rice 12, 1 tuna 12"], ["[0, 3, 4]: 1 rice 12, 1 tofu 12"])
}

test "a search with no time still does as well for restricted diets as one plain box" {
  stock = [lot("rice", 12, 30), lot("tuna", 12, 99, "gf"), lot("tofu", 12, 99, "veg")]
  given = warehouse(stock, each("general,50 gf,1 veg,30", "general,50 gf,30 veg,1"), 1)
  designs = make_plans(given, Limits { patience: 0, max_steps: 0 }).plan.designs
  expect restricted_households(given, plan.packed(designs)) == 30
}
