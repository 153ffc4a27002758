// Rules 3 and 14: every box is under the lifting limit, and one is found if there is one.
import server/scenarios
import ../command { expect_report }

test "the heaviest mix stays under the lifting limit" with scenarios {
  minimums = "Grains,16 oz\nProtein,12 oz"
  stock = """
    Rice,rice,16 oz,17 oz,,8,2026-02-01
    Oats,oats,42 oz,45 oz,,2,2026-09-01
    Tuna,tuna,12 oz,14 oz,,5,2026-02-01
    Stew,stew,32 oz,35 oz,,5,2026-09-01
    """
  households = "general,10"
  expected = """
    This plan serves 8 of 10 households.

      Diet     Households  Served  Short
      general          10       8      2

    Box 1: pack 8 (8 for general). Each weighs at most 52 oz.
      Category  Packages  Item   Size  Boxes  Provides  Minimum
      Grains           1  Rice  16 oz      8     16 oz    16 oz
      Protein          1  Tuna  12 oz      5     12 oz    12 oz
                    or 1  Stew  32 oz      3

    Packages to pull from each lot:
      Item  Received    Pull  Left
      Rice  2026-02-01     8     0
      Oats  2026-09-01     0     2
      Tuna  2026-02-01     5     0
      Stew  2026-09-01     3     2

    To close the shortfall, buy:
      Packages  Item   Size
             2  Rice  16 oz

    With those purchases, pack these boxes in place of the ones above.

    New box 1: pack 10 (10 for general). Each weighs at most 52 oz.
      Category  Packages  Item   Size  Boxes  Provides  Minimum
      Grains           1  Rice  16 oz     10     16 oz    16 oz
      Protein          1  Tuna  12 oz      5     12 oz    12 oz
                    or 1  Stew  32 oz      5

    Packages to pull from each lot after buying:
      Item  Received    Pull  Left
      Rice  2026-02-01     8     0
      Rice  to buy         2     0
      Oats  2026-09-01     0     2
      Tuna  2026-02-01     5     0
      Stew  2026-09-01     5     0

    """
  expect_report(minimums, stock, households, "--boxes 1 --limit 80oz --swaps 2", expected)
}

test "a box is found when only a mix of sizes stays under the limit" with scenarios {
  stock = """
    Rice 32,rice,32 oz,34 oz,,1000,2026-01-01
    Rice 2,rice,2 oz,5 oz,,1000,2026-01-01
    Rice 28,rice,28 oz,29 oz,,1000,2026-01-01
    Rice 1,rice,1 oz,4 oz,,1000,2026-01-01
    Rice 42,rice,42 oz,43 oz,,1000,2026-01-01
    Rice 15,rice,15 oz,16 oz,,1000,2026-01-01
    Rice 14,rice,14 oz,17 oz,,1000,2026-01-01
    """
  households = "general,10"
  expected = """
    This plan serves 10 of 10 households.

      Diet     Households  Served  Short
      general          10      10      0

    Box 1: pack 10 (10 for general). Each weighs 10.44 lb.
      Category  Packages  Item      Size  Provides  Minimum
      Grains           1  Rice 32  32 oz     10 lb    10 lb
                       2  Rice 28  28 oz
                       1  Rice 42  42 oz
                       2  Rice 15  15 oz

    Packages to pull from each lot:
      Item     Received    Pull   Left
      Rice 32  2026-01-01    10    990
      Rice 2   2026-01-01     0  1,000
      Rice 28  2026-01-01    20    980
      Rice 1   2026-01-01     0  1,000
      Rice 42  2026-01-01    10    990
      Rice 15  2026-01-01    20    980
      Rice 14  2026-01-01     0  1,000

    """
  expect_report("Grains,10 lb", stock, households, "--boxes 1 --limit 10.5lb", expected)
}

test "a purchase is found when only a mix of sizes stays under the limit" with scenarios {
  stock = """
    Rice 8,rice,8 oz,10 oz,,10,2026-01-01
    Rice 24,rice,24 oz,26 oz,,0,
    Rice 15,rice,15 oz,17 oz,,0,
    Rice 5,rice,5 oz,6 oz,,0,
    Rice 4,rice,4 oz,6 oz,,0,
    """
  households = "general,10"
  expected = """
    This plan serves 0 of 10 households.

      Diet     Households  Served  Short
      general          10       0     10

    Packages to pull from each lot:
      Item    Received    Pull  Left
      Rice 8  2026-01-01     0    10

    To close the shortfall, buy:
      Packages  Item      Size
            50  Rice 24  24 oz

    With those purchases, pack these boxes in place of the ones above.

    New box 1: pack 10 (10 for general). Each weighs 8.75 lb.
      Category  Packages  Item      Size  Provides  Minimum
      Grains           1  Rice 8    8 oz      8 lb     8 lb
                       5  Rice 24  24 oz

    Packages to pull from each lot after buying:
      Item     Received    Pull  Left
      Rice 8   2026-01-01    10     0
      Rice 24  to buy        50     0

    """
  expect_report("Grains,8 lb", stock, households, "--boxes 1 --limit 8.8lb", expected)
}

test "a box of exactly the limit is too heavy, counting the empty box" with scenarios {
  minimums = "Grains,16 oz\nProtein,12 oz"
  stock = """
    Rice,rice,16 oz,17 oz,vegetarian; halal,20,2026-01-01
    Tuna,tuna,12 oz,13 oz,,10,2026-01-01
    Beans,beans,12 oz,15 oz,vegetarian,20,2026-01-01
    """
  households = "general,10\nvegetarian,4\nhalal,1"
  expected = """
    This plan serves 10 of 15 households.

      Diet        Households  Served  Short
      general             10      10      0
      vegetarian           4       0      4
      halal                1       0      1

    Box 1: pack 10 (10 for general). Each weighs 46 oz.
      Category  Packages  Item   Size  Provides  Minimum
      Grains           1  Rice  16 oz     16 oz    16 oz
      Protein          1  Tuna  12 oz     12 oz    12 oz

    Packages to pull from each lot:
      Item   Received    Pull  Left
      Rice   2026-01-01    10    10
      Tuna   2026-01-01    10     0
      Beans  2026-01-01     0    20

    Buying the listed items won't serve these:
      vegetarian (4 households): no box was found that suits them and stays under the lifting limit.
      halal (1 household): no item that suits them counts toward Protein. List one in inventory.csv, even with 0 packages.

    """
  expect_report(minimums, stock, households, "--boxes 3 --limit 48oz --empty-box 1lb", expected)
}

test "a weight has four decimals if two would show it as the limit" with scenarios {
  minimums = "Grains,24.004 lb"
  stock = """
    Rice sack,rice,24.004 lb,24.999 lb,,5,2026-01-01
    """
  households = "general,5"
  expected = """
    This plan serves 5 of 5 households.

      Diet     Households  Served  Short
      general           5       5      0

    Box 1: pack 5 (5 for general). Each weighs 24.999 lb.
      Category  Packages  Item            Size   Provides    Minimum
      Grains           1  Rice sack  24.004 lb  24.004 lb  24.004 lb

    Packages to pull from each lot:
      Item       Received    Pull  Left
      Rice sack  2026-01-01     5     0

    """
  expect_report(minimums, stock, households, "--boxes 1 --limit 25lb", expected)
}
