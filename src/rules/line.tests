// Rules 5, 8 and 9: which boxes get a place on the line, and who gets them.
import server/scenarios
import ../command { expect_report }
import ../planning { planned }
import ../samples { lot, warehouse }

test "a restricted household gets a box that suits it, ahead of general households" with scenarios {
  stock = """
    Tofu,tofu,12 oz,14 oz,gluten-free; vegetarian,10,2026-10-01
    Tuna,tuna,12 oz,14 oz,gluten-free,50,2026-10-01
    """
  households = "general,80\ngluten-free,6\nvegetarian,4"
  expected = """
    This plan serves 50 of 90 households.

      Diet         Households  Served  Short
      general              80      44     36
      gluten-free           6       6      0
      vegetarian            4       0      4

    Box 1: pack 50 (44 for general, 6 for gluten-free). Each weighs 14 oz.
      Category  Packages  Item   Size  Provides  Minimum
      Protein          1  Tuna  12 oz     12 oz    12 oz

    Reserved: the line has no room for this box, but its food is set aside (4 for vegetarian).
      Category  Packages  Item   Size  Provides  Minimum
      Protein          1  Tofu  12 oz     12 oz    12 oz

    Packages to pull from each lot:
      Item  Received    Pull  Reserve  Left
      Tofu  2026-10-01     0        4     6
      Tuna  2026-10-01    50        0     0

    To close the shortfall, buy:
      Packages  Item   Size
            80  Tofu  12 oz

    With those purchases, pack these boxes in place of the ones above.

    New box 1: pack 90 (80 for general, 6 for gluten-free, 4 for vegetarian). Each weighs 14 oz.
      Category  Packages  Item   Size  Provides  Minimum
      Protein          1  Tofu  12 oz     12 oz    12 oz

    Packages to pull from each lot after buying:
      Item  Received    Pull  Left
      Tofu  2026-10-01    10     0
      Tofu  to buy        80     0
      Tuna  2026-10-01     0    50

    """
  expect_report("Protein,12 oz", stock, households, "--boxes 1 --limit 80oz", expected)
}

test "food that's left over makes boxes for households whose food was set aside" with scenarios {
  stock = """
    Tofu,tofu,12 oz,14 oz,gluten-free; vegetarian,10,2026-10-01
    Tuna,tuna,12 oz,14 oz,gluten-free,100,2026-10-01
    """
  households = "general,80\ngluten-free,6\nvegetarian,4"
  expected = """
    This plan serves 86 of 90 households.

      Diet         Households  Served  Short
      general              80      80      0
      gluten-free           6       6      0
      vegetarian            4       0      4

    Box 1: pack 86 (80 for general, 6 for gluten-free). Each weighs 14 oz.
      Category  Packages  Item   Size  Provides  Minimum
      Protein          1  Tuna  12 oz     12 oz    12 oz

    Reserved: the line has no room for this box, but its food is set aside (4 for vegetarian).
      Category  Packages  Item   Size  Provides  Minimum
      Protein          1  Tofu  12 oz     12 oz    12 oz

    Packages to pull from each lot:
      Item  Received    Pull  Reserve  Left
      Tofu  2026-10-01     0        4     6
      Tuna  2026-10-01    86        0    14

    To close the shortfall, buy:
      Packages  Item   Size
            80  Tofu  12 oz

    With those purchases, pack these boxes in place of the ones above.

    New box 1: pack 90 (80 for general, 6 for gluten-free, 4 for vegetarian). Each weighs 14 oz.
      Category  Packages  Item   Size  Provides  Minimum
      Protein          1  Tofu  12 oz     12 oz    12 oz

    Packages to pull from each lot after buying:
      Item  Received    Pull  Left
      Tofu  2026-10-01    10     0
      Tofu  to buy        80     0
      Tuna  2026-10-01     0   100

    """
  expect_report("Protein,12 oz", stock, households, "--boxes 1 --limit 80oz", expected)
}

test "the food set aside for a household is freed once it has a box" with scenarios {
  stock = """
    Rice,rice,16 oz,18 oz,gluten-free; vegetarian,50,2026-10-01
    Tofu,tofu,12 oz,14 oz,gluten-free; vegetarian,10,2026-10-01
    Tuna,tuna,12 oz,14 oz,gluten-free,100,2026-10-01
    """
  households = "general,80\ngluten-free,6\nvegetarian,4"
  expected = """
    This plan serves 46 of 90 households.

      Diet         Households  Served  Short
      general              80      40     40
      gluten-free           6       6      0
      vegetarian            4       0      4

    Box 1: pack 46 (40 for general, 6 for gluten-free). Each weighs 32 oz.
      Category  Packages  Item   Size  Provides  Minimum
      Grains           1  Rice  16 oz     16 oz    16 oz
      Protein          1  Tuna  12 oz     12 oz    12 oz

    Reserved: the line has no room for this box, but its food is set aside (4 for vegetarian).
      Category  Packages  Item   Size  Provides  Minimum
      Grains           1  Rice  16 oz     16 oz    16 oz
      Protein          1  Tofu  12 oz     12 oz    12 oz

    Packages to pull from each lot:
      Item  Received    Pull  Reserve  Left
      Rice  2026-10-01    46        4     0
      Tofu  2026-10-01     0        4     6
      Tuna  2026-10-01    46        0    54

    To close the shortfall, buy:
      Packages  Item   Size
            40  Rice  16 oz
            80  Tofu  12 oz

    With those purchases, pack these boxes in place of the ones above.

    New box 1: pack 90 (80 for general, 6 for gluten-free, 4 for vegetarian). Each weighs 32 oz.
      Category  Packages  Item   Size  Provides  Minimum
      Grains           1  Rice  16 oz     16 oz    16 oz
      Protein          1  Tofu  12 oz     12 oz    12 oz

    Packages to pull from each lot after buying:
      Item  Received    Pull  Left
      Rice  2026-10-01    50     0
      Rice  to buy        40     0
      Tofu  2026-10-01    10     0
      Tofu  to buy        80     0
      Tuna  2026-10-01     0   100

    """
  expect_report(
    "Grains,16 oz\nProtein,12 oz",
    stock,
    households,
    "--boxes 1 --limit 80oz",
    expected,
  )
}

test "a restricted household goes first even if nothing was set aside for it" with scenarios {
  stock = """
    Tofu,tofu,12 oz,14 oz,vegetarian,10,2026-10-01
    Tuna,tuna,12 oz,14 oz,gluten-free,50,2026-10-01
    Beans,beans,12 oz,14 oz,gluten-free; vegetarian,0,
    """
  households = "general,80\ngluten-free,4\nvegetarian,10"
  expected = """
    This plan serves 50 of 94 households.

      Diet         Households  Served  Short
      general              80      46     34
      gluten-free           4       4      0
      vegetarian           10       0     10

    Box 1: pack 50 (46 for general, 4 for gluten-free). Each weighs 14 oz.
      Category  Packages  Item   Size  Provides  Minimum
      Protein          1  Tuna  12 oz     12 oz    12 oz

    Reserved: the line has no room for this box, but its food is set aside (10 for vegetarian).
      Category  Packages  Item   Size  Provides  Minimum
      Protein          1  Tofu  12 oz     12 oz    12 oz

    Packages to pull from each lot:
      Item  Received    Pull  Reserve  Left
      Tofu  2026-10-01     0       10     0
      Tuna  2026-10-01    50        0     0

    To close the shortfall, buy:
      Packages  Item    Size
            94  Beans  12 oz

    With those purchases, pack these boxes in place of the ones above.

    New box 1: pack 94 (80 for general, 4 for gluten-free, 10 for vegetarian). Each weighs 14 oz.
      Category  Packages  Item    Size  Provides  Minimum
      Protein          1  Beans  12 oz     12 oz    12 oz

    Packages to pull from each lot after buying:
      Item   Received    Pull  Left
      Tofu   2026-10-01     0    10
      Tuna   2026-10-01     0    50
      Beans  to buy        94     0

    """
  expect_report("Protein,12 oz", stock, households, "--boxes 1 --limit 80oz", expected)
}

test "when the boxes that suit a diet run out, the rest of it keep their food" with scenarios {
  stock = """
    Stew,stew,12 oz,14 oz,,1000,2026-10-01
    Tuna,tuna,12 oz,14 oz,low-sodium; gluten-free,100,2026-10-01
    Tofu,tofu,12 oz,14 oz,vegetarian; gluten-free,50,2026-10-01
    Beans,beans,15 oz,17 oz,low-sodium; vegetarian; gluten-free,0,
    """
  households = "general,1200\nlow-sodium,80\nvegetarian,20\ngluten-free,30"
  expected = """
    This plan serves 1,100 of 1,330 households.

      Diet         Households  Served  Short
      general           1,200   1,000    200
      low-sodium           80      80      0
      vegetarian           20       0     20
      gluten-free          30      20     10

    Box 1: pack 1,000 (1,000 for general). Each weighs 14 oz.
      Category  Packages  Item   Size  Provides  Minimum
      Protein          1  Stew  12 oz     12 oz    12 oz

    Box 2: pack 100 (80 for low-sodium, 20 for gluten-free). Each weighs 14 oz.
      Category  Packages  Item   Size  Provides  Minimum
      Protein          1  Tuna  12 oz     12 oz    12 oz

    Reserved: the line has no room for this box, but its food is set aside (20 for vegetarian, 10 for gluten-free).
      Category  Packages  Item   Size  Provides  Minimum
      Protein          1  Tofu  12 oz     12 oz    12 oz

    Packages to pull from each lot:
      Item  Received     Pull  Reserve  Left
      Stew  2026-10-01  1,000        0     0
      Tuna  2026-10-01    100        0     0
      Tofu  2026-10-01      0       30    20

    To close the shortfall, buy:
      Packages  Item    Size
           200  Stew   12 oz
           130  Beans  15 oz

    With those purchases, pack these boxes in place of the ones above.

    New box 1: pack 1,200 (1,200 for general). Each weighs 14 oz.
      Category  Packages  Item   Size  Provides  Minimum
      Protein          1  Stew  12 oz     12 oz    12 oz

    New box 2: pack 130 (80 for low-sodium, 20 for vegetarian, 30 for gluten-free). Each weighs 17 oz.
      Category  Packages  Item    Size  Provides  Minimum
      Protein          1  Beans  15 oz     15 oz    12 oz

    Packages to pull from each lot after buying:
      Item   Received     Pull  Left
      Stew   2026-10-01  1,000     0
      Stew   to buy        200     0
      Tuna   2026-10-01      0   100
      Tofu   2026-10-01      0    50
      Beans  to buy        130     0

    """
  expect_report("Protein,12 oz", stock, households, "--boxes 2 --limit 80oz", expected)
}

test "a small diet keeps its only box, though a second general box would feed more" {
  stock = [
    lot("rice", 12, 5),
    lot("pasta", 12, 600, ""),
    lot("oats", 12, 400, ""),
    lot("tuna", 12, 2000),
  ]
  expect planned(warehouse(stock, "general,1000 gf,5", 2))
    == (["[0, 5]: 1 rice 12, 1 tuna 12", "[600, 0]: 1 pasta 12, 1 tuna 12"], [])
}

test "a diet's second box gives way to a larger general box, and keeps its food" {
  stock = [
    lot("rice", 12, 50),
    lot("rice", 16, 2),
    lot("pasta", 12, 600, ""),
    lot("oats", 12, 400, ""),
    lot("tuna", 12, 1000),
  ]
  (packed, reserved) = planned(warehouse(stock, "general,1000 gf,60", 2))
  expect packed == ["[0, 50]: 1 rice 12, 1 tuna 12", "[600, 0]: 1 pasta 12, 1 tuna 12"]
  expect reserved == ["[0, 2]: 1 rice 16, 1 tuna 12"]
}

test "a line with one design serves the larger group" {
  stock = [lot("rice", 12, 5), lot("pasta", 12, 100, ""), lot("tuna", 12, 100)]
  gluten_free: List<Text> = ["[0, 5]: 1 rice 12, 1 tuna 12"]
  expect planned(warehouse(stock, "general,100 gf,5", 1))
    == (["[95, 0]: 1 pasta 12, 1 tuna 12"], gluten_free)
  expect planned(warehouse(stock, "general,5 gf,5", 1)) == (gluten_free, [])
}

test "a box gives way if that feeds more, counting the restricted households who can share" {
  stock = [lot("rice", 12, 99), lot("tofu", 12, 10), lot("tuna", 12, 50, "gf")]
  expect planned(warehouse(stock, "general,8 gf,6 veg,4", 1))
    == (["[8, 6, 0]: 1 rice 12, 1 tuna 12"], ["[0, 0, 4]: 1 rice 12, 1 tofu 12"])
}

test "the general box is made to suit a waiting diet, unless that feeds fewer" {
  (tuna, packed) = each(
    (100, "[80, 6, 0]: 1 rice 12, 1 tuna 12"),
    (80, "[74, 6, 0]: 1 rice 12, 1 tuna 12"),
    (79, "[80, 0, 0]: 1 rice 12, 1 beef 12"),
  )
  beef = lot("beef", 12, 100, "", received: "2025-01-01")
  stock = [lot("rice", 12, 99), lot("tofu", 12, 10), beef, lot("tuna", 12, tuna, "gf")]
  expect planned(warehouse(stock, "general,80 gf,6 veg,4", 1)).0 == [packed]
}
