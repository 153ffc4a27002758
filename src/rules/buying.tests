// Rules 7, 10 and 15: what to buy, the boxes to pack then, and the food that stays reserved.
import server/scenarios { run_command, write_file }
import ../command { expect_report, inventory, with_tool }
import ../planning { planned, remedied }
import ../samples { lot, warehouse }

test "it says what to buy, and what to pack then" with scenarios {
  with_tool(() => {
    write_file("in/inventory.csv", inventory.replace("gluten-free,8,", "gluten-free,4,"))
    output = run_command("in --boxes 2 --limit 40lb").stdout
    expect output.starts_with("This plan serves 12 of 14 households.")
    expect output.contains(
      "To close the shortfall, buy:\n  Packages  Item  Size\n         4  Rice  1 lb\n\n"
    )
    expect output.contains("\nNew box 2: pack 4 (4 for gluten-free).")
    expect not output.contains("won't serve")
  })
}

test "it shows the food that's reserved after buying" with scenarios {
  with_tool(() => {
    vegan_food =
      inventory.replace("33 oz,,", "33 oz,vegan,") + "\nMock tuna,tuna,15 oz,1 lb,vegan,0,"
    write_file("in/inventory.csv", vegan_food)
    write_file("in/households.csv", "diet,households\ngluten-free,4\nvegan,5\n")
    expect run_command("in --boxes 1 --limit 40lb").stdout.contains(
      "\n\nAfter buying: the line has no room for this box, but its food is set aside "
        + "(4 for gluten-free).\n"
        + "  Category  Packages  Item      Size  Provides  Minimum\n"
        + "  grains           2  Rice      1 lb      2 lb     2 lb\n"
    )
  })
}

test "a purchase is the newest lot, even beside one with the last date there is" with scenarios {
  with_tool(() => {
    write_file("in/inventory.csv", inventory.replace("8,2026-10-01", "4,9999-12-31"))
    expect run_command("in --boxes 2 --limit 40lb").stdout.contains(
      "\n\nPackages to pull from each lot after buying:\n"
        + "  Item     Received    Pull  Left\n"
        + "  Rice     9999-12-31     4     0\n"
        + "  Rice     to buy         4     0\n"
        + "  Pasta    2026-02-01     7     0\n"
    )
  })
}

test "it says why no purchase would serve a diet" with scenarios {
  with_tool(() => {
    expect run_command("in --boxes 2 --limit 3.2lb").stdout.ends_with(
      "won't serve these:\n  gluten-free (4 households): no box was found that suits them and "
        + "stays under the lifting limit.\n"
    )

    write_file("in/households.csv", "diet,households\ngeneral,21\nvegan,1\n")
    output = run_command("in --boxes 2 --limit 40lb").stdout
    expect output.contains("\nTo serve 21 of 22 households, buy:\n")
    expect output.contains(
      "vegan (1 household): no item that suits them counts toward grains, protein."
    )

    vegan_food =
      inventory.replace("33 oz,,", "33 oz,vegan,") + "\nMock tuna,tuna,15 oz,1 lb,vegan,0,"
    write_file("in/inventory.csv", vegan_food)
    write_file("in/households.csv", "diet,households\ngluten-free,4\nvegan,1\n")
    expect run_command("in --boxes 1 --limit 40lb").stdout
      .contains("vegan (1 household): no way was found to fit them in. Raise --boxes")
  })
}

test "buying gives the line to a larger diet, in place of two that share a box" with scenarios {
  stock = """
    Beans,beans,12 oz,13 oz,vegetarian; halal,200,2026-01-01
    Tuna,tuna,12 oz,13 oz,low-sodium,0,
    """
  households = "general,100\nvegetarian,3\nhalal,2\nlow-sodium,500"
  expected = """
    This plan serves 105 of 605 households.

      Diet        Households  Served  Short
      general            100     100      0
      vegetarian           3       3      0
      halal                2       2      0
      low-sodium         500       0    500

    Box 1: pack 105 (100 for general, 3 for vegetarian, 2 for halal). Each weighs 0.81 lb.
      Category  Packages  Item    Size  Provides  Minimum
      Protein          1  Beans  12 oz     12 oz    12 oz

    Packages to pull from each lot:
      Item   Received    Pull  Left
      Beans  2026-01-01   105    95

    To serve 600 of 605 households, buy:
      Packages  Item   Size
           600  Tuna  12 oz

    With those purchases, pack these boxes in place of the ones above.

    New box 1: pack 600 (100 for general, 500 for low-sodium). Each weighs 0.81 lb.
      Category  Packages  Item   Size  Provides  Minimum
      Protein          1  Tuna  12 oz     12 oz    12 oz

    After buying: the line has no room for this box, but its food is set aside (3 for vegetarian, 2 for halal).
      Category  Packages  Item    Size  Provides  Minimum
      Protein          1  Beans  12 oz     12 oz    12 oz

    Packages to pull from each lot after buying:
      Item   Received    Pull  Reserve  Left
      Beans  2026-01-01     0        5   195
      Tuna   to buy       600        0     0

    Buying the listed items won't serve these:
      vegetarian (3 households): no way was found to fit them in. Raise --boxes, or list items that suit more diets.
      halal (2 households): no way was found to fit them in. Raise --boxes, or list items that suit more diets.

    """
  expect_report("Protein,12 oz", stock, households, "--boxes 1 --limit 40lb", expected)
}

test "buying may regroup the diets that share boxes" with scenarios {
  stock = """
    Rice,rice,16 oz,16 oz,gluten-free; vegetarian; dairy-free; halal,0,
    Oats,oats,12 oz,12 oz,vegetarian; dairy-free; halal; kosher,1000,2026-01-01
    Beans,beans,12 oz,12 oz,vegetarian; kosher,0,
    Tuna,tuna,12 oz,12 oz,gluten-free; dairy-free; halal; kosher,1000,2026-01-01
    """
  households = "general,76\ngluten-free,11\nvegetarian,7\ndairy-free,29\nhalal,23\nkosher,22"
  expected = """
    This plan serves 150 of 168 households.

      Diet         Households  Served  Short
      general              76      76      0
      gluten-free          11       0     11
      vegetarian            7       0      7
      dairy-free           29      29      0
      halal                23      23      0
      kosher               22      22      0

    Box 1: pack 150 (76 for general, 29 for dairy-free, 23 for halal, 22 for kosher). Each weighs 1.5 lb.
      Category  Packages  Item   Size  Provides  Minimum
      Grains           1  Oats  12 oz     12 oz    12 oz
      Protein          1  Tuna  12 oz     12 oz    12 oz

    Packages to pull from each lot:
      Item  Received    Pull  Left
      Oats  2026-01-01   150   850
      Tuna  2026-01-01   150   850

    To close the shortfall, buy:
      Packages  Item    Size
            63  Rice   16 oz
           105  Beans  12 oz

    With those purchases, pack these boxes in place of the ones above.

    New box 1: pack 105 (76 for general, 7 for vegetarian, 22 for kosher). Each weighs 1.5 lb.
      Category  Packages  Item    Size  Provides  Minimum
      Grains           1  Oats   12 oz     12 oz    12 oz
      Protein          1  Beans  12 oz     12 oz    12 oz

    New box 2: pack 63 (11 for gluten-free, 29 for dairy-free, 23 for halal). Each weighs 1.75 lb.
      Category  Packages  Item   Size  Provides  Minimum
      Grains           1  Rice  16 oz     16 oz    12 oz
      Protein          1  Tuna  12 oz     12 oz    12 oz

    Packages to pull from each lot after buying:
      Item   Received    Pull  Left
      Rice   to buy        63     0
      Oats   2026-01-01   105   895
      Beans  to buy       105     0
      Tuna   2026-01-01    63   937

    """
  expect_report(
    "Grains,12 oz\nProtein,12 oz",
    stock,
    households,
    "--boxes 2 --limit 40lb",
    expected,
  )
}

test "the order tops up the sizes in stock, whatever else is listed" with scenarios {
  stock = """
    Rice 5,rice,5 oz,6 oz,,550,2026-01-01
    Rice 6,rice,6 oz,7 oz,,1250,2026-01-01
    Rice 10,rice,10 oz,11 oz,,160,2026-01-01
    Rice 20,rice,20 oz,21 oz,,0,
    """
  households = "general,100"
  expected = """
    This plan serves 83 of 100 households.

      Diet     Households  Served  Short
      general         100      83     17

    Box 1: pack 83 (83 for general). Each weighs 9.5 lb.
      Category  Packages  Item      Size  Provides  Minimum
      Grains           6  Rice 5    5 oz    130 oz   128 oz
                      15  Rice 6    6 oz
                       1  Rice 10  10 oz

    Packages to pull from each lot:
      Item     Received     Pull  Left
      Rice 5   2026-01-01    498    52
      Rice 6   2026-01-01  1,245     5
      Rice 10  2026-01-01     83    77

    To close the shortfall, buy:
      Packages  Item      Size
            50  Rice 5    5 oz
            50  Rice 6    6 oz
            40  Rice 10  10 oz

    With those purchases, pack these boxes in place of the ones above.

    New box 1: pack 100 (100 for general). Each weighs 9.31 lb.
      Category  Packages  Item      Size  Provides  Minimum
      Grains           6  Rice 5    5 oz    128 oz   128 oz
                      13  Rice 6    6 oz
                       2  Rice 10  10 oz

    Packages to pull from each lot after buying:
      Item     Received     Pull  Left
      Rice 5   2026-01-01    550     0
      Rice 5   to buy         50     0
      Rice 6   2026-01-01  1,250     0
      Rice 6   to buy         50     0
      Rice 10  2026-01-01    160     0
      Rice 10  to buy         40     0

    """
  expect_report("Grains,128 oz", stock, households, "--boxes 1 --limit 40lb", expected)
}

test "reserved food stays reserved after buying, if its households still have no box" {
  stock = [lot("rice", 12, 50), lot("tofu", 12, 99, "veg"), lot("tuna", 12, 10, "gf")]
  given = warehouse(stock, "general,50 gf,10 veg,10", 1)
  reserved: List<Text> = ["[0, 10, 0]: 1 rice 12, 1 tuna 12"]
  expect planned(given) == (["[30, 0, 10]: 1 rice 12, 1 tofu 12"], reserved)
  expect remedied(given) == ([20, 0, 0], ["[50, 0, 10]: 1 rice 12, 1 tofu 12"], reserved)
}

test "a diet keeps its food if buying gives its place on the line to a larger one" {
  stock = [lot("rice", 12, 30), lot("tofu", 12, 0, "veg"), lot("tuna", 12, 99, "gf")]
  given = warehouse(stock, "general,20 gf,4 veg,10", 1)
  expect planned(given) == (["[20, 4, 0]: 1 rice 12, 1 tuna 12"], [])
  expect remedied(given)
    == ([4, 30, 0], ["[20, 0, 10]: 1 rice 12, 1 tofu 12"], ["[0, 4, 0]: 1 rice 12, 1 tuna 12"])
}

test "a diet whose design had swaps keeps its food after buying, one table for each mix" {
  stock = [
    lot("rice", 12, 3, "gf"),
    lot("oats", 12, 2, "gf"),
    lot("pasta", 12, 9, "veg"),
    lot("tofu", 12, 0, "veg"),
    lot("tuna", 12, 5, "gf"),
  ]
  given = warehouse(stock, "gf,5 veg,9", 1, max_swaps: 1)
  expect planned(given) == (["[5, 0]: 1 rice 12 in 3 or 1 oats 12 in 2, 1 tuna 12"], [])
  expect remedied(given)?.2 == ["[2, 0]: 1 oats 12, 1 tuna 12", "[3, 0]: 1 rice 12, 1 tuna 12"]
}

test "food that's kept after buying is today's, even if that changed for a waiting diet" {
  stock = [
    lot("rice", 12, 10, received: "2025-01-01"),
    lot("oats", 12, 4, "gf"),
    lot("tofu", 12, 0, "veg"),
    lot("tuna", 12, 4, "gf"),
  ]
  given = warehouse(stock, "gf,4 veg,10", 1)
  gluten_free: List<Text> = ["[4, 0]: 1 oats 12, 1 tuna 12"]
  expect planned(given) == (gluten_free, [])
  expect remedied(given) == ([0, 0, 10, 0], ["[0, 10]: 1 rice 12, 1 tofu 12"], gluten_free)
}
