// Rule 13, and which boxes get an extra.
import server/scenarios { CommandResult, run_command, write_file }
import ../command { expect_report, full_plan, inventory, refusal, with_tool }

test "an extra goes in every box, from its oldest lot first" with scenarios {
  stock = """
    Rice,rice,2 lb,2.05 lb,gluten-free; vegetarian,1200,2026-03-01
    Tuna,tuna,12 oz,1 lb,gluten-free,1200,2026-05-01
    Coffee,coffee,8 oz,0.6 lb,gluten-free; vegetarian,700,2026-09-01
    Coffee,coffee,8 oz,0.6 lb,gluten-free; vegetarian,900,2026-02-01
    """
  households = "general,1200"
  expected = """
    This plan serves 1,200 of 1,200 households.

      Diet     Households  Served  Short
      general       1,200   1,200      0

    Box 1: pack 1,200 (1,200 for general). Each weighs 3.65 lb.
      Category  Packages  Item   Size  Provides  Minimum
      Grains           1  Rice   2 lb      2 lb     2 lb
      Protein          1  Tuna  12 oz     12 oz    12 oz
      Extra: 1 Coffee (8 oz) in 1,200 of these boxes.

    Packages to pull from each lot:
      Item    Received     Pull  Left
      Rice    2026-03-01  1,200     0
      Tuna    2026-05-01  1,200     0
      Coffee  2026-02-01    900     0
      Coffee  2026-09-01    300   400

    These labels in inventory.csv match no diet in households.csv, so check their spelling:
      gluten-free (first on Rice)
      vegetarian (first on Rice)

    """
  expect_report(
    "Grains,2 lb\nProtein,12 oz",
    stock,
    households,
    "--boxes 1 --limit 25lb --extra coffee",
    expected,
  )
}

test "when an extra runs out, the later boxes go without" with scenarios {
  stock = """
    Rice,rice,2 lb,2.05 lb,gluten-free; vegetarian,100,2026-03-01
    Tuna,tuna,12 oz,1 lb,gluten-free,70,2026-05-01
    Beans,beans,12 oz,0.8 lb,gluten-free; vegetarian,30,2026-04-01
    Coffee,coffee,8 oz,0.6 lb,gluten-free; vegetarian,82,2026-06-01
    Tea,tea,4 oz,0.3 lb,,50,2026-07-01
    """
  households = "general,70\nvegetarian,30"
  expected = """
    This plan serves 100 of 100 households.

      Diet        Households  Served  Short
      general             70      70      0
      vegetarian          30      30      0

    Box 1: pack 70 (70 for general). Each weighs 3.65 lb.
      Category  Packages  Item   Size  Provides  Minimum
      Grains           1  Rice   2 lb      2 lb     2 lb
      Protein          1  Tuna  12 oz     12 oz    12 oz
      Extra: 1 Coffee (8 oz) in 70 of these boxes.

    Box 2: pack 30 (30 for vegetarian). Each weighs at most 3.45 lb.
      Category  Packages  Item    Size  Provides  Minimum
      Grains           1  Rice    2 lb      2 lb     2 lb
      Protein          1  Beans  12 oz     12 oz    12 oz
      Extra: 1 Coffee (8 oz) in 12 of these boxes.

    Packages to pull from each lot:
      Item    Received    Pull  Left
      Rice    2026-03-01   100     0
      Tuna    2026-05-01    70     0
      Beans   2026-04-01    30     0
      Coffee  2026-06-01    82     0
      Tea     2026-07-01     0    50

    These weren't used, because equivalents.csv doesn't list their food:
      Tea

    These labels in inventory.csv match no diet in households.csv, so check their spelling:
      gluten-free (first on Rice)

    """
  expect_report(
    "Grains,2 lb\nProtein,12 oz",
    stock,
    households,
    "--boxes 2 --limit 25lb --extra Coffee",
    expected,
  )
}

test "an extra leaves reserved food alone, and may be something that the box holds" with scenarios {
  stock = """
    Rice,rice,2 lb,2.05 lb,gluten-free; vegetarian,80,2026-03-01
    Rice,rice,2 lb,2.05 lb,gluten-free; vegetarian,30,2026-08-01
    Tuna,tuna,12 oz,1 lb,gluten-free,70,2026-05-01
    Beans,beans,12 oz,0.8 lb,gluten-free; vegetarian,5,2026-04-01
    """
  households = "general,70\nvegetarian,5"
  expected = """
    This plan serves 70 of 75 households.

      Diet        Households  Served  Short
      general             70      70      0
      vegetarian           5       0      5

    Box 1: pack 70 (70 for general). Each weighs at most 5.1 lb.
      Category  Packages  Item   Size  Provides  Minimum
      Grains           1  Rice   2 lb      2 lb     2 lb
      Protein          1  Tuna  12 oz     12 oz    12 oz
      Extra: 1 Rice (2 lb) in 35 of these boxes.

    Reserved: the line has no room for this box, but its food is set aside (5 for vegetarian).
      Category  Packages  Item    Size  Provides  Minimum
      Grains           1  Rice    2 lb      2 lb     2 lb
      Protein          1  Beans  12 oz     12 oz    12 oz

    Packages to pull from each lot:
      Item   Received    Pull  Reserve  Left
      Rice   2026-03-01    80        0     0
      Rice   2026-08-01    25        5     0
      Tuna   2026-05-01    70        0     0
      Beans  2026-04-01     0        5     0

    To close the shortfall, buy:
      Packages  Item    Size
            70  Beans  12 oz

    With those purchases, pack these boxes in place of the ones above.

    New box 1: pack 75 (70 for general, 5 for vegetarian). Each weighs at most 4.9 lb.
      Category  Packages  Item    Size  Provides  Minimum
      Grains           1  Rice    2 lb      2 lb     2 lb
      Protein          1  Beans  12 oz     12 oz    12 oz
      Extra: 1 Rice (2 lb) in 35 of these boxes.

    Packages to pull from each lot after buying:
      Item   Received    Pull  Left
      Rice   2026-03-01    80     0
      Rice   2026-08-01    30     0
      Tuna   2026-05-01     0    70
      Beans  2026-04-01     5     0
      Beans  to buy        70     0

    These labels in inventory.csv match no diet in households.csv, so check their spelling:
      gluten-free (first on Rice)

    """
  expect_report(
    "Grains,2 lb\nProtein,12 oz",
    stock,
    households,
    "--boxes 1 --limit 25lb --extra Rice",
    expected,
  )
}

test "the new boxes get their extras from the same stock" with scenarios {
  stock = """
    Rice,rice,2 lb,2.05 lb,gluten-free; vegetarian,60,2026-03-01
    Tuna,tuna,12 oz,1 lb,gluten-free,100,2026-05-01
    Coffee,coffee,8 oz,0.6 lb,gluten-free; vegetarian,80,2026-06-01
    """
  households = "general,100"
  expected = """
    This plan serves 60 of 100 households.

      Diet     Households  Served  Short
      general         100      60     40

    Box 1: pack 60 (60 for general). Each weighs 3.65 lb.
      Category  Packages  Item   Size  Provides  Minimum
      Grains           1  Rice   2 lb      2 lb     2 lb
      Protein          1  Tuna  12 oz     12 oz    12 oz
      Extra: 1 Coffee (8 oz) in 60 of these boxes.

    Packages to pull from each lot:
      Item    Received    Pull  Left
      Rice    2026-03-01    60     0
      Tuna    2026-05-01    60    40
      Coffee  2026-06-01    60    20

    To close the shortfall, buy:
      Packages  Item  Size
            40  Rice  2 lb

    With those purchases, pack these boxes in place of the ones above.

    New box 1: pack 100 (100 for general). Each weighs at most 3.65 lb.
      Category  Packages  Item   Size  Provides  Minimum
      Grains           1  Rice   2 lb      2 lb     2 lb
      Protein          1  Tuna  12 oz     12 oz    12 oz
      Extra: 1 Coffee (8 oz) in 80 of these boxes.

    Packages to pull from each lot after buying:
      Item    Received    Pull  Left
      Rice    2026-03-01    60     0
      Rice    to buy        40     0
      Tuna    2026-05-01   100     0
      Coffee  2026-06-01    80     0

    These labels in inventory.csv match no diet in households.csv, so check their spelling:
      gluten-free (first on Rice)
      vegetarian (first on Rice)

    """
  expect_report(
    "Grains,2 lb\nProtein,12 oz",
    stock,
    households,
    "--boxes 1 --limit 25lb --extra Coffee",
    expected,
  )
}

test "nothing is bought for an extra" with scenarios {
  stock = """
    Rice,rice,2 lb,2.05 lb,gluten-free; vegetarian,60,2026-03-01
    Tuna,tuna,12 oz,1 lb,gluten-free,100,2026-05-01
    Coffee,coffee,8 oz,0.6 lb,gluten-free; vegetarian,80,2026-06-01
    """
  households = "general,100"
  expected = """
    This plan serves 60 of 100 households.

      Diet     Households  Served  Short
      general         100      60     40

    Box 1: pack 60 (60 for general). Each weighs at most 4.05 lb.
      Category  Packages  Item   Size  Provides  Minimum
      Grains           1  Rice   2 lb      2 lb     2 lb
      Protein          1  Tuna  12 oz     12 oz    12 oz
      Extra: 1 Tuna (12 oz) in 40 of these boxes.

    Packages to pull from each lot:
      Item    Received    Pull  Left
      Rice    2026-03-01    60     0
      Tuna    2026-05-01   100     0
      Coffee  2026-06-01     0    80

    These weren't used, because equivalents.csv doesn't list their food:
      Coffee

    To close the shortfall, buy:
      Packages  Item  Size
            40  Rice  2 lb

    With those purchases, pack these boxes in place of the ones above.

    New box 1: pack 100 (100 for general). Each weighs 3.05 lb.
      Category  Packages  Item   Size  Provides  Minimum
      Grains           1  Rice   2 lb      2 lb     2 lb
      Protein          1  Tuna  12 oz     12 oz    12 oz

    Packages to pull from each lot after buying:
      Item    Received    Pull  Left
      Rice    2026-03-01    60     0
      Rice    to buy        40     0
      Tuna    2026-05-01   100     0
      Coffee  2026-06-01     0    80

    These labels in inventory.csv match no diet in households.csv, so check their spelling:
      gluten-free (first on Rice)
      vegetarian (first on Rice)

    """
  expect_report(
    "Grains,2 lb\nProtein,12 oz",
    stock,
    households,
    "--boxes 1 --limit 25lb --extra Tuna",
    expected,
  )
}

test "an extra isn't a swap" with scenarios {
  stock = """
    Rice,rice,2 lb,2.05 lb,gluten-free; vegetarian,70,2026-03-01
    Pasta,pasta,1 lb,1.05 lb,,60,2026-06-01
    Tuna,tuna,12 oz,1 lb,gluten-free,100,2026-05-01
    Coffee,coffee,8 oz,0.6 lb,gluten-free; vegetarian,100,2026-06-01
    """
  households = "general,100"
  expected = """
    This plan serves 100 of 100 households.

      Diet     Households  Served  Short
      general         100     100      0

    Box 1: pack 100 (100 for general). Each weighs at most 3.7 lb.
      Category  Packages  Item    Size  Boxes  Provides  Minimum
      Grains           1  Rice    2 lb     70      2 lb     2 lb
                    or 2  Pasta   1 lb     30
      Protein          1  Tuna   12 oz    100     12 oz    12 oz
      Extra: 1 Coffee (8 oz) in 100 of these boxes.

    Packages to pull from each lot:
      Item    Received    Pull  Left
      Rice    2026-03-01    70     0
      Pasta   2026-06-01    60     0
      Tuna    2026-05-01   100     0
      Coffee  2026-06-01   100     0

    These labels in inventory.csv match no diet in households.csv, so check their spelling:
      gluten-free (first on Rice)
      vegetarian (first on Rice)

    """
  expect_report(
    "Grains,2 lb\nProtein,12 oz",
    stock,
    households,
    "--boxes 1 --limit 25lb --swaps 1 --extra Coffee",
    expected,
  )
}

test "an extra that's all in the boxes already changes nothing" with scenarios {
  stock = """
    Rice,rice,2 lb,2.05 lb,gluten-free; vegetarian,50,2026-03-01
    Tuna,tuna,12 oz,1 lb,gluten-free,50,2026-05-01
    Coffee,coffee,8 oz,0.6 lb,gluten-free; vegetarian,20,2026-06-01
    """
  households = "general,50"
  expected = """
    This plan serves 50 of 50 households.

      Diet     Households  Served  Short
      general          50      50      0

    Box 1: pack 50 (50 for general). Each weighs 3.05 lb.
      Category  Packages  Item   Size  Provides  Minimum
      Grains           1  Rice   2 lb      2 lb     2 lb
      Protein          1  Tuna  12 oz     12 oz    12 oz

    Packages to pull from each lot:
      Item    Received    Pull  Left
      Rice    2026-03-01    50     0
      Tuna    2026-05-01    50     0
      Coffee  2026-06-01     0    20

    These weren't used, because equivalents.csv doesn't list their food:
      Coffee

    These labels in inventory.csv match no diet in households.csv, so check their spelling:
      gluten-free (first on Rice)
      vegetarian (first on Rice)

    """
  expect_report(
    "Grains,2 lb\nProtein,12 oz",
    stock,
    households,
    "--boxes 1 --limit 25lb --extra Rice",
    expected,
  )
}

test "an extra has to be the name of an item" with scenarios {
  with_tool(() => {
    write_file("in/inventory.csv", inventory + "\nHouse blend,coffee,8 oz,9 oz,,5,2026-02-01")
    name = each("Cocoa", "coffee", "House")
    expect run_command("in --boxes 1 --limit 25lb --extra {name}")
      == refusal("--extra should be an item in inventory.csv, but is \"{name}\"")
  })
}

test "an extra that no box gets leaves the report as it was" with scenarios {
  with_tool(() => {
    options = "in --boxes 2 --empty-box 1lb"
    write_file("in/inventory.csv", inventory + "\nBasmati,rice,1 lb,17 oz,,0,")
    expect run_command("{options} --limit 40lb --extra basmati")
      == CommandResult { stdout: full_plan }

    // The general box would reach the limit, and the candy isn't gluten-free.
    expect run_command("{options} --limit 4.3125lb --extra candy")
      == CommandResult { stdout: full_plan }
  })
}

test "an extra that only the new boxes get isn't named as unused" with scenarios {
  with_tool(() => {
    no_protein = inventory.replace("gluten-free,14,", "gluten-free,0,")
    write_file("in/inventory.csv", no_protein)
    output = run_command("in --boxes 2 --limit 40lb --extra CANDY").stdout
    expect output.starts_with("This plan serves 0 of 14 households.")
    expect output.contains("\n  Extra: 1 Candy (1 bar) in 5 of these boxes.\n")
    expect not output.contains("These weren't used")
  })
}

test "designs that can't take an extra are passed over" with scenarios {
  minimums = "Protein,12 oz"
  stock = """
    Stew,stew,12 oz,19 oz,,30,2026-01-01
    Tuna,tuna,12 oz,13 oz,gluten-free,20,2026-01-01
    Beans,beans,12 oz,14 oz,vegetarian,10,2026-01-01
    Crackers,crackers,8 oz,9 oz,vegetarian,40,2026-01-01
    """
  households = "general,30\ngluten-free,20\nvegetarian,10"
  expected = """
    This plan serves 60 of 60 households.

      Diet         Households  Served  Short
      general              30      30      0
      gluten-free          20      20      0
      vegetarian           10      10      0

    Box 1: pack 30 (30 for general). Each weighs 19 oz.
      Category  Packages  Item   Size  Provides  Minimum
      Protein          1  Stew  12 oz     12 oz    12 oz

    Box 2: pack 20 (20 for gluten-free). Each weighs 13 oz.
      Category  Packages  Item   Size  Provides  Minimum
      Protein          1  Tuna  12 oz     12 oz    12 oz

    Box 3: pack 10 (10 for vegetarian). Each weighs 23 oz.
      Category  Packages  Item    Size  Provides  Minimum
      Protein          1  Beans  12 oz     12 oz    12 oz
      Extra: 1 Crackers (8 oz) in 10 of these boxes.

    Packages to pull from each lot:
      Item      Received    Pull  Left
      Stew      2026-01-01    30     0
      Tuna      2026-01-01    20     0
      Beans     2026-01-01    10     0
      Crackers  2026-01-01    10    30

    """
  expect_report(minimums, stock, households, "--boxes 3 --limit 28oz --extra Crackers", expected)
}
