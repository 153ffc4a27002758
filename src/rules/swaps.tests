// Rules 11 and 12: when a design has swaps, and how they're shown.
import server/scenarios
import ../command { expect_report }
import ../input
import ../planning { planned, remedied }
import ../problem { PackingLine }
import ../samples { lot }

test "when an item runs out, another takes its place" with scenarios {
  minimums = "Grains,2 lb\nProtein,12 oz\nJuice,64 fl oz"
  stock = """
    Rice,rice,2 lb,2.05 lb,,70,2026-03-01
    Pasta,pasta,1 lb,1.05 lb,,60,2026-06-01
    Tuna,tuna,12 oz,1 lb,,100,2026-05-01
    Apple juice,apple juice,64 fl oz,4.5 lb,,60,2026-11-01
    Grape juice,grape juice,64 fl oz,4.6 lb,,40,2026-02-01
    """
  households = "general,100"
  expected = """
    This plan serves 100 of 100 households.

      Diet     Households  Served  Short
      general         100     100      0

    Box 1: pack 100 (100 for general). Each weighs at most 7.7 lb.
      Category  Packages  Item             Size  Boxes  Provides   Minimum
      Grains           1  Rice             2 lb     70      2 lb      2 lb
                    or 2  Pasta            1 lb     30
      Protein          1  Tuna            12 oz    100     12 oz     12 oz
      Juice            1  Apple juice  64 fl oz     60  64 fl oz  64 fl oz
                    or 1  Grape juice  64 fl oz     40

    Packages to pull from each lot:
      Item         Received    Pull  Left
      Rice         2026-03-01    70     0
      Pasta        2026-06-01    60     0
      Tuna         2026-05-01   100     0
      Apple juice  2026-11-01    60     0
      Grape juice  2026-02-01    40     0

    """
  expect_report(minimums, stock, households, "--boxes 1 --limit 25lb --swaps 2", expected)
}

test "a design's only swap goes where it feeds the most, before and after buying" with scenarios {
  minimums = "Grains,2 lb\nProtein,12 oz\nJuice,64 fl oz"
  stock = """
    Rice,rice,2 lb,2.05 lb,,70,2026-03-01
    Pasta,pasta,1 lb,1.05 lb,,60,2026-06-01
    Tuna,tuna,12 oz,1 lb,,100,2026-05-01
    Apple juice,apple juice,64 fl oz,4.5 lb,,60,2026-11-01
    Grape juice,grape juice,64 fl oz,4.6 lb,,40,2026-02-01
    """
  households = "general,100"
  expected = """
    This plan serves 70 of 100 households.

      Diet     Households  Served  Short
      general         100      70     30

    Box 1: pack 70 (70 for general). Each weighs at most 7.65 lb.
      Category  Packages  Item             Size  Boxes  Provides   Minimum
      Grains           1  Rice             2 lb     70      2 lb      2 lb
      Protein          1  Tuna            12 oz     70     12 oz     12 oz
      Juice            1  Apple juice  64 fl oz     30  64 fl oz  64 fl oz
                    or 1  Grape juice  64 fl oz     40

    Packages to pull from each lot:
      Item         Received    Pull  Left
      Rice         2026-03-01    70     0
      Pasta        2026-06-01     0    60
      Tuna         2026-05-01    70    30
      Apple juice  2026-11-01    30    30
      Grape juice  2026-02-01    40     0

    To close the shortfall, buy:
      Packages  Item  Size
            30  Rice  2 lb

    With those purchases, pack these boxes in place of the ones above.

    New box 1: pack 100 (100 for general). Each weighs at most 7.65 lb.
      Category  Packages  Item             Size  Boxes  Provides   Minimum
      Grains           1  Rice             2 lb    100      2 lb      2 lb
      Protein          1  Tuna            12 oz    100     12 oz     12 oz
      Juice            1  Apple juice  64 fl oz     60  64 fl oz  64 fl oz
                    or 1  Grape juice  64 fl oz     40

    Packages to pull from each lot after buying:
      Item         Received    Pull  Left
      Rice         2026-03-01    70     0
      Rice         to buy        30     0
      Pasta        2026-06-01     0    60
      Tuna         2026-05-01   100     0
      Apple juice  2026-11-01    60     0
      Grape juice  2026-02-01    40     0

    """
  expect_report(minimums, stock, households, "--boxes 1 --limit 25lb --swaps 1", expected)
}

test "a slot may have three choices, beside food that every box gets" with scenarios {
  minimums = "Fruit,30 oz"
  stock = """
    Pears,pears,15 oz,17 oz,,3,2026-05-01
    Peaches,peaches,16 oz,18 oz,,10,2026-05-01
    Plums,plums,14 oz,16 oz,,4,2026-05-01
    Raisins,raisins,8 oz,9 oz,,6,2026-05-01
    """
  households = "general,10"
  expected = """
    This plan serves 10 of 10 households.

      Diet     Households  Served  Short
      general          10      10      0

    Box 1: pack 10 (10 for general). Each weighs at most 36 oz.
      Category  Packages  Item      Size  Boxes  Provides  Minimum
      Fruit            1  Pears    15 oz      3     30 oz    30 oz
                    or 1  Plums    14 oz      4
                    or 2  Raisins   8 oz      3
                       1  Peaches  16 oz     10

    Packages to pull from each lot:
      Item     Received    Pull  Left
      Pears    2026-05-01     3     0
      Peaches  2026-05-01    10     0
      Plums    2026-05-01     4     0
      Raisins  2026-05-01     6     0

    """
  expect_report(minimums, stock, households, "--boxes 1 --limit 400oz --swaps 2", expected)
}

test "a restricted diet's design may have swaps" with scenarios {
  minimums = "Grains,16 oz\nProtein,12 oz"
  stock = """
    Rice,rice,16 oz,17 oz,gluten-free,6,2026-05-01
    Quinoa,quinoa,20 oz,21 oz,gluten-free,4,2026-05-01
    Pasta,pasta,16 oz,17 oz,,18,2026-02-01
    Barley,barley,16 oz,17 oz,,12,2026-09-01
    Tuna,tuna,12 oz,14 oz,gluten-free,40,2026-05-01
    """
  households = "general,28\ngluten-free,12"
  expected = """
    This plan serves 38 of 40 households.

      Diet         Households  Served  Short
      general              28      28      0
      gluten-free          12      10      2

    Box 1: pack 28 (28 for general). Each weighs at most 31 oz.
      Category  Packages  Item     Size  Boxes  Provides  Minimum
      Grains           1  Pasta   16 oz     18     16 oz    16 oz
                    or 1  Barley  16 oz     10
      Protein          1  Tuna    12 oz     28     12 oz    12 oz

    Box 2: pack 10 (10 for gluten-free). Each weighs at most 35 oz.
      Category  Packages  Item     Size  Boxes  Provides  Minimum
      Grains           1  Rice    16 oz      6     16 oz    16 oz
                    or 1  Quinoa  20 oz      4
      Protein          1  Tuna    12 oz     10     12 oz    12 oz

    Packages to pull from each lot:
      Item    Received    Pull  Left
      Rice    2026-05-01     6     0
      Quinoa  2026-05-01     4     0
      Pasta   2026-02-01    18     0
      Barley  2026-09-01    10     2
      Tuna    2026-05-01    38     2

    To close the shortfall, buy:
      Packages  Item   Size
             2  Rice  16 oz

    With those purchases, pack these boxes in place of the ones above.

    New box 1: pack 28 (28 for general). Each weighs at most 31 oz.
      Category  Packages  Item     Size  Boxes  Provides  Minimum
      Grains           1  Pasta   16 oz     18     16 oz    16 oz
                    or 1  Barley  16 oz     10
      Protein          1  Tuna    12 oz     28     12 oz    12 oz

    New box 2: pack 12 (12 for gluten-free). Each weighs at most 35 oz.
      Category  Packages  Item     Size  Boxes  Provides  Minimum
      Grains           1  Rice    16 oz      8     16 oz    16 oz
                    or 1  Quinoa  20 oz      4
      Protein          1  Tuna    12 oz     12     12 oz    12 oz

    Packages to pull from each lot after buying:
      Item    Received    Pull  Left
      Rice    2026-05-01     6     0
      Rice    to buy         2     0
      Quinoa  2026-05-01     4     0
      Pasta   2026-02-01    18     0
      Barley  2026-09-01    10     2
      Tuna    2026-05-01    40     0

    """
  expect_report(minimums, stock, households, "--boxes 2 --limit 400oz --swaps 1", expected)
}

test "sharing a design doesn't keep a scarce choice from a restricted diet" with scenarios {
  minimums = "Grains,16 oz\nProtein,12 oz"
  stock = """
    Rice,rice,20 oz,21 oz,gluten-free; vegetarian,25,2026-02-01
    Pasta,pasta,16 oz,17 oz,vegetarian,45,2026-09-01
    Tofu,tofu,12 oz,14 oz,vegetarian,70,2026-05-01
    Tuna,tuna,12 oz,14 oz,gluten-free,10,2026-05-01
    """
  households = "general,50\nvegetarian,20\ngluten-free,10"
  expected = """
    This plan serves 60 of 80 households.

      Diet         Households  Served  Short
      general              50      40     10
      vegetarian           20      20      0
      gluten-free          10       0     10

    Box 1: pack 60 (40 for general, 20 for vegetarian). Each weighs at most 35 oz.
      Category  Packages  Item    Size  Boxes  Provides  Minimum
      Grains           1  Rice   20 oz     15     16 oz    16 oz
                    or 1  Pasta  16 oz     45
      Protein          1  Tofu   12 oz     60     12 oz    12 oz

    Reserved: the line has no room for this box, but its food is set aside (10 for gluten-free).
      Category  Packages  Item   Size  Provides  Minimum
      Grains           1  Rice  20 oz     20 oz    16 oz
      Protein          1  Tuna  12 oz     12 oz    12 oz

    Packages to pull from each lot:
      Item   Received    Pull  Reserve  Left
      Rice   2026-02-01    15       10     0
      Pasta  2026-09-01    45        0     0
      Tofu   2026-05-01    60        0    10
      Tuna   2026-05-01     0       10     0

    To serve 70 of 80 households, buy:
      Packages  Item    Size
            10  Pasta  16 oz

    With those purchases, pack these boxes in place of the ones above.

    New box 1: pack 70 (50 for general, 20 for vegetarian). Each weighs at most 35 oz.
      Category  Packages  Item    Size  Boxes  Provides  Minimum
      Grains           1  Rice   20 oz     15     16 oz    16 oz
                    or 1  Pasta  16 oz     55
      Protein          1  Tofu   12 oz     70     12 oz    12 oz

    After buying: the line has no room for this box, but its food is set aside (10 for gluten-free).
      Category  Packages  Item   Size  Provides  Minimum
      Grains           1  Rice  20 oz     20 oz    16 oz
      Protein          1  Tuna  12 oz     12 oz    12 oz

    Packages to pull from each lot after buying:
      Item   Received    Pull  Reserve  Left
      Rice   2026-02-01    15       10     0
      Pasta  2026-09-01    45        0     0
      Pasta  to buy        10        0     0
      Tofu   2026-05-01    70        0     0
      Tuna   2026-05-01     0       10     0

    Buying the listed items won't serve these:
      gluten-free (10 households): no way was found to fit them in. Raise --boxes, or list items that suit more diets.

    """
  expect_report(minimums, stock, households, "--boxes 1 --limit 400oz --swaps 1", expected)
}

test "a swap brings up older stock, and isn't used for anything less" with scenarios {
  minimums = "Grains,16 oz\nJuice,64 fl oz"
  stock = """
    Rice,rice,16 oz,1.1 lb,,10,2026-02-01
    Pasta,pasta,16 oz,1.1 lb,,10,2026-12-01
    Apple juice,apple juice,64 fl oz,4.5 lb,,10,2026-12-01
    Grape juice,grape juice,64 fl oz,4.5 lb,,4,2026-01-05
    """
  households = "general,10"
  expected = """
    This plan serves 10 of 10 households.

      Diet     Households  Served  Short
      general          10      10      0

    Box 1: pack 10 (10 for general). Each weighs at most 5.6 lb.
      Category  Packages  Item             Size  Boxes  Provides   Minimum
      Grains           1  Rice            16 oz     10     16 oz     16 oz
      Juice            1  Apple juice  64 fl oz      6  64 fl oz  64 fl oz
                    or 1  Grape juice  64 fl oz      4

    Packages to pull from each lot:
      Item         Received    Pull  Left
      Rice         2026-02-01    10     0
      Pasta        2026-12-01     0    10
      Apple juice  2026-12-01     6     4
      Grape juice  2026-01-05     4     0

    """
  expect_report(minimums, stock, households, "--boxes 1 --limit 25lb --swaps 3", expected)
}

test "a swap isn't used if rule 6 would count both of its choices as in one general box" {
  // With the tofu in a general box, so is one of the beans, and the two make a gluten-free box.
  stock = [
    lot("rice", 12, 9, "veg"),
    lot("beans", 12, 2),
    lot("tofu", 12, 1, weight: 13),
    lot("apples", 12, 9, "veg"),
    lot("pears", 12, 9, "gf"),
  ]
  rates = [
    "rice,grains", "beans,grains", "beans,protein", "tofu,protein", "apples,fruit", "pears,fruit",
  ]
  files = input.Files {
    requirements: "category,minimum\ngrains,12 oz\nprotein,12 oz\nfruit,12 oz",
    equivalents: "food,category,amount,counts_as\n"
      + rates.map(row => "{row},1 oz,1 oz").join("\n"),
    inventory: "item,food,size,weight,suits,packages,received\n" + stock.join("\n"),
    households: "diet,households\ngeneral,1\nveg,2\ngf,1",
  }

  line = PackingLine { max_designs: 1, max_swaps: 1, lifting_limit: 2_000_000_000, empty_box: 0 }
  given = input.read_input(files, line).problem
  expect planned(given) == (["[0, 2, 0]: 1 rice 12, 1 beans 12, 1 apples 12"], [])
  expect remedied(given)?.0 == [0, 1, 0, 0, 0]
}
