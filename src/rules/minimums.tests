// Rule 1: every box meets each category's minimum, and no package counts twice.
import server/scenarios
import ../command { expect_report }

test "packages count by their equivalents, in any units" with scenarios {
  minimums = "Grains,1 kg\nProtein,40 oz\nMilk,3 qt\nFruit,10 servings"
  rates = """
    rice,Grains,1 lb,1 lb
    peanut butter,Protein,16 oz,20 oz
    dry milk,Milk,3.2 oz,32 fl oz
    raisins,Fruit,3 oz,2 servings
    """
  stock = """
    Rice,rice,500 g,520 g,,45,2026-01-01
    Peanut butter,peanut butter,18 oz,20 oz,,40,2026-01-01
    Dry milk,dry milk,9.6 oz,11 oz,,25,2026-01-01
    Raisins,raisins,8 oz,9 oz,,41,2026-01-01
    """
  households = "general,20"
  expected = """
    This plan serves 20 of 20 households.

      Diet     Households  Served  Short
      general          20      20      0

    Box 1: pack 20 (20 for general). Each weighs 3.45 kg.
      Category  Packages  Item             Size        Provides      Minimum
      Grains           2  Rice            500 g            1 kg         1 kg
      Protein          2  Peanut butter   18 oz           45 oz        40 oz
      Milk             1  Dry milk       9.6 oz            3 qt         3 qt
      Fruit            2  Raisins          8 oz  10.67 servings  10 servings

    Packages to pull from each lot:
      Item           Received    Pull  Left
      Rice           2026-01-01    40     5
      Peanut butter  2026-01-01    40     0
      Dry milk       2026-01-01    20     5
      Raisins        2026-01-01    40     1

    """
  expect_report(
    minimums,
    stock,
    households,
    "--boxes 1 --limit 10kg --empty-box 1lb",
    expected,
    rates,
  )
}

test "a food that's approved for two categories is needed for each" with scenarios {
  minimums = "Protein,16 oz\nVegetables,16 oz"
  rates = """
    beans,Protein,1 oz,1 oz
    beans,Vegetables,1 oz,1 oz
    """
  stock = """
    Beans,beans,16 oz,18 oz,,15,2026-01-01
    """
  households = "general,10"
  expected = """
    This plan serves 7 of 10 households.

      Diet     Households  Served  Short
      general          10       7      3

    Box 1: pack 7 (7 for general). Each weighs 2.25 lb.
      Category    Packages  Item    Size  Provides  Minimum
      Protein            1  Beans  16 oz     16 oz    16 oz
      Vegetables         1  Beans  16 oz     16 oz    16 oz

    Packages to pull from each lot:
      Item   Received    Pull  Left
      Beans  2026-01-01    14     1

    To close the shortfall, buy:
      Packages  Item    Size
             5  Beans  16 oz

    With those purchases, pack these boxes in place of the ones above.

    New box 1: pack 10 (10 for general). Each weighs 2.25 lb.
      Category    Packages  Item    Size  Provides  Minimum
      Protein            1  Beans  16 oz     16 oz    16 oz
      Vegetables         1  Beans  16 oz     16 oz    16 oz

    Packages to pull from each lot after buying:
      Item   Received    Pull  Left
      Beans  2026-01-01    15     0
      Beans  to buy         5     0

    """
  expect_report(minimums, stock, households, "--boxes 1 --limit 25lb", expected, rates)
}
