// The report ends by naming the labels that match no diet.
import server/scenarios { run_command, write_file }
import ../command { expect_report, full_plan, inventory, with_tool }

test "a misspelled label is named, and the plan is as it would have been" with scenarios {
  stock = """
    White rice,rice,12 oz,13 oz,Gluten free,10,2026-01-01
    Beans,beans,12 oz,15 oz,gluten-free,12,2026-01-01
    Brown rice,rice,12 oz,13 oz,gluten-free,0,
    """
  households = "general,10\ngluten-free,2"
  expected = """
    This plan serves 10 of 12 households.

      Diet         Households  Served  Short
      general              10      10      0
      gluten-free           2       0      2

    Box 1: pack 10 (10 for general). Each weighs 1.75 lb.
      Category  Packages  Item         Size  Provides  Minimum
      Grains           1  White rice  12 oz     12 oz    12 oz
      Protein          1  Beans       12 oz     12 oz    12 oz

    Packages to pull from each lot:
      Item        Received    Pull  Left
      White rice  2026-01-01    10     0
      Beans       2026-01-01    10     2

    To close the shortfall, buy:
      Packages  Item         Size
             2  Brown rice  12 oz

    With those purchases, pack these boxes in place of the ones above.

    New box 1: pack 10 (10 for general). Each weighs 1.75 lb.
      Category  Packages  Item         Size  Provides  Minimum
      Grains           1  White rice  12 oz     12 oz    12 oz
      Protein          1  Beans       12 oz     12 oz    12 oz

    New box 2: pack 2 (2 for gluten-free). Each weighs 1.75 lb.
      Category  Packages  Item         Size  Provides  Minimum
      Grains           1  Brown rice  12 oz     12 oz    12 oz
      Protein          1  Beans       12 oz     12 oz    12 oz

    Packages to pull from each lot after buying:
      Item        Received    Pull  Left
      White rice  2026-01-01    10     0
      Beans       2026-01-01    12     0
      Brown rice  to buy         2     0

    These labels in inventory.csv match no diet in households.csv, so check their spelling:
      gluten free (first on White rice)

    """
  expect_report(
    "Grains,12 oz\nProtein,12 oz",
    stock,
    households,
    "--boxes 2 --limit 40lb",
    expected,
  )
}

test "labels are checked for every item and against every diet" with scenarios {
  stock = """
    Beans,beans,12 oz,13 oz,Vegetarian; low-sodium; halal; gluten-free; general,20,2026-01-01
    Coffee,coffee,8 oz,9 oz,low-sodium; Kosher; vegetarian,5,2026-01-01
    """
  households = "general,10\ngluten-free; vegetarian,2\nhalal,0"
  expected = """
    This plan serves 12 of 12 households.

      Diet                     Households  Served  Short
      general                          10      10      0
      gluten-free; vegetarian           2       2      0
      halal                             0       0      0

    Box 1: pack 12 (10 for general, 2 for gluten-free; vegetarian). Each weighs 0.81 lb.
      Category  Packages  Item    Size  Provides  Minimum
      Protein          1  Beans  12 oz     12 oz    12 oz

    Packages to pull from each lot:
      Item    Received    Pull  Left
      Beans   2026-01-01    12     8
      Coffee  2026-01-01     0     5

    These weren't used, because equivalents.csv doesn't list their food:
      Coffee

    These labels in inventory.csv match no diet in households.csv, so check their spelling:
      kosher (first on Coffee)
      low-sodium (first on Beans)

    """
  expect_report("Protein,12 oz", stock, households, "--boxes 1 --limit 40lb", expected)
}

test "any label that no diet has is named, and changes nothing else" with scenarios {
  // Each is as it's typed and as it's shown, in alphabetical order.
  slips: [(Str, Str)] = [
    ("\u{c9}picé", "épicé"),
    ("Gluten Free ", "gluten free"),
    ("gluten-fre", "gluten-fre"),
    ("low\u{1b}salt", "low\u{fffd}salt"),
  ]
  chosen = each(1..16)
  var typed = "general", named = ""
  for at, (label, shown) in slips {
    if (chosen >> at) % 2 == 0 { continue }
    typed = "{label};{typed}"
    named += "  {shown} (first on Candy)\n"
  }

  with_tool(() => {
    labeled = inventory
      .replace("2 oz,,5", "2 oz,{typed},5")
      .replace("12 oz,gluten-free", "12 oz,{typed};GLUTEN-FREE")
    write_file("in/inventory.csv", labeled)
    expect run_command("in --boxes 2 --limit 40lb --empty-box 1lb").stdout
      == full_plan
        + "\nThese labels in inventory.csv match no diet in households.csv, so check their "
        + "spelling:\n{named}"
  })
}
