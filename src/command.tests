// Helpers for the tests that run the real main on a simulated machine.
import server/scenarios { CommandResult, run_command, write_file }
import ./main

pub const inventory = """
  item,food,size,weight,suits,packages,received
  Rice,rice,1 lb,17 oz,gluten-free,8,2026-10-01
  Pasta,pasta,2 lb,33 oz,,13,2026-11-01
  Pasta,pasta,2 lb,33 oz,,7,2026-02-01
  Candy,candy,1 bar,2 oz,,5,2026-02-01
  Tuna,tuna,5 oz,6 oz,gluten-free,14,2026-12-01
  Chicken,chicken,10 oz,12 oz,gluten-free,14,2026-12-01
  """

const equivalents = """
  food,category,amount,counts_as
  rice,grains,1 lb,1 lb
  pasta,grains,1 lb,1 lb
  tuna,protein,1 oz,1 oz
  chicken,protein,1 oz,1 oz
  """

// The folder `in` has a small month, whose report with two designs is `full_plan`.
pub fn with_tool(scene: fn()) {
  files: [(Str, [u8])] = [
    ("in/requirements.csv", "category,minimum\ngrains,2 lb\nprotein,15 oz\n"),
    ("in/equivalents.csv", equivalents),
    ("in/inventory.csv", inventory),
    ("in/households.csv", "diet,households\ngeneral,10\ngluten-free,4\n"),
  ]
  scenarios.run(main.main, autostart: false, files: files, scene)
}

pub fn refusal(message: Str) -> CommandResult {
  CommandResult { exit_code: 2, stderr: "foodbox: {message}\n" }
}

pub const full_plan = """
  This plan serves 14 of 14 households.

    Diet         Households  Served  Short
    general              10      10      0
    gluten-free           4       4      0

  Box 1: pack 10 (10 for general). Each weighs 4.19 lb.
    Category  Packages  Item      Size  Provides  Minimum
    grains           1  Pasta     2 lb      2 lb     2 lb
    protein          1  Tuna      5 oz     15 oz    15 oz
                     1  Chicken  10 oz

  Box 2: pack 4 (4 for gluten-free). Each weighs 4.25 lb.
    Category  Packages  Item      Size  Provides  Minimum
    grains           2  Rice      1 lb      2 lb     2 lb
    protein          1  Tuna      5 oz     15 oz    15 oz
                     1  Chicken  10 oz

  Packages to pull from each lot:
    Item     Received    Pull  Left
    Rice     2026-10-01     8     0
    Pasta    2026-02-01     7     0
    Pasta    2026-11-01     3    10
    Candy    2026-02-01     0     5
    Tuna     2026-12-01    14     0
    Chicken  2026-12-01    14     0

  These weren't used, because equivalents.csv doesn't list their food:
    Candy

  """

// Each category, with its unit and its foods.
const foods: [(Str, Str, [Str])] = [
  ("Grains", "oz", ["rice", "pasta", "oats", "quinoa", "barley"]),
  ("Protein", "oz", ["tuna", "tofu", "chicken", "beans", "stew"]),
  ("Fruit", "oz", ["pears", "peaches", "plums", "raisins"]),
  ("Juice", "fl oz", ["apple juice", "grape juice"]),
]

// Returns the rows of equivalents.csv for these categories. Every food counts ounce for ounce.
fn ounce_for_ounce(minimums: Str) -> Text {
  var rates = ""
  for (category, unit, names) in foods {
    if not minimums.contains(category) { continue }
    for food in names { rates += "{food},{category},1 {unit},1 {unit}\n" }
  }

  rates
}

// Expects exactly this report. `minimums`, `stock` and `households` each have the rows of one file.
// So does `rates`, if the foods above won't do.
pub fn expect_report(
  minimums: Str,
  stock: Str,
  households: Str,
  options: Str,
  expected: Str,
  rates: Text? = none,
) {
  rows = rates else ounce_for_ounce(minimums)
  with_tool(() => {
    write_file("in/requirements.csv", "category,minimum\n{minimums}")
    write_file("in/equivalents.csv", "food,category,amount,counts_as\n{rows}")
    write_file("in/inventory.csv", "item,food,size,weight,suits,packages,received\n{stock}")
    write_file("in/households.csv", "diet,households\n{households}")
    expect run_command("in {options}") == CommandResult { stdout: expected }
  })
}
