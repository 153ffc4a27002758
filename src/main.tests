// These tests run the real main on a simulated machine.
import server/scenarios { CommandResult, run_command, start_command, write_file }

const inventory = """
  item,food,size,weight,suits,packages,received
  Rice,rice,1 lb,17 oz,gluten-free,8,2026-10-01
  Pasta,pasta,2 lb,33 oz,,13,2026-11-01
  Pasta,pasta,2 lb,33 oz,,7,2026-02-01
  Candy,candy,1 bar,2 oz,,5,2026-02-01
  Tuna,tuna,5 oz,6 oz,gluten-free,14,2026-12-01
  Chicken,chicken,10 oz,12 oz,gluten-free,14,2026-12-01
  """

const equivalents = """
  food,category,amount,counts_as
  rice,grains,1 lb,1 lb
  pasta,grains,1 lb,1 lb
  tuna,protein,1 oz,1 oz
  chicken,protein,1 oz,1 oz
  """

fn with_tool(scene: fn()) {
  files: [(Str, [u8])] = [
    ("in/requirements.csv", "category,minimum\ngrains,2 lb\nprotein,15 oz\n"),
    ("in/equivalents.csv", equivalents),
    ("in/inventory.csv", inventory),
    ("in/households.csv", "diet,households\ngeneral,10\ngluten-free,4\n"),
  ]
  scenarios.run(main, autostart: false, files: files, scene)
}

fn refusal(message: Str) -> CommandResult {
  CommandResult { exit_code: 2, stderr: "foodbox: {message}\n" }
}

const full_plan = """
  This plan serves 14 of 14 households.

    Diet         Households  Served  Short
    general              10      10      0
    gluten-free           4       4      0

  Box 1: pack 10 (10 for general). Each weighs 4.19 lb.
    Category  Packages  Item      Size  Provides  Minimum
    grains           1  Pasta     2 lb      2 lb     2 lb
    protein          1  Tuna      5 oz     15 oz    15 oz
                     1  Chicken  10 oz

  Box 2: pack 4 (4 for gluten-free). Each weighs 4.25 lb.
    Category  Packages  Item      Size  Provides  Minimum
    grains           2  Rice      1 lb      2 lb     2 lb
    protein          1  Tuna      5 oz     15 oz    15 oz
                     1  Chicken  10 oz

  Packages to pull from each lot:
    Item     Received    Pull  Left
    Rice     2026-10-01     8     0
    Pasta    2026-02-01     7     0
    Pasta    2026-11-01     3    10
    Candy    2026-02-01     0     5
    Tuna     2026-12-01    14     0
    Chicken  2026-12-01    14     0

  These weren't used, because equivalents.csv doesn't list their food:
    Candy

  """

test "it prints each box and how many to pack" with scenarios {
  with_tool(() => {
    expect run_command("in --boxes 2 --limit 40lb --empty-box 1lb")
      == CommandResult { stdout: full_plan }
  })
}

test "it shows food that's reserved for a box the line can't take" with scenarios {
  with_tool(() => {
    output = run_command("in --boxes 1 --limit 40lb").stdout
    expect output.starts_with("This plan serves 10 of 14 households.")
    expect output.contains("\n  gluten-free           4       0      4\n")
    expect output.contains("but its food is set aside (4 for gluten-free).\n")
    expect output.contains("\n  Rice     2026-10-01     0        8     0\n")
    expect output.contains("\n  Tuna     2026-12-01    10        4     0\n")
    expect not output.contains("Box 2")
  })
}

test "it says what to buy, and what to pack then" with scenarios {
  with_tool(() => {
    write_file("in/inventory.csv", inventory.replace("gluten-free,8,", "gluten-free,4,"))
    output = run_command("in --boxes 2 --limit 40lb").stdout
    expect output.starts_with("This plan serves 12 of 14 households.")
    expect output.contains(
      "To close the shortfall, buy:\n  Packages  Item  Size\n         4  Rice  1 lb\n\n"
    )
    expect output.contains("\nNew box 2: pack 4 (4 for gluten-free).")
    expect not output.contains("won't serve")
  })
}

test "it says why no purchase would serve a diet" with scenarios {
  with_tool(() => {
    expect run_command("in --boxes 2 --limit 3.2lb").stdout.ends_with(
      "won't serve these:\n  gluten-free (4 households): no box was found that suits them and "
        + "stays under the lifting limit.\n"
    )

    write_file("in/households.csv", "diet,households\ngeneral,21\nvegan,1\n")
    output = run_command("in --boxes 2 --limit 40lb").stdout
    expect output.contains("\nTo serve 21 of 22 households, buy:\n")
    expect output.contains(
      "vegan (1 household): no item that suits them counts toward grains, protein."
    )

    vegan_food =
      inventory.replace("33 oz,,", "33 oz,vegan,") + "\nMock tuna,tuna,15 oz,1 lb,vegan,0,"
    write_file("in/inventory.csv", vegan_food)
    write_file("in/households.csv", "diet,households\ngluten-free,4\nvegan,1\n")
    expect run_command("in --boxes 1 --limit 40lb").stdout
      .contains("vegan (1 household): no way was found to fit them in. Raise --boxes")
  })
}

test "wrong options are refused" with scenarios {
  with_tool(() => {
    expect run_command("in --boxes 2 --limit 40")
      == refusal("--limit should be a weight in oz, lb, g or kg, as in 40lb")
    expect run_command("in --boxes 2 --limit 1lb --empty-box 16oz")
      == refusal("--limit leaves no weight for food")
    expect run_command("in --boxes 0 --limit 40lb").exit_code == 2
    expect run_command("in --boxes 2").exit_code == 2
    expect run_command("--help").stdout.contains("usage")
  })
}

test "a missing or wrong file is refused" with scenarios {
  with_tool(() => {
    expect run_command("x --boxes 2 --limit 40lb")
      == refusal(`"x/requirements.csv": no such file or folder`)
    write_file("in/households.csv", "diet,households\n,1\n")
    expect run_command("in --boxes 2 --limit 40lb")
      == refusal("households.csv: line 2: diet is blank")
  })
}

test "a reader that goes away ends the tool with 141" with scenarios {
  with_tool(() => {
    process = start_command("in --boxes 2 --limit 40lb")
    process.close_output()
    expect process.wait_for_exit(1m) == 141
  })
}
