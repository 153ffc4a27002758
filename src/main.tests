// These tests run the real main on a simulated machine. The tests of each rule are in rules/.
import server/scenarios { CommandResult, run_command, start_command, write_file }
import ./command { full_plan, refusal, with_tool }

test "it prints each box and how many to pack" with scenarios {
  with_tool(() => {
    expect run_command("in --boxes 2 --limit 40lb --empty-box 1lb")
      == CommandResult { stdout: full_plan }
    expect run_command("in --boxes 2 --limit 40lb --empty-box 1lb --swaps 0").stdout == full_plan
  })
}

test "wrong options are refused" with scenarios {
  with_tool(() => {
    expect run_command("in --boxes 2 --limit 40")
      == refusal("--limit should be a weight in oz, lb, g or kg, as in 40lb")
    expect run_command("in --boxes 2 --limit 1lb --empty-box 16oz")
      == refusal("--limit leaves no weight for food")
    expect run_command("in --boxes 0 --limit 40lb").exit_code == 2
    for swaps in ["-1", "1.5", "two"] {
      refused = run_command("in --boxes 2 --limit 40lb --swaps {swaps}")
      expect refused.exit_code == 2 and refused.stdout == "" and refused.stderr.contains("--swaps")
    }

    expect run_command("in --boxes 2").exit_code == 2
    expect run_command("--help").stdout.contains("usage")
  })
}

test "a missing or wrong file is refused" with scenarios {
  with_tool(() => {
    expect run_command("x --boxes 2 --limit 40lb")
      == refusal(`"x/requirements.csv": no such file or folder`)
    write_file("in/households.csv", "diet,households\n,1\n")
    expect run_command("in --boxes 2 --limit 40lb")
      == refusal("households.csv: line 2: diet is blank")
  })
}

test "a reader that goes away ends the tool with 141" with scenarios {
  with_tool(() => {
    process = start_command("in --boxes 2 --limit 40lb")
    process.close_output()
    expect process.wait_for_exit(1m) == 141
  })
}

test "an option that's given twice is refused, even with the same value" with scenarios {
  (option, again) = each(
    ("--extra", "--extra Tuna"),
    ("--extra", "--extra Candy"),
    ("--boxes", "--boxes 2"),
    ("--limit", "--limit=25lb"),
    ("--empty-box", "--empty-box 1lb"),
    ("--swaps", "--swaps 0"),
    ("--effort", "--effort 1"),
  )
  once = "in --boxes 2 --limit 40lb --empty-box 1lb --swaps 0 --extra Candy --effort 1"
  with_tool(() => {
    expect run_command(once).exit_code == 0
    refused = run_command("{once} {again}")
    expect refused.exit_code == 2 and refused.stdout == ""
    expect refused.stderr.contains("{option} was given twice")
  })
}

test "columns and names may be in any order and case, and a future lot is the newest"
    with scenarios {
  rates = """
    food,category,amount,counts_as
    tuna,Protein,1 oz,1 oz
    seitan,Protein,1 oz,1 oz
    beans,Protein,1 oz,1 oz
    """
  stock = """
    Received,Packages,Item,Aisle,Food,Size,Weight,Suits
    2026-01-01,10,Tuna,4,Tuna,12 oz,13 oz,Gluten-Free
    2026-01-01,7,Seitan,2,SEITAN,12 oz,13 oz,vegetarian
    2031-01-01,3,Beans,1,beans,12 oz,14 oz,Vegetarian; gluten-free
    2026-02-01,3,beans,7,Beans,12 oz,14 oz,gluten-free; vegetarian
    """
  expected = """
    This plan serves 21 of 21 households.

      Diet                     Households  Served  Short
      gluten-free                      10      10      0
      vegetarian                        7       7      0
      gluten-free; vegetarian           4       4      0

    Box 1: pack 10 (10 for gluten-free). Each weighs 13 oz.
      Category  Packages  Item   Size  Provides  Minimum
      Protein          1  Tuna  12 oz     12 oz    12 oz

    Box 2: pack 7 (7 for vegetarian). Each weighs 13 oz.
      Category  Packages  Item     Size  Provides  Minimum
      Protein          1  Seitan  12 oz     12 oz    12 oz

    Box 3: pack 4 (4 for gluten-free; vegetarian). Each weighs 14 oz.
      Category  Packages  Item    Size  Provides  Minimum
      Protein          1  Beans  12 oz     12 oz    12 oz

    Packages to pull from each lot:
      Item    Received    Pull  Left
      Tuna    2026-01-01    10     0
      Seitan  2026-01-01     7     0
      Beans   2026-02-01     3     0
      Beans   2031-01-01     1     2

    """
  with_tool(() => {
    write_file("in/requirements.csv", "category,minimum\nProtein,12 oz\n")
    write_file("in/equivalents.csv", rates)
    write_file("in/inventory.csv", stock)
    write_file(
      "in/households.csv",
      "diet,households\ngluten-free,10\nvegetarian,7\ngluten-free; vegetarian,4\n",
    )
    expect run_command("in --boxes 3 --limit 40oz --effort 2") == CommandResult { stdout: expected }
  })
}

test "rows of one item that disagree are refused" with scenarios {
  rates = """
    food,category,amount,counts_as
    tuna,Protein,1 oz,1 oz
    """
  stock = """
    item,food,size,weight,suits,packages,received
    Tuna,tuna,12 oz,13 oz,,10,2026-01-01
    Tuna,tuna,5 oz,6 oz,,10,2026-02-01
    """
  with_tool(() => {
    write_file("in/requirements.csv", "category,minimum\nProtein,12 oz\n")
    write_file("in/equivalents.csv", rates)
    write_file("in/inventory.csv", stock)
    write_file("in/households.csv", "diet,households\ngeneral,5\n")
    expect run_command("in --boxes 1 --limit 25lb")
      == refusal("inventory.csv: line 3: Tuna has another food, size, weight or suits on line 2")
  })
}
