fn files() -> Files {
  Files {
    requirements: "category,minimum\nGrains,2 lb\nprotein,37 oz\n",
    equivalents: """
      food,category,amount,counts_as
      rice,grains,1 lb,1 lb
      beans,protein,1 lb,24 oz
      beans,grains,2 lb,1 lb
      tuna,protein,1 oz,1 oz
      """,
    inventory: """
      item,food,size,weight,suits,packages,received
      Rice,Rice,8 oz,9 oz,vegan; gluten-free,10,2026-12-01
      Beans,beans,16 oz,1 lb,vegan,7,2026-01-01
      RICE,rice,0.5 lb,9 oz,gluten-free; vegan,5,2026-03-01
      Tuna,tuna,13 oz,1 lb,gluten-free,0,
      Rice sack,rice,5 lb,5 lb,,1,2026-01-01
      Candy,candy,1 bar,2 oz,,3,2026-01-01
      """,
    households: "diet,households\nGeneral,10\nvegan,2\nVegan; gluten-free,1\n",
  }
}

const any_line = PackingLine { max_designs: 2, lifting_limit: 1, empty_box: 0 }

fn read(files: Files) -> Problem { read_input(files, any_line).problem }

// Returns the complaint that follows from replacing some text, in whichever file has it.
fn complaint(before: Str, after: Str) -> Text {
  good = files()
  _ = read(Files {
    requirements: good.requirements.replace(before, after),
    equivalents: good.equivalents.replace(before, after),
    inventory: good.inventory.replace(before, after),
    households: good.households.replace(before, after),
  }) catch e {
    return e.message
  }

  "none"
}

test "rows with one name are lots of one item, oldest first" {
  items = read(files()).items
  expect items.map(item => item.name) == ["Rice", "Beans", "Tuna", "Rice sack", "Candy"]
  expect items.map(item => item.stock()) == [15, 7, 0, 1, 3]
  expect items[0].lots.map(lot => lot.packages) == [5, 10]
  expect items[0].food == items[3].food and items[0].food != items[1].food
}

test "an item suits a diet only if it's marked for each of its restrictions" {
  given = read(files())
  expect given.diets.map(diet => diet.is_restricted) == [false, true, true]
  expect given.items[0].suits == [true, true, true]
  expect given.items[1].suits == [true, true, false]
  expect given.items[3].suits == [true, false, false]
}

test "labels match as whole names, whatever their case, order and spacing" {
  marked: [Str] = ["nut", "Nut-Free ", " CAF\u{c9}", "low sodium"]
  needed: [Str] = ["NUT", "nut-free", "cafe\u{301}", " Low Sodium"]
  (marks, needs) = (each(0..16), each(1..16))
  suits = [3, 2, 1, 0].filter(at => (marks >> at) % 2 == 1).map(at => marked[at]).join(",")
  diet = [0, 1, 2, 3].filter(at => (needs >> at) % 2 == 1).map(at => needed[at]).join(";")
  inventory = "item,food,size,weight,suits,packages,received\nRice,rice,1 lb,1 lb,\"{suits}\",0,"
  given = read(Files { ..files(), inventory, households: "diet,households\n{diet},1" })
  expect given.diets[0].is_restricted
  expect given.items[0].suits == [(marks & needs) == needs]
}

test "the word general lifts no restriction" {
  inventory = files().inventory.replace("5 lb,,", "5 lb,general,")
  given = read(Files { ..files(), inventory, households: "diet,households\ngeneral; vegan,1" })
  expect given.diets[0].is_restricted and given.items[3].suits == [false]
}

test "packages add up to a minimum exactly" {
  given = read(files())
  grains = given.categories[0].parts
  expect given.items.map(item => item.worth[0].parts) == [grains / 4, grains / 4, 0, grains, 0]
  expect given.items[3].worth[0].share == 2.5
  expect given.items[1].worth[1].parts + given.items[2].worth[1].parts == given.categories[1].parts
}

test "packages that are worth a minimum's parts really meet it" (sizes: [u16; 6], minimum: u16) {
  var inventory = "item,food,size,weight,suits,packages,received\n"
  for index, size in sizes { inventory += "{index},f{index},1 oz,1 oz,,1,2027-01-01\n" }
  var equivalents = "food,category,amount,counts_as\n"
  for index, size in sizes { equivalents += "f{index},c,{Int(size) + 1} oz,5000 cups\n" }
  requirements = "category,minimum\nc,{Int(minimum) + 1} cups\n"
  given = read(Files { ..files(), requirements, equivalents, inventory })

  parts = i128(given.categories[0].parts)
  for index, size in sizes {
    exact = parts * 5000 / ((i128(size) + 1) * (i128(minimum) + 1))
    expect i128(given.items[index].worth[0].parts) == min(exact, parts)
  }
}

test "each mistake is reported with its file and line" {
  expect complaint("protein,37", "grains,37") == "requirements.csv: line 3: grains is listed twice"
  expect complaint("Grains,2 lb\nprotein,37 oz\n", "") == "requirements.csv: no category is listed"
  expect complaint("tuna,protein", "tuna,fish")
    == `equivalents.csv: line 5: category should be one from requirements.csv, but is "fish"`
  expect complaint("24 oz", "2 cups")
    == `equivalents.csv: line 3: counts_as should be in a unit that converts to oz, but is "2 cups"`
  expect complaint("beans,grains", "Beans,protein")
    == "equivalents.csv: line 4: Beans is listed twice for protein"
  expect complaint("13 oz", "1 can")
    == `inventory.csv: line 5: size should be in a unit that converts to oz, but is "1 can"`
  expect complaint("13 oz", "13 lb")
    == `inventory.csv: line 5: weight should be at least the package's size, but is "1 lb"`
  expect complaint("bar,2 oz", "bar,2 cups")
    == `inventory.csv: line 7: weight should be in oz, lb, g or kg, but is "2 cups"`
  expect complaint("13 oz", "0.0001 g").contains("line 5: a box would need over a million")
  expect complaint("vegan,2", "gluten-free; vegan,2")
    == "households.csv: line 4: Vegan; gluten-free is listed twice"
  expect complaint("vegan,2", ";,2").starts_with("households.csv: line 3: diet should be general")
}

test "lots of one item have to agree" {
  (before, after) = each(
    ("0.5 lb", "0.4 lb"),
    ("lb,9 oz", "lb,10 oz"),
    ("RICE,rice", "RICE,beans"),
    ("gluten-free; vegan,5", "vegan,5"),
  )
  expect complaint(before, after)
    == "inventory.csv: line 4: RICE has another food, size, weight or suits on line 2"
}

test "a damaged file is read or refused, and never crashes" (before: Char, after: Text) {
  _ = complaint("{before}", after)
}

test "an item is found by its whole name, whatever the case" {
  var given = files()
  given.inventory += "\nCafé,coffee,8 oz,9 oz,,1,2026-01-01"
  given.inventory += "\nIced\ttea,tea,8 oz,9 oz,,1,2026-01-01"
  month = read_input(given, any_line)
  expect month.find_item(each("rice", " RICE ")) == 0
  expect month.find_item("tuna") == 2
  expect month.find_item("rice sack") == 3
  expect month.find_item("CAFÉ") == 5
  expect month.find_item("iced\ttea") == 6
  expect month.find_item(each("", "sack", "cafe", "coffee")) is none
}
