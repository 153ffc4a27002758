fn cell(text: Str) -> Row {
  Row { file: "a.csv", line: 2, cells: Map.of_pairs([("x", "{text}")]) }
}

test "a spreadsheet's export is read, with its extra columns and blank rows" {
  found = rows("a.csv", "\u{feff}Note, Item ,,\r\n,,,\r\nhi,\" Beans, dry \",,\r\n", ["item"])
  expect found.map(row => (row.line, "{row.name("item")}")) == [(3, "Beans, dry")]
}

test "a missing column or a broken row is reported" {
  expect rows("a.csv", each("", "size\n1\n"), ["item"]) fails Mistake {
    message: "a.csv: the first row has no column named item",
  }

  expect rows("a.csv", each("item\na,b\n", "item\n\"a\n", "item,Item\n"), ["item"]) fails Mistake {
    ..,
  }
}

test "a wrong cell is reported with its place" {
  expect cell("1.5").count("x") fails Mistake {
    message: "a.csv: line 2: x should be a whole number from 0 to 100000000, but is \"1.5\"",
  }

  expect cell(each("", "-1", "100000001", "99999999999999999999999")).count("x") fails Mistake {
    ..,
  }

  expect cell(each("", "2027-02-30", "1/2/27")).date("x") fails Mistake { .. }
  expect cell(each("", "0 oz", "12")).quantity("x") fails Mistake { .. }
  expect cell("").name("x") fails Mistake { message: "a.csv: line 2: x is blank" }
}

test "labels ignore case, spacing and order" {
  expect cell("Vegan ; gluten-free;").labels("x") == cell("GLUTEN-FREE,vegan").labels("x")
  expect cell("").labels("x").is_empty()
}
