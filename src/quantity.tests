fn read(text: Str) -> Quantity { Quantity.read(text) else panic("{text} is a quantity") }

fn ratio(a: Str, b: Str) -> Text? { read(a).per(read(b)).map(r => "{r.top}/{r.bottom}") }

test "a quantity is a number and a unit" {
  expect "{read(" 15.50oz ")}" == "15.5 oz"
  expect "{read("100 fl oz")}" == "100 fl oz"
  expect Quantity.read(each("", "12", "oz", "-1 oz", "1.2.3 oz", "0.00001 oz", "1000001 g")) is none
}

test "a compound amount is refused, and not read as its first number" {
  expect Quantity.read(each("1 lb 2 oz", "1,000 g", "1/2 lb", "1 1/2 lb", "12 x 15 oz")) is none
}

test "a fraction sign is refused, and not read as part of the unit" {
  expect Quantity.read(each("1½ qt", "2 ¾ cups", "1 ¹\u{2044}₂ lb")) is none
}

test "a unit may be in any script, but holds no numeral and nothing that's unsafe to print" {
  for code in 0..0x20000 {
    char = Char.of(u32(code)) else continue
    amount = Quantity.read("1 a{char}b")
    label = unicode.category(char).label
    if label.starts_with("N") or char.is_unsafe_to_print() { expect amount is none }
    if label.starts_with("L") or label.starts_with("M") { expect amount?.unit == "a{char}b" }
  }

  expect ratio("2\u{a0}qt", "1 qt") == "2/1"
}

test "units of one kind convert exactly" {
  expect ratio("1 lb", "16 oz") == "1/1"
  expect ratio("2 Lbs.", "24 ounces") == "4/3"
  expect ratio("453.5924 g", "1 lb") == "45359240/45359237"
  expect ratio("1 kg", "250 g") == "4/1"
  expect ratio("1 gal", "1 qt") == "4/1"
  expect ratio("1 pt", "1 cup") == "2/1"
  expect ratio("1 cup", "12 fl. oz") == "2/3"
  expect ratio("1 l", "750 ml") == "4/3"
  expect ratio("1 gal", "1 l") == "473176473/125000000"
  expect ratio("3 servings", "1 serving") == "3/1"
}

test "units of different kinds don't convert" {
  expect ratio("1 oz", each("1 fl oz", "1 serving")) is none
  expect ratio("1 egg", "1 serving") is none
  expect read("1 qt").micrograms(:up) is none
}

test "a weight is rounded in the direction that's asked for" {
  expect read("1 oz").micrograms(:down) == 28_349_523
  expect read("1 oz").micrograms(:up) == 28_349_524
  expect read("1000000 kg").micrograms(:up) == 1_000_000_000_000_000
}

test "any text is read or refused" (text: Text) {
  if Quantity.read(text) is some(quantity) { _ = quantity.micrograms(:up) }
}
