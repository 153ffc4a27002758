fn read(text: Str) -> Quantity { Quantity.read(text) else panic("{text} is a quantity") }

test "a box is never shown as weighing the lifting limit" {
  expect box_weight(read("25 lb"), 0.9997) == "24.99 lb"
  expect box_weight(read("25 lb"), 0.9999) == "24.9975 lb"
  expect box_weight(read("25 lb"), 0.999_999_999) == "24.9999 lb"
}

test "a box is never shown as providing less than the minimum" {
  expect amount_provided(read("0.454 kg"), 1.0) == "0.454 kg"
  expect amount_provided(read("0.454 kg"), 1.01) == "0.46 kg"
  expect amount_provided(read("12 oz"), 0.7 + 0.2 + 0.1) == "12 oz"  // That sum is just under 1.
}
