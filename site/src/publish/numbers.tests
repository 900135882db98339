fn written(top: Int, bottom: Int, is_sum: Bool = false, role: Role? = none) -> Text {
  value = Fraction { top, bottom }
  style_for(role, [value], is_sum).write(value)
}

test "a sum is whole if it can be, and otherwise keeps its cents" {
  expect written(1_234_567, 1, is_sum: true) == "1,234,567"
  expect written(-123_450, 100, is_sum: true, role: Role { kind: :count, unit: "$" })
    == "−$1,234.50"
}

test "a rate or an average has about three digits" {
  expect written(20_000, 3) == "6,667"
  expect written(2000, 3) == "666.7"
  expect written(200, 3, role: Role { kind: :rate }) == "66.7%"
  expect written(20, 3) == "6.67"
  expect written(2, 300) == "0.00667"
  expect written(0, 3) == "0.0"
}

test "a half is rounded away from zero, and zero has no sign" {
  expect written(5125, 100) == "51.3" and written(-5125, 100) == "−51.3"
  expect Style { places: 1 }.write(Fraction { top: -1, bottom: 100 }) == "0.0"
}

test "a unit in words is kept apart from the number" {
  role = Role { kind: :rate, per: :thousand, unit: "fires" }
  expect style_for(role, [], false).unit == "fires per 1,000"
}

test "an amount reads back as it was" (amount: Int) {
  expect amounts.read_amount(write_amount(amount)) == i128(amount)
}
