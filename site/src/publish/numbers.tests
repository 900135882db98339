fn written(top: Int, bottom: Int, is_sum: Bool = false, role: Role? = none) -> Text {
  value = Fraction { top, bottom }
  style_for(role, [value], is_sum).write(value)
}

test "a sum is whole if it can be, and otherwise keeps its cents" {
  expect written(1_234_567, 1, is_sum: true) == "1,234,567"
  expect written(-123_450, 100, is_sum: true, role: Role { kind: :count, unit: "$" })
    == "−$1,234.50"
}

test "a rate or an average has about three digits" {
  expect written(20_000, 3) == "6,667"
  expect written(2000, 3) == "666.7"
  expect written(200, 3, role: Role { kind: :rate }) == "66.7%"
  expect written(20, 3) == "6.67"
  expect written(2, 300) == "0.00667"
  expect written(0, 3) == "0.0"
}

test "a half is rounded away from zero, and zero has no sign" {
  expect written(5125, 100) == "51.3" and written(-5125, 100) == "−51.3"
  expect Style { places: 1 }.write(Fraction { top: -1, bottom: 100 }) == "0.0"
}

test "a unit in words is kept apart from the number" {
  role = Role { kind: :rate, per: :thousand, unit: "fires" }
  expect style_for(role, [], false).unit == "fires per 1,000"
}

test "an amount reads back as it was" (amount: Int) {
  expect amounts.read_amount(write_amount(amount)) == i128(amount)
}

fn change(from: (i128, i128), to: (i128, i128), style: Style, is_rate: Bool = false) -> Text {
  style.write_change(
    Fraction { top: from.0, bottom: from.1 },
    Fraction { top: to.0, bottom: to.1 },
    is_rate,
  )
}

test "a change has a percentage only from above zero" {
  whole = Style { places: 0, prefix: "$" }
  expect change((120, 1), (135, 1), whole) == "Up $15 (12.5%)"
  expect change((90, 1), (-45, 1), whole) == "Down $135 (150.0%)"
  expect change((0, 1), (1, 1), whole) == "Up $1" and change((-5, 1), (-2, 1), whole) == "Up $3"
  expect change((2, 1), (6, 3), whole) == "Unchanged"
}

test "a change is worked out from the exact values, and then rounded" {
  percent = Style { places: 1, suffix: "%" }
  expect change((8004, 100), (8446, 100), percent, is_rate: true) == "Up 4.4 points"
  expect change((8001, 100), (80, 1), percent, is_rate: true) == "Down less than 0.1 points"
  expect change((944, 100), (10, 1), Style { places: 2 }, is_rate: true) == "Up 0.56"
  expect change((16, 1), (17, 1), Style { places: 0 }) == "Up 1 (6.3%)"
}

test "the largest and smallest figures that a table can hold are compared" {
  most: i128 = 166_666 * 999_999_999_999_999_000_000
  expect change((1, most), (most * 100_000, 1), Style { places: 6 }, is_rate: true)
    == "Up 16,666,599,999,999,983,333,400,000,000,000.000000"
  expect change((1, 166_666_000_000), (most, 1_000_000), Style { places: 0 }).starts_with(
    "Up 166,665,999,999,999,833,334 (2,777,755,555,599,997,222,244,444,399,999,900.0%)"
  )
}
