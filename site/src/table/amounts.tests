test "numbers are read as spreadsheets write them" {
  expect read_amount("0") == 0
  expect read_amount("1,204") == 1_204_000_000
  expect read_amount("-3.5") == -3_500_000
  expect read_amount("−3.5") == -3_500_000
  expect read_amount(".25") == 250_000
  expect read_amount("-$1,200.10") == -1_200_100_000
  expect read_amount("87.5 %") == 87_500_000
}

test "a seventh decimal place is rounded" {
  expect read_amount("0.30000000000000004") == 300_000
  expect read_amount("0.9999995") == 1_000_000
}

test "what might be another number isn't read" {
  cell = each("", "-", ".", "n/a", "<5", "12,5", "0,125", "1,23,456", "1.234,5", "1e3", "--1", "3.")
  expect read_amount(cell) is none
}

test "a number can have 15 digits, and no more" {
  expect read_amount("999,999,999,999,999") == i128(999_999_999_999_999) * one
  expect read_amount("1000000000000000") is none
}

test "a whole number reads back, with or without commas" (number: i32) {
  expect read_amount("{number}") == i128(number) * one
  expect read_amount(Int(number).with_commas()) == i128(number) * one
}

test "no cell makes it panic" (cell: Text) { _ = read_amount(cell) }
