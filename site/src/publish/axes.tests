fn labels(least: Int, most: Int, is_whole: Bool = false) -> List<Text> {
  axis = axis_for(i128(least) * amounts.one, i128(most) * amounts.one, is_whole)
  axis.ticks().map(tick => axis.label(tick, Style { places: 0 }))
}

test "an axis is marked in round numbers" {
  expect labels(0, 1730) == ["0", "500", "1,000", "1,500", "2,000"]
  expect labels(-12, 25) == ["−20", "−10", "0", "10", "20", "30"]
  expect labels(1_200_000, 1_290_000) == ["1.2M", "1.22M", "1.24M", "1.26M", "1.28M", "1.3M"]
}

test "a count of things has no halves" {
  expect labels(0, 2) == ["0", "0.5", "1", "1.5", "2"]
  expect labels(0, 2, is_whole: true) == ["0", "1", "2"]
}

test "a flat line still has an axis" { expect labels(0, 0) == ["0", "1"] }

test "any values get a few ticks" (a: Int, b: Int, is_whole: Bool) {
  expect 2 <= axis_for(min(a, b), max(a, b), is_whole).ticks().size <= most_steps + 2
}
