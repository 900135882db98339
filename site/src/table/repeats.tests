import ../samples { crimes, dataset_of, wards }

fn repeats_in(text: Str) -> List<Text>? { dataset_of(text).field("Population")?.repeated_for }

test "a population that's on every offense's row is found" {
  expect repeats_in(crimes) == ["Offense"]
  expect repeats_in("{crimes}\nTotal,,,10,5000") == ["Offense"]
}

test "one row that differs shows that each has its own value" {
  expect repeats_in(crimes.replace("4,4000", "4,4001")) == []
  expect repeats_in(wards) == []
}

test "two equal values may be chance" {
  expect repeats_in("Ward,Population\nNorth,1000\nSouth,1000") == []
}
