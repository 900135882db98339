import ../samples { crimes, dataset_of, wards }

fn repeats_in(text: Str) -> List<Text>? { dataset_of(text).field("Population")?.guessed_repeats }

test "a population that's on every offense's row is found" {
  expect repeats_in(crimes) == ["Offense"]
  expect repeats_in("{crimes}\nTotal,,,10,5000") == ["Offense"]
}

test "one row that differs shows that each has its own value" {
  expect repeats_in(crimes.replace("4,4000", "4,4001")) == []
  expect repeats_in(wards) == []
}

test "two equal values may be chance" {
  expect repeats_in("Ward,Population\nNorth,1000\nSouth,1000") == []
}

test "a subtotal doesn't hide a repeat" {
  expect repeats_in("{crimes}\n2026-01,North,Subtotal,3,2000") == ["Offense"]
}

test "a level that stays the same from month to month isn't repeated" {
  expect repeats_in("Month,Population\nJan,1000\nFeb,1000\nMar,1000") == []
}

type Bit = Int where 0 <= it <= 1
type Level = Int where 0 <= it <= 2
data Line { month: Bit, ward: Bit, offense: Bit, population: Level?, staff: Level? }

fn Line.text(self) -> Text {
  levels = [@population, @staff].map(level => if level is some(it) { "{it}" } else { "" })
  "2026-0{@month + 1},W{@ward},O{@offense},{levels.join(",")}"
}

// Each row is a category's value, the rest of the row's labels, and the snapshot.
fn seems_repeated(rows: [(Int, (Int, Int), Level?)]) -> Bool {
  filled = rows.filter(row => row.2 is not none)
  copies = filled.count(row => row.2 != 0 and filled.first_where(it => it.1 == row.1)?.0 != row.0)
  copies >= 2 and filled.all(a => filled.all(b => a.1 != b.1 or a.2 == b.2))
}

fn expected_repeats(lines: [Line], level: fn(Line) -> Level?) -> List<Text> {
  by_ward = seems_repeated(lines.map(it => (Int(it.ward), (it.month, it.offense), level(it))))
  by_offense = seems_repeated(lines.map(it => (Int(it.offense), (it.month, it.ward), level(it))))
  var names = List<Text>()
  if by_ward { names.push("Ward") }
  if by_offense { names.push("Offense") }
  names
}

test "each snapshot's repeats agree with a plain model" (first: Line, rest: List<Line>) {
  // Lines that are drawn freely seldom repeat, so each comes again for the other offense.
  lines = ([first] + rest).flat_map(line => [
    line,
    Line { ..line, offense: 1 - line.offense, staff: first.staff },
  ])

  text = "Month,Ward,Offense,Population,Staff\n{lines.map(line => line.text()).join("\n")}"
  dataset = dataset_of(text, [("Population", :snapshot), ("Staff", :snapshot)])
  expect dataset.field("Population")?.guessed_repeats
    == expected_repeats(lines, it => it.population)
  expect dataset.field("Staff")?.guessed_repeats == expected_repeats(lines, it => it.staff)
}
