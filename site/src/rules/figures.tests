import ../samples { dataset_of, dataset_with_roles, wards }
import ../table/roles { Role }
import ./questions { Filter, Summary, Trend }
import ./readings { Omission }

const by_ward = Shape.ranking(Ranking { category: "Ward" })
const by_year = Shape.trend(Trend { step: :year })

fn ask(text: Str, measure: Text?, summary: Summary, shape: Shape = :headline) -> Answer {
  answer(dataset_of(text), Question { shape, measure, summary, date: "Month" })
}

fn Answer.values(self) -> List<Text> {
  @figures.map(it => if it.value is some(v) {
    (F64(v.top) / F64(v.bottom)).to_fixed(2)
  } else {
    "-"
  })
}

fn Answer.omissions(self) -> List<(Int, Omission?)> {
  @omitted.map(it => (Int(it.row), it.omission))
}

test "a count is added, or averaged by row" {
  expect ask(wards, "Requests", :total).values() == ["400.00"]
  expect ask(wards, "Requests", :average).values() == ["66.67"]
  expect ask(wards, "Requests", :total, by_year).values() == ["100.00", "300.00"]
  expect ask(wards, none, :total, by_year).values() == ["2.00", "4.00"]
}

test "a rate is combined from its parts, where its cells would average 65.83" {
  expect ask(wards, "Fixed rate", :combined).values() == ["51.25"]
  expect ask(wards, "Fixed rate", :combined, by_ward).values() == ["91.67", "44.12"]
  expect ask(wards, "Requests per 1000", :latest).values() == ["35.09"]
}

test "a snapshot is added within a date, and taken at the latest or averaged across them" {
  expect ask(wards, "Population", :latest).values() == ["5700.00"]
  expect ask(wards, "Population", :average).values() == ["5300.00"]
  expect ask(wards, "Population", :latest, by_year).values() == ["5000.00", "5700.00"]
  expect ask(wards, "Population", :average, by_year).values() == ["5000.00", "5450.00"]
}

test "a ranking compares every category at the same date, whatever the rows' order" {
  ranked = ask(
    "Month,Ward,Population\n2026-02,A,5\n2026-01,B,9\n2026-01,A,4",
    "Population",
    :latest,
    by_ward,
  )
  expect ranked.values() == ["5.00"]
  expect ranked.omissions() == [(1, :earlier_date), (2, :earlier_date)]
}

test "readings from different times of one day aren't added" {
  text = "Month,Occupied\n2026-01-05 09:00,40\n2026-01-05 17:00,25"
  expect ask(text, "Occupied", :latest, :trend(Trend { step: :day })).values() == ["25.00"]
}

test "a rate's row is left out of both sums if either part is missing" {
  rate = ask(wards.replace("170,85", "170,").replace("10,9,", "n/a,9,"), "Fixed rate", :combined)
  expect rate.values() == ["50.45"]
  expect rate.omissions() == [(0, :unreadable("Requests")), (5, :blank("Fixed"))]
}

test "a rate over nothing has no value, and is ranked last" {
  text = "{wards}\n2026-02,East,0,0,,10,0.0"
  lowest = Shape.ranking(Ranking { category: "Ward", is_lowest_first: true })
  expect ask(text, "Fixed rate", :combined, lowest).values() == ["44.12", "91.67", "-"]
}

test "total lines, filters and a ranking's cut each give their reason" {
  text = "Ward,Kind,Trees\nA,oak,1\nB,oak,5\nB,elm,9\n,oak,2\nTotal,,17"
  shape = Shape.ranking(Ranking { category: "Ward", places: 1 })
  filter = Filter("Kind", ["oak"])
  ranked = answer(dataset_of(text), Question { shape, measure: "Trees", summary: :total, filter })
  expect ranked.values() == ["5.00"]
  expect ranked.omissions()
    == [(2, :filtered_out), (3, :blank("Ward")), (4, :total_line), (0, :outranked)]
}

test "a date with no usable row isn't the latest" {
  latest = ask("Month,Population\n2026-01,\n2026-02,6\n2026-03,7\n2026-04,", "Population", :latest)
  expect latest.values() == ["7.00"]
  expect latest.omissions() == [(0, :earlier_date), (1, :earlier_date), (3, :blank("Population"))]
}

// The rest of this file checks rankings against a plain model, on small tables full of gaps.
type Small = Int where 0 <= it <= 3
data Line { month: Small, ward: Small, asked: Small?, fixed: Small?, people: Small? }

fn Line.text(self) -> Text {
  cells = [@asked, @fixed, @people].map(cell => if cell is some(number) { "{number}" } else { "" })
  "2026-0{@month + 1},W{@ward},{cells.join(",")},0%"
}

// Each line gets an id of its own, so that a ward's lines may be added within a month.
fn rank(lines: [Line], measure: Str, summary: Summary) -> Answer {
  var text = "Month,Ward,Asked,Fixed,People,Rate,Site ID"
  for id, line in lines { text.add("\n{line.text()},{id}") }
  dataset = dataset_with_roles(text, [
    ("Asked", Role { kind: :count }),
    ("Fixed", Role { kind: :count }),
    ("People", Role { kind: :snapshot }),
    ("Rate", Role { kind: :rate, numerator: "Fixed", denominator: "Asked" }),
  ])

  answer(dataset, Question { shape: by_ward, measure, summary, date: "Month" })
}

// Each ward that has a line in `used` is shown, with the fraction that `value` gives for its lines.
fn expect_ranking(given: Answer, used: [Line], value: fn([Line]) -> (Int, Int)) {
  expect given.used_count() == used.size
  expect given.figures.filter_map(it => it.value?.millionths()).reversed().is_sorted()
  for ward in 0..=3 {
    own = used.filter(line => line.ward == ward)
    figure = given.figures.first_where(it => it.group.category == "W{ward}")
    expect (figure is none) == own.is_empty()
    (top, bottom) = value(own)
    if figure?.value is some(shown) {
      expect bottom > 0 and shown.top * bottom == shown.bottom * top
    } else {
      expect own.is_empty() or bottom == 0
    }
  }
}

test "rankings agree with a plain model" (first: Line, rest: List<Line>) {
  lines = [first] + rest
  rated = lines.filter(line => line.asked is not none and line.fixed is not none)
  expect_ranking(
    rank(lines, "Rate", :combined),
    rated,
    own => (100 * own.sum(it => it.fixed else 0), own.sum(it => it.asked else 0)),
  )

  counted = lines.filter(line => line.people is not none)
  expect_ranking(
    rank(lines, "People", :average),
    counted,
    own => (
      own.sum(it => it.people else 0),
      [0, 1, 2, 3].count(month => own.any(it => it.month == month)),
    ),
  )

  newest = counted.filter(line => counted.all(other => other.month <= line.month))
  expect_ranking(
    rank(lines, "People", :latest),
    newest,
    own => (own.sum(it => it.people else 0), 1),
  )
}
