import ../samples { dataset_of, wards }
import ./questions { Filter, Shape, Summary, Trend }
import ./readings { Omission }

const by_ward = Shape.ranking(Ranking { category: "Ward" })
const by_year = Shape.trend(Trend { step: :year })

fn ask(text: Str, measure: Text?, summary: Summary, shape: Shape = :headline) -> Answer {
  answer(dataset_of(text), Question { shape, measure, summary, date: "Month" })
}

fn Answer.values(self) -> List<Text> {
  @figures.map(it => if it.value is some(v) {
    (F64(v.top) / F64(v.bottom)).to_fixed(2)
  } else {
    "-"
  })
}

fn Answer.omissions(self) -> List<(Int, Omission?)> {
  @omitted.map(it => (Int(it.row), it.omission))
}

test "a count is added, or averaged by row" {
  expect ask(wards, "Requests", :total).values() == ["400.00"]
  expect ask(wards, "Requests", :average).values() == ["66.67"]
  expect ask(wards, "Requests", :total, by_year).values() == ["100.00", "300.00"]
  expect ask(wards, none, :total, by_year).values() == ["2.00", "4.00"]
}

test "a rate is combined from its parts, where its cells would average 65.83" {
  expect ask(wards, "Fixed rate", :combined).values() == ["51.25"]
  expect ask(wards, "Fixed rate", :combined, by_ward).values() == ["91.67", "44.12"]
  expect ask(wards, "Requests per 1000", :latest).values() == ["35.09"]
}

test "a snapshot is added within a date, and taken at the latest or averaged across them" {
  expect ask(wards, "Population", :latest).values() == ["5700.00"]
  expect ask(wards, "Population", :average).values() == ["5300.00"]
  expect ask(wards, "Population", :latest, by_year).values() == ["5000.00", "5700.00"]
  expect ask(wards, "Population", :average, by_year).values() == ["5000.00", "5450.00"]
}

test "a ranking compares every category at the same date, whatever the rows' order" {
  ranked = ask(
    "Month,Ward,Population\n2026-02,A,5\n2026-01,B,9\n2026-01,A,4",
    "Population",
    :latest,
    by_ward,
  )
  expect ranked.values() == ["5.00"]
  expect ranked.omissions() == [(1, :earlier_date), (2, :earlier_date)]
}

test "readings from different times of one day aren't added" {
  text = "Month,Occupied\n2026-01-05 09:00,40\n2026-01-05 17:00,25"
  expect ask(text, "Occupied", :latest, :trend(Trend { step: :day })).values() == ["25.00"]
}

test "a rate's row is left out of both sums if either part is missing" {
  rate = ask(wards.replace("170,85", "170,").replace("10,9,", "n/a,9,"), "Fixed rate", :combined)
  expect rate.values() == ["50.45"]
  expect rate.omissions() == [(0, :unreadable("Requests")), (5, :blank("Fixed"))]
}

test "a rate over nothing has no value, and is ranked last" {
  text = "{wards}\n2026-02,East,0,0,,10,0.0"
  lowest = Shape.ranking(Ranking { category: "Ward", is_lowest_first: true })
  expect ask(text, "Fixed rate", :combined, lowest).values() == ["44.12", "91.67", "-"]
}

test "total lines, filters and a ranking's cut each give their reason" {
  text = "Ward,Kind,Trees\nA,oak,1\nB,oak,5\nB,elm,9\n,oak,2\nTotal,,17"
  shape = Shape.ranking(Ranking { category: "Ward", places: 1 })
  filter = Filter { column: "Kind", value: "oak" }
  ranked = answer(dataset_of(text), Question { shape, measure: "Trees", summary: :total, filter })
  expect ranked.values() == ["5.00"]
  expect ranked.omissions()
    == [(2, :filtered_out), (3, :blank("Ward")), (4, :total_line), (0, :outranked)]
}

test "a date with no usable row isn't the latest" {
  latest = ask("Month,Population\n2026-01,\n2026-02,6\n2026-03,7\n2026-04,", "Population", :latest)
  expect latest.values() == ["7.00"]
  expect latest.omissions() == [(0, :earlier_date), (1, :earlier_date), (3, :blank("Population"))]
}
