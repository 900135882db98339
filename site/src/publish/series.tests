import ../rules/questions { Ranking, Shape, Summary, Trend }
import ../samples { dataset_of, wards }

fn series_for(text: Str, measure: Text?, summary: Summary, shape: Shape) -> Series {
  dataset = dataset_of(text)
  date: Text? = if dataset.has("Month") { "Month" } else { none }
  question = Question { shape, measure, summary, date }
  series_of(dataset, question, figures.answer(dataset, question))
}

fn Series.lines(self) -> List<Text> { @points.map(point => "{point.label} {@text(point)}") }

test "a running total builds up in order of time" {
  series =
    series_for(wards, "Requests", :total, :trend(Trend { step: :month, chart: :running_total }))
  expect series.lines() == ["Dec 2025 100", "Jan 2026 200", "Feb 2026 400"]
  expect series.footnotes == []
}

test "a point that lost a row is marked, and the others aren't" {
  series =
    series_for(wards.replace("4100", ""), "Population", :latest, :trend(Trend { step: :month }))
  expect series.lines() == ["Dec 2025 5,000", "Jan 2026 1,100†", "Feb 2026 5,700"]
  expect series.footnotes == ["† Leaves out rows that have a blank or unreadable cell."]
}

test "a total for part of a quarter says so" {
  by_quarter = Shape.trend(Trend { step: :quarter })
  series = series_for(wards, "Requests", :total, by_quarter)
  expect series.lines() == ["Q4 2025 100†", "Q1 2026 300†"]
  expect series.footnotes == [
    "† Q4 2025 has rows only for Dec 2025.",
    "† Q1 2026 has rows only for Jan 2026 to Feb 2026.",
  ]

  whole = series_for("Month,Trees\n2026-01,1\n2026-02,1\n2026-03,1", "Trees", :total, by_quarter)
  expect whole.lines() == ["Q1 2026 3"]
}

test "a ranking that's cut off in a tie says so" {
  text = "Ward,Trees\nC,5\nA,9\nB,5\nD,1"
  series = series_for(text, "Trees", :total, :ranking(Ranking { category: "Ward", places: 2 }))
  expect series.lines() == ["A 9", "B 5"]
  expect series.footnotes == ["Shows the highest 2 of 4. The last is tied with 1 other."]
}

test "the smallest shares are joined, whatever was chosen for the bars" {
  text = "Ward,Trees\nA,50\nB,20\nC,10\nD,5\nE,5\nF,4\nG,3\nH,2\nI,1"
  ranking = Ranking { category: "Ward", chart: :shares, places: 2, is_lowest_first: true }
  series = series_for(text, "Trees", :total, :ranking(ranking))
  expect series.lines() == ["A 50", "B 20", "C 10", "D 5", "E 5", "F 4", "3 others 6"]
  expect series.share(series.points[6])?.millionths() == i128(6_000_000)
}

test "a gap marks its own bar, or the slice that it's joined into, but not a headline" {
  text = "Ward,Trees\nA,9\nB,8\nC,7\nD,6\nE,5\nF,4\nG,3\nH,2\nH,"
  lowest = Ranking { category: "Ward", places: 2, is_lowest_first: true }
  bars = series_for(text, "Trees", :total, :ranking(lowest))
  expect bars.lines() == ["H 2†", "G 3"] and bars.footnotes[1] == "Shows the lowest 2 of 8."
  ring = series_for(text, "Trees", :total, :ranking(Ranking { ..lowest, chart: :shares }))
  expect ring.lines()[5..] == ["F 4", "2 others 5†"]
  expect series_for(text, "Trees", :total, :headline).lines() == [" 44"]
}

test "a row with no date marks no day, even the one that's numbered zero" {
  text = "Month,Trees\n1970-01-01,1\n1970-01-02,2\n,3"
  expect series_for(text, "Trees", :total, :trend(Trend { step: :day })).lines()
    == ["1 Jan 1970 1", "2 Jan 1970 2"]
}

test "a running total stays marked after a month that lost its rows" {
  text = "Month,Trees\n2026-01,1\n2026-02,\n2026-03,3"
  shape = Shape.trend(Trend { step: :month, chart: :running_total })
  series = series_for(text, "Trees", :total, shape)
  expect series.lines() == ["Jan 2026 1", "Mar 2026 4†"]
  expect series.footnotes == ["† Leaves out rows that have a blank or unreadable cell."]
}

type Quarter = Int where 1 <= it <= 4

test "a point is marked just when it would be larger if no cell were blank" (
  first: Quarter,
  rest: List<(Quarter, Bool)>,
  chart: questions.TrendChart,
) {
  lines = [(first, false)] + rest
  whole = lines.map(((quarter, _)) => "\n2026-Q{quarter},1")
  gappy = lines.map(((quarter, is_blank)) => "\n2026-Q{quarter},{if is_blank { "" } else { "1" }}")
  shape = Shape.trend(Trend { step: :quarter, chart })
  complete = series_for("Month,Trees{whole.join("")}", "Trees", :total, shape)
  for point in series_for("Month,Trees{gappy.join("")}", "Trees", :total, shape).points {
    is_short = complete.points.first_where(it => it.label == point.label)?.value != point.value
    expect point.is_partial == is_short
  }
}
