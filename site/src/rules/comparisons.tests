import ../samples { dataset_of, dataset_with_roles, fifteen_months }
import ../table/roles { Role }
import ./periods { Period }
import ./questions { Filter, Ranking, Shape, Summary, Trend }

const bars = Shape.ranking(Ranking { category: "Ward" })

fn ask(measure: Text?, summary: Summary, shape: Shape = :headline) -> Question {
  Question { shape, measure, summary, date: "Month", period: :year_to_date, is_compared: true }
}

fn comparison_for(dataset: Dataset, question: Question) -> Comparison fails Refusal {
  compare(dataset, question, figures.answer(dataset, question)) else panic("it's asked for")
}

fn obstacles(text: Str, question: Question) -> List<Obstacle?> {
  comparison_for(dataset_of(text), question).counterparts
    .map(it => if it is :alone(why) { why } else { none })
}

const february = 2026 * 12 + 1

test "the earlier figure is made from the same months' rows" {
  comparison = comparison_for(dataset_of(fifteen_months()), ask("Requests", :total))
  expect comparison.figures().map(it => it.value?.millionths()) == [120_000_000]
  expect comparison.rows == [0, 1, 2, 3, 4, 5] and comparison.omitted.size == 18
  expect comparison.omitted.all(it => it.omission == :outside_period)
}

test "only a headline or bars, over at most 12 months, can be compared" {
  dataset = dataset_of(fifteen_months())
  total = ask("Requests", :total)
  expect plans.refusal(dataset, Question { ..total, period: :last_months(12) }) is none
  period = each(some(Period.last_months(13)), none)
  expect plans.refusal(dataset, Question { ..total, period }) == :long_period_compared
  shape = each(
    Shape.trend(Trend { step: :month }),
    :ranking(Ranking { category: "Ward", chart: :shares }),
  )
  expect plans.refusal(dataset, Question { ..total, shape }) == :shape_compared
}

test "a bar stands alone if either side lacks a month that the other has" {
  question = ask("Requests", :total, bars)
  expect obstacles(fifteen_months().replace("2025-02,North,10", "2025-02,North,"), question)
    == [none, :unmatched_in_figures(february, february - 12)]
  expect obstacles(fifteen_months().replace("2026-02,North,20", "2026-02,North,"), question)
    == [none, :unmatched_in_figures(february - 12, february)]
  expect obstacles(fifteen_months().replace("North,10", "Bay,10"), question)
    == [none, :no_earlier_rows]
}

test "a latest date isn't compared with another month's" {
  text = fifteen_months().replace("2026-03,North,20", "2026-03,North,")
  north = Question { ..ask("Requests", :latest), filter: Filter("Ward", ["North"]) }
  expect obstacles(text, north) == [:unmatched_in_figures(february, february - 12)]
}

test "a rate is compared only if both sides have one" {
  question = ask("On-time rate", :combined, bars)
  rate = Role { kind: :rate, numerator: "Fixed", denominator: "Requests" }
  for (cells, obstacle) in [("North,10,", Obstacle.no_earlier_value), ("North,20,", :no_value)] {
    dataset =
      dataset_with_roles(fifteen_months().replace(cells, "North,0,"), [("On-time rate", rate)])
    expect comparison_for(dataset, question).counterparts.has(:alone(obstacle))
  }
}

test "a total line doesn't give the table a month" {
  text = "Month,Ward\n2025-01,North\n2025-02,Total\n2026-01,North\n2026-02,North"
  expect obstacles(text, ask(none, :total)) == [:unmatched_in_table(february, february - 12)]
}

test "the earlier figure is refused for a repeated row, if it would be shown" {
  dataset = dataset_of("{fifteen_months()}\n2025-03,North,10,5,50.0%,1000")
  expect comparison_for(dataset, ask("Population", :latest)) fails Refusal.snapshot_doubled(
    "Population",
    4,
    30,
  )
  first = Shape.ranking(Ranking { category: "Ward", places: 1 })
  expect comparison_for(dataset, ask("Population", :latest, first)).rows == [5]
}

test "the earlier figure keeps to what the editor has said of a snapshot" {
  text = "Month,Ward,Round,Population\n2025-03,North,A,10\n2025-03,North,B,11\n2026-03,North,A,12"
  level = ("Population", Role { kind: :snapshot, level_of: ["Ward"] })
  time = ("Round", Role { kind: :other, is_time: true })
  expect comparison_for(
    dataset_with_roles(text, [level]),
    ask("Population", :latest),
  ) fails Refusal.counted_twice("Population", ["Ward"], 0, 1)
  expect comparison_for(
    dataset_with_roles(text, [time]),
    ask("Population", :latest),
  ) fails Refusal.period_of_divided("Month", "Round")
  expect comparison_for(
    dataset_with_roles(text.replace("-03", "-03-31"), [time]),
    ask("Population", :latest),
  ) fails Refusal.across_time("Population", "Round", 0, 1)
}
