import ../samples { crimes, dataset_of, doubled_ward, once_doubled_ward, wards }
import ./questions { Filter }

test "each column is given the summary that suits it, and a date only if that needs one" {
  offered = questions_for(dataset_of(wards), :headline)
  expect offered == [
    Question { measure: "Requests", summary: :total },
    Question { measure: "Fixed", summary: :total },
    Question { measure: "Fixed rate", summary: :combined },
    Question { measure: "Population", summary: :latest, date: "Month" },
    Question { measure: "Requests per 1000", summary: :latest, date: "Month" },
    Question { measure: none, summary: :total },
  ]
}

test "a ranking needs a category, and a trend needs a date" {
  expect new_ranking(dataset_of(wards)) == :ranking(Ranking { category: "Ward" })
  expect new_trend(dataset_of(wards)) == :trend(Trend { step: :month })
  numbers = dataset_of("Trees\n1\n2")
  expect new_ranking(numbers) is none and new_trend(numbers) is none
}

test "a long run of days starts as months" {
  expect new_trend(dataset_of("Day\n2026-01-01\n2026-02-01")) == :trend(Trend { step: :day })
  expect new_trend(dataset_of("Day\n2026-01-01\n2026-12-01")) == :trend(Trend { step: :month })
}

test "a new measure brings its own summary, unless it's like the last" {
  dataset = dataset_of(wards)
  average = Question { measure: "Requests", summary: :average }
  expect with_measure(dataset, average, "Fixed").summary == :average
  expect with_measure(dataset, average, "Population").summary == :latest
  expect with_measure(dataset, Question { ..average, measure: "Gone" }, "Population").summary
    == :average
}

test "choosing a summary doesn't mend a vanished date that's still needed" {
  broken = Question { measure: "Population", summary: :latest, date: "Gone" }
  expect with_summary(dataset_of(wards), broken, :average).date == "Gone"
}

test "a coarser date brings a longer step" {
  dataset = dataset_of("Month,Year,Trees\n2026-01,2026,4")
  trend = Question { shape: :trend(Trend { step: :month }), measure: "Trees", summary: :total }
  expect with_date(dataset, trend, "Year").step() == :year
}

test "a snapshot isn't offered in a shape that would add a repeated row" {
  dataset = dataset_of(once_doubled_ward)
  expect questions_for(dataset, :headline).map(it => it.measure) == ["Population", none]
  expect questions_for(dataset, :trend(Trend { step: :month })).map(it => it.measure) == [none]
  expect questions_for(dataset_of(doubled_ward), :headline).map(it => it.measure) == [none]
}

test "a summary is refused for a repeated row only if the question would use that row" {
  dataset = dataset_of(once_doubled_ward)
  latest = Question { measure: "Population", summary: :latest, date: "Month" }
  doubled = Refusal.snapshot_doubled("Population", 2, 3)
  expect choice_refusal(dataset, latest, :latest) is none
  expect choice_refusal(dataset, latest, :average) == doubled
  expect choice_refusal(dataset, latest, :total) == :snapshot_added("Population")

  south = Question { ..latest, filter: Filter("Ward", ["South"]) }
  expect choice_refusal(dataset, south, :average) is none
  by_month = Question { ..latest, shape: :trend(Trend { step: :month }) }
  expect choice_refusal(dataset, by_month, :latest) == doubled
}

test "a new measure doesn't keep a summary that would add a repeated row" {
  average = Question { measure: "Gone", summary: :average, date: "Month" }
  expect with_measure(dataset_of(once_doubled_ward), average, "Population").summary == :latest
}

type Pick = Int where 0 <= it <= 5

test "no run of offered choices leads to a refused question" (
  is_trend: Bool,
  steps: List<(Pick, Summary)>,
) {
  dataset = dataset_of(wards)
  shape: Shape = if is_trend {
    :trend(Trend { step: :year, chart: :running_total })
  } else {
    :ranking(Ranking { category: "Ward", chart: :shares })
  }

  offered = questions_for(dataset, :headline).map(it => it.measure)
  var question = dated(dataset, Question { shape, measure: "Requests", summary: :total })
  for (pick, summary) in steps {
    question = with_measure(dataset, question, offered[pick])
    expect refusal(dataset, question) is none
    if summary_refusal(dataset, question, summary) is none {
      question = with_summary(dataset, question, summary)
    }

    expect refusal(dataset, question) is none
  }
}

test "shares aren't offered across the category that a snapshot is repeated for" {
  bars = Ranking { category: "Offense" }
  question = Question {
    shape: :ranking(bars),
    measure: "Population",
    summary: :latest,
    date: "Month",
  }

  expect chart_refusal(dataset_of(crimes), question, :ranking(Ranking { ..bars, chart: :shares }))
    == :snapshot_repeated("Population", "Offense")
}

fn is_answered(dataset: Dataset, question: Question) -> Bool {
  _ = figures.answer(dataset, question) catch _ { return false }
  true
}

fn shapes_for(dataset: Dataset) -> List<List<Shape>> {
  rankings = dataset.names_of(:category)
    .map(category => questions.RankingChart.all.map(chart => Shape.ranking(Ranking {
      category,
      chart,
      places: 1,
    })))

  rankings + [questions.TrendChart.all.map(chart => Shape.trend(Trend { step: :month, chart }))]
}

test "no chart or summary that's offered breaks a block, and every chart that works is offered" {
  dataset =
    dataset_of(each(wards, crimes, doubled_ward, once_doubled_ward, wards.replace("170", "-170")))
  for charts in shapes_for(dataset) {
    for shape in charts {
      for measure in measures(dataset) {
        for summary in Summary.all {
          question = dated(dataset, Question { shape, measure, summary, date: "Month" })
          if not is_answered(dataset, question) { continue }
          for other in charts {
            expect (chart_refusal(dataset, question, other) is none)
              == is_answered(dataset, Question { ..question, shape: other })
          }

          for other in Summary.all.filter(it => choice_refusal(dataset, question, it) is none) {
            expect is_answered(dataset, with_summary(dataset, question, other))
          }
        }
      }
    }
  }
}

test "a period brings a date column that can have it, and takes it away again" {
  dataset = dataset_of("""
    Year,Opened,Closed,Trees
    2026,2026-01-05,2026-01-09,1
    2026,2026-01-05,2026-02-10,2
    2026,2026-01-06,2026-02-10,3
    """)
  total = Question { measure: "Trees", summary: :total }
  limited = with_period(dataset, total, :year_to_date)
  expect limited == Question { ..total, date: "Opened", period: :year_to_date }
  expect with_summary(dataset, limited, :average) == Question { ..limited, summary: :average }
  expect with_period(dataset, limited, none) == total

  by_year =
    with_period(dataset, Question { ..total, summary: :latest, date: "Year" }, :year_to_date)
  expect period_refusal(dataset, by_year) == :period_of_divided("Year", "Opened")
}
