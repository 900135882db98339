import ../samples { dataset_of, wards }

test "each column is given the summary that suits it, and a date only if that needs one" {
  offered = questions_for(dataset_of(wards), :headline)
  expect offered == [
    Question { measure: "Requests", summary: :total },
    Question { measure: "Fixed", summary: :total },
    Question { measure: "Fixed rate", summary: :combined },
    Question { measure: "Population", summary: :latest, date: "Month" },
    Question { measure: "Requests per 1000", summary: :latest, date: "Month" },
    Question { measure: none, summary: :total },
  ]
}

test "a ranking needs a category, and a trend needs a date" {
  expect new_ranking(dataset_of(wards)) == :ranking(Ranking { category: "Ward" })
  expect new_trend(dataset_of(wards)) == :trend(Trend { step: :month })
  numbers = dataset_of("Trees\n1\n2")
  expect new_ranking(numbers) is none and new_trend(numbers) is none
}

test "a long run of days starts as months" {
  expect new_trend(dataset_of("Day\n2026-01-01\n2026-02-01")) == :trend(Trend { step: :day })
  expect new_trend(dataset_of("Day\n2026-01-01\n2026-12-01")) == :trend(Trend { step: :month })
}

test "a new measure brings its own summary, unless it's like the last" {
  dataset = dataset_of(wards)
  average = Question { measure: "Requests", summary: :average }
  expect with_measure(dataset, average, "Fixed").summary == :average
  expect with_measure(dataset, average, "Population").summary == :latest
  expect with_measure(dataset, Question { ..average, measure: "Gone" }, "Population").summary
    == :average
}

test "choosing a summary doesn't mend a vanished date that's still needed" {
  broken = Question { measure: "Population", summary: :latest, date: "Gone" }
  expect with_summary(dataset_of(wards), broken, :average).date == "Gone"
}

test "a coarser date brings a longer step" {
  dataset = dataset_of("Month,Year,Trees\n2026-01,2026,4")
  trend = Question { shape: :trend(Trend { step: :month }), measure: "Trees", summary: :total }
  expect with_date(dataset, trend, "Year").step() == :year
}

type Pick = Int where 0 <= it <= 5

test "no run of offered choices leads to a refused question" (
  is_trend: Bool,
  steps: List<(Pick, Summary)>,
) {
  dataset = dataset_of(wards)
  shape: Shape = if is_trend {
    :trend(Trend { step: :year, chart: :running_total })
  } else {
    :ranking(Ranking { category: "Ward", chart: :shares })
  }

  offered = questions_for(dataset, :headline).map(it => it.measure)
  var question = dated(dataset, Question { shape, measure: "Requests", summary: :total })
  for (pick, summary) in steps {
    question = with_measure(dataset, question, offered[pick])
    expect refusal(dataset, question) is none
    if summary_refusal(dataset, question, summary) is none {
      question = with_summary(dataset, question, summary)
    }

    expect refusal(dataset, question) is none
  }
}
