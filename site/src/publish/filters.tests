// What a block shows when its filter keeps several values, or leaves some out.
import ../rules/questions { Filter, Question, Ranking, Shape, Trend }
import ../samples { crimes, dataset_of, dataset_with_roles, three_wards }
import ../table/roles { Role }
import ./ranking_chart
import ./reports { Report }
import ./helpers { outcome_text }

fn requests_in(wards: [Text]) -> Question {
  Question { measure: "Requests", summary: :total, filter: Filter("Ward", wards) }
}

fn requests_outside(wards: [Text]) -> Question {
  Question { ..requests_in(wards), filter: Filter("Ward", wards, mode: :leave_out) }
}

fn report_on(question: Question) -> Report {
  outcome = reports.outcome_of(dataset_of(three_wards), :question(question))
  :shown(report) = outcome else panic("it's broken")
  report
}

test "the rows of several values are summarized together" {
  (dataset, both) = (dataset_of(three_wards), requests_in(["North", "South"]))
  tally = "Used 4 of 8 rows. Omitted 4: 3 outside the filter, 1 total line."
  expect outcome_text(dataset, both) == "85. {tally}"
  expect outcome_text(dataset, Question { ..both, measure: "On-time rate", summary: :combined })
    == "82.4%. {tally}"
  expect outcome_text(dataset, Question {
    ..both,
    measure: "Population",
    summary: :latest,
    date: "Month",
  }).starts_with("5,200. Used 2 of 8 rows.")
}

test "“is not” keeps a row whose cell is blank, but not a total line" {
  dataset = dataset_of(three_wards)
  expect outcome_text(dataset, requests_outside(["East"]))
    == "90. Used 5 of 8 rows. Omitted 3: 2 outside the filter, 1 total line."
  expect outcome_text(dataset, requests_outside(["East", "South"]))
    .starts_with("35. Used 3 of 8 rows.")
}

test "shares are of the kept rows that have a ward" {
  shape = Shape.ranking(Ranking { category: "Ward", chart: :shares })
  report = report_on(Question { ..requests_outside(["East"]), shape })
  :chart(_, series) = report.body else panic("a question has a chart")
  drawn = ranking_chart.draw_shares(series).text()
  expect series.points.map(it => "{it.label} {series.text(it)}") == ["South 55", "North 30"]
  expect [">64.7%<", ">35.3%<", ">85<"].all(words => drawn.contains(words))
  expect report.tally()
    == "Used 4 of 8 rows. Omitted 4: 2 outside the filter, 1 with Ward blank, 1 total line."

  no_ward = Question { ..requests_outside(["North", "South", "East"]), shape }
  expect reports.outcome_of(dataset_of(three_wards), :question(no_ward)) is :broken(:no_rows(_))
}

test "a trend and a comparison go by the same filter" {
  both = Question { ..requests_in(["North", "South"]), date: "Month" }
  yearly = Question { ..both, shape: :trend(Trend { step: :year }) }
  expect outcome_text(dataset_of(three_wards), yearly).starts_with("40 45. Used 4 of 8 rows.")

  compared = Question { ..both, period: :last_months(1), is_compared: true }
  expect outcome_text(dataset_of(three_wards), compared)
    .starts_with("45. Used 4 of 8 rows, 2 of them for the comparison.")
  expect report_on(compared).changes?.all[0].text == "Up 5 (12.5%) from 40"
}

fn words_for(question: Question) -> (Text, Text) {
  report = report_on(question)
  (report.title, report.method)
}

test "the title and the method say what's kept or left out" {
  expect words_for(requests_in(["North"]))
    == ("Requests (North)", "The sum of Requests, where Ward is “North”.")
  expect words_for(requests_in(["North", "South", "East"]))
    == (
      "Requests (North, South or East)",
      "The sum of Requests, where Ward is “North”, “South” or “East”.",
    )
  expect words_for(requests_outside(["East", "South"]))
    == (
      "Requests (not East or South)",
      "The sum of Requests, leaving out rows where Ward is “East” or “South”.",
    )
}

test "the title shortens a list of over three, and the method doesn't" {
  expect words_for(requests_outside(["East", "West", "Bay", "Hill"]))
    == (
      "Requests (not East, West or 2 others)",
      "The sum of Requests, leaving out rows where Ward is “East”, “West”, “Bay” or “Hill”.",
    )
}

const repeated = "“Population” is repeated for each “Offense”"

fn population_where(filter: Filter) -> Question {
  Question { measure: "Population", summary: :latest, date: "Month", filter }
}

test "a snapshot that's copied for each offense isn't added over two that a filter keeps" {
  (filter, more) = each(
    (Filter("Offense", ["Theft", "Fraud"]), ""),
    (Filter("Offense", ["Arson"], mode: :leave_out), ""),
    (Filter("Offense", ["Fraud"], mode: :leave_out), "\n2026-01,North,Arson,1,1000"),
    (Filter("Offense", ["Fraud"], mode: :leave_out), "\n2026-01,North,,1,1000"),
  )

  expect outcome_text(dataset_of("{crimes}{more}"), population_where(filter)).starts_with(repeated)
}

test "nor is a rate divided by it" {
  rate = Role { kind: :rate, numerator: "Cases", denominator: "Population" }
  dataset = dataset_with_roles(crimes.replace("Population", "Population,Rate"), [("Rate", rate)])
  question = Question { ..population_where(Filter("Offense", ["Theft", "Fraud"])), measure: "Rate" }
  expect outcome_text(dataset, question).starts_with(repeated)
}

test "it's shown if the filter leaves one offense, or if each has a bar of its own" {
  dataset = dataset_of("{crimes}\n2026-01,North,Total,3,1000")
  one = each(Filter("Offense", ["Fraud"], mode: :leave_out), Filter("Offense", ["Theft", "Arson"]))
  expect outcome_text(dataset, population_where(one)).starts_with("5,000. Used 2 of 5 rows.")

  both = population_where(Filter("Offense", ["Theft", "Fraud"]))
  expect outcome_text(dataset, Question {
    ..both,
    shape: :ranking(Ranking { category: "Offense" }),
  }).starts_with("5,000 5,000. Used 4 of 5 rows.")
}
