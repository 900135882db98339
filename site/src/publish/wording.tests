import ../rules/questions { Filter, Ranking, Trend }
import ../samples { dataset_of, wards }

// The title, the dates, the method and the tally.
fn words_for(text: Str, question: Question) -> List<Text> {
  dataset = dataset_of(text)
  answer = figures.answer(dataset, question)
  [
    title(question),
    span(dataset, answer) else "",
    method(dataset, question, answer),
    tally(answer.used_count(), dataset.row_count, group_omitted(answer.omitted)),
  ]
}

test "a headline rate shows both of its sums" {
  expect words_for(wards, Question { measure: "Fixed rate", summary: :combined }) == [
    "Fixed rate",
    "Dec 2025 to Feb 2026",
    "Fixed (205) ÷ Requests (400).",
    "Used 6 of 6 rows. Omitted 0.",
  ]
}

test "a snapshot says which date it's from, and accounts for the other rows" {
  question = Question {
    shape: :ranking(Ranking { category: "Ward" }),
    measure: "Population",
    summary: :latest,
    date: "Month",
  }

  expect words_for(wards.replace("4500", "n/a"), question) == [
    "Population by ward",
    "Feb 2026",
    "The sum of Population, at the latest date.",
    "Used 1 of 6 rows. Omitted 5: 4 from an earlier date, 1 with Population unreadable.",
  ]
}

test "a filter and an average are both in the title" {
  question = Question {
    shape: :trend(Trend { step: :year }),
    measure: "Population",
    summary: :average,
    date: "Month",
    filter: Filter("Ward", ["North"]),
  }

  expect words_for(wards, question) == [
    "Population, on average, by year (North)",
    "Dec 2025 to Feb 2026",
    "The sum of Population at each date, averaged over the dates, where Ward is “North”.",
    "Used 3 of 6 rows. Omitted 3 outside the filter.",
  ]
}

test "a count's average says that it's by row" {
  expect words_for(wards, Question { measure: "Requests", summary: :average })[2]
    == "The sum of Requests, divided by the number of rows."
}

test "no dates are given if a row that was used has none" {
  text = wards.replace("2026-02,South", ",South")
  expect words_for(text, Question { measure: "Requests", summary: :total })[1] == ""
}

test "omitted rows are listed in runs" {
  expect OmittedRows { omission: :outranked, numbers: [4] }.list() == "row 4"
  expect OmittedRows { omission: :outranked, numbers: [1, 2, 3, 7, 9, 10] }.list()
    == "rows 1–3, 7, 9–10"
}

test "a large count has commas" {
  expect tally(1200, 1200, []) == "Used 1,200 of 1,200 rows. Omitted 0."
}
