import ../rules/questions { Filter }
import ../samples { dataset_of, wards }

// A block's tally, or why it's broken.
fn verdict(text: Str, content: Content) -> Text {
  match outcome_of(dataset_of(text), content) {
    :shown(report) => report.tally()
    :broken(problem) => problem.explanation()
  }
}

test "a dictionary states its rows too" {
  expect verdict("{wards}\nTotal", :dictionary(["Ward"]))
    == "Used 6 of 7 rows. Omitted 1 total line."
  expect outcome_of(dataset_of("{wards}\nTotal"), :dictionary(["Ward"])) is :shown(report)
    and report.omitted.map(rows => rows.list()) == ["row 7"]
}

test "a dictionary is broken by a vanished column, or by having none" {
  expect verdict(wards, :dictionary(["Ward", "Gone"])) == "“Gone” is no longer in the table."
  expect verdict(wards, :dictionary([])) == "This dictionary doesn't list any columns."
}

test "a total of no rows is broken, and not zero" {
  filter = Filter("Ward", ["East"])
  expect verdict(wards, :question(Question { measure: "Requests", summary: :total, filter }))
    .ends_with("can use. Used 0 of 6 rows. Omitted 6 outside the filter.")
}

test "a rate over nothing is broken" {
  filter = Filter("Ward", ["East"])
  content = Content.question(Question { measure: "Fixed rate", summary: :combined, filter })
  expect verdict("{wards}\n2026-02,East,0,0,,5,", content).starts_with("There's no rate to show")
}
