// What a headline shows when a table's last row may be a sum that has no label.
import ../rules/questions { Question }
import ../samples { dataset_of }
import ../table/roles
import ./helpers { outcome_text }

const rows = "Month,Ward,Requests\n2026-01,North,10\n2026-01,South,20\n2026-01,East,30"

fn requests_in(text: Str) -> Text {
  outcome_text(dataset_of(text), Question { measure: "Requests", summary: :total })
}

test "a last row with no label is omitted if it's the sum of the others" {
  expect requests_in("{rows}\n,,60") == "60. Used 3 of 4 rows. Omitted 1 total line."
  expect requests_in("{rows}\n2026-01,Total,60\n,,60")
    == "60. Used 3 of 5 rows. Omitted 2 total lines."
}

test "it's added in if it has another number, or a label, or isn't last" {
  expect requests_in("{rows}\n,,55") == "115. Used 4 of 4 rows. Omitted 0."
  expect requests_in("{rows}\n2026-01,,60") == "120. Used 4 of 4 rows. Omitted 0."
  expect requests_in("{rows}\n,,60\n2026-01,West,5") == "125. Used 5 of 5 rows. Omitted 0."
}

test "it's added in if the row above has no label either" {
  expect requests_in("{rows}\n,,5\n,,65") == "130. Used 5 of 5 rows. Omitted 0."
  expect outcome_text(dataset_of("N\n1\n2\n3", [("N", :count)]), Question {
    measure: "N",
    summary: :total,
  }) == "6. Used 3 of 3 rows. Omitted 0."
}

test "it's added in if it's zero, or has only one number to be the sum of" {
  expect requests_in("Ward,Requests\nNorth,5\nSouth,-5\n,0") == "0. Used 3 of 3 rows. Omitted 0."
  expect requests_in("Ward,Requests\nNorth,5\nSouth,\n,5")
    == "10. Used 2 of 3 rows. Omitted 1 with Requests blank."
}

test "one count or snapshot is enough, but a rate isn't" {
  text = "Ward,Requests,Other\nNorth,10,0.1\nSouth,20,0.2\n,99,0.3"
  (kind, total) = each((roles.Kind.count, "30."), (:snapshot, "30."), (:rate, "129."))
  question = Question { measure: "Requests", summary: :total }
  expect outcome_text(dataset_of(text, [("Other", kind)]), question).starts_with(total)
}
