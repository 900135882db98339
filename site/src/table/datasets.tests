import ../samples { dataset_of, dataset_with_roles, wards }

test "cells are read by their column's role" {
  dataset = dataset_of(wards)
  expect dataset.names_of(:rate) == ["Fixed rate", "Requests per 1000"]
  expect dataset.field("Requests")?.amount(1) == i128(90_000_000)
  expect dataset.field("Month")?.grain == :month
  expect dataset.values_of(dataset.fields[1]) == ["North", "South"]
}

test "a date of another length than the rest isn't read" {
  month = dataset_of("Month,Trees\n2026-01,1\n2026-02,2\n2026,3").fields[0]
  expect month.dates.map(date => date is none) == [false, false, true]
}

test "days that are all the first of a month are months" {
  expect dataset_of("When\n1/1/2026\n2/1/2026\n3/1/2026").fields[0].grain == :month
  expect dataset_of("When\n1/1/2026\n2/1/2026\n3/2/2026").fields[0].grain == :day
}

test "dates are noticed whatever their column is marked as" (kind: roles.Kind) {
  expect dataset_of(wards, [("Month", kind)]).has_dates()
  expect not dataset_of("Ward,Population\nNorth,1000").has_dates()
}

test "a year is divided by its months, but a month isn't by its year" {
  dataset = dataset_of("Year,Month,Population\n2026,2026-01,5\n2026,2026-02,6")
  expect dataset.fields.map(field => field.divider_for_snapshots) == ["Month", none, none]
}

test "months' names divide a year too, unless they're set aside" {
  text = "Year,Month,Population\n2026,Jan,5\n2026,Feb,6"
  expect dataset_of(text).fields[0].divider_for_snapshots == "Month"
  expect dataset_of(text, [("Month", :other)]).fields[0].divider_for_snapshots is none
}

test "a spreadsheet's total line is found" {
  dataset = dataset_of("Ward,Age,Trees\nNorth,Total,1\nTotal Hill,Total,2\nTOTAL,Total,3")
  expect dataset.total_lines.keys() == [2]
  expect dataset.values_of(dataset.fields[0]) == ["North", "Total Hill"]
}

test "each word for a total is found, in the first column, a category or a date" {
  word = each("Total", "totals", "Subtotal", "GRAND TOTAL")
  lines = ["{word},,,,9", ",{word},,,9", ",,{word},,9", "1,2026-01,North,{word},9"]
  text = "ID,Month,Ward,Note,Trees\n{lines.join("\n")}"
  marked = [("ID", roles.Kind.other), ("Month", :date), ("Ward", :category), ("Note", :other)]
  expect dataset_of(text, marked).total_lines.keys() == [0, 1, 2]
}

test "a year's total line doesn't divide that year" {
  dataset = dataset_of("Year,Month,Population\n2026,2026-01,5\n2026,Total,5", [("Month", :date)])
  expect dataset.fields[0].divider_for_snapshots is none
}

test "a spreadsheet's subtotals are found, and a total with a colon" {
  text = "Ward,Cases\nNorth,1\nNorth,2\nNorth Total,3\nSouth,4\nSouth Total,4\nTotal:,7"
  expect dataset_of(text).total_lines.keys() == [2, 4, 5]
}

type Group = Int where 0 <= it <= 3

test "a table with subtotals put in has the rows that it had without them" (
  groups: List<(Group, Bool)>,
  is_by_month: Bool,
) {
  word = each("Total", "total:", "TOTALS", "Subtotal", "Sub-total")
  names = if is_by_month {
    ["2026-01", "2026-02", "2026-03", "2026-04"]
  } else {
    ["North", "Old Town", "Total Hill", "Red Total"]
  }

  var text = "ID,Year,Name,Staff\n0,2026,{names[0]},5", wanted = List<Int>(), row = 1
  for (group, has_subtotal) in groups {
    text.add("\n{row},2026,{names[group]},5")
    row += 1
    if has_subtotal {
      text.add("\n,2026,{names[group]} {word},5")
      wanted.push(row)
      row += 1
    }
  }

  kind = if is_by_month { roles.Kind.date } else { :category }
  dataset = dataset_of("{text}\nGrand {word},,,5", [("ID", :other), ("Name", kind)])
  expect dataset.total_lines.keys().sorted() == wanted + [row]

  // Nor does a subtotal pass for a second month of the year.
  has_two_months = is_by_month and groups.any(((group, _)) => group != 0)
  expect (dataset.fields[1].divider_for_snapshots is not none) == has_two_months
}

test "after any run of marks and unmarks, the total lines are those of the values that are shown" (
  toggles: List<Group>,
  kind: roles.Kind,
) {
  values: List<Text> = ["North", "North Total", "Total", "Citywide"]
  text = "Ward\n{values.join("\n")}"
  var role = Role { kind }, wanted = [false, true, true, false]
  for at in toggles {
    wanted[at] = not wanted[at]
    field = dataset_with_roles(text, [("Ward", role)]).fields[0]
    role =
      field.with_totals(values.filter(value => wanted[values.find(value) else panic("it's there")]))
  }

  dataset = dataset_with_roles(text, [("Ward", role)])
  rows = [0, 1, 2, 3].filter(row => wanted[row])
  expect dataset.total_lines.keys().sorted() == rows
  expect dataset.fields[0].totals().sorted() == rows.map(row => values[row]).sorted()
}
