// What a block shows when it's limited to a period.
import ../rules/periods { Period }
import ../rules/questions { Filter, Question, Ranking, Summary, Trend, TrendChart }
import ../samples { dataset_of, dataset_with_roles, fifteen_months, quarters }
import ../table/datasets { Dataset }
import ../table/dates { Grain }
import ../table/roles { Kind, Role }
import ./reports
import ./helpers { outcome_text }

fn ask(measure: Str, summary: Summary, period: Period?, date: Str = "Month") -> Question {
  Question { measure, summary, date, period }
}

fn requests(period: Period?) -> Question { ask("Requests", :total, period) }

fn trend(step: Grain, chart: TrendChart, period: Period) -> Question {
  Question { ..requests(period), shape: :trend(Trend { step, chart }) }
}

// A block's dates, and then its footnotes.
fn notes(dataset: Dataset, question: Question) -> List<Text> {
  :shown(report) = reports.outcome_of(dataset, :question(question)) else panic("it's broken")
  :chart(_, series) = report.body else panic("a question has a chart")
  [report.dates else ""] + series.footnotes
}

test "a total is of its period's rows, and the others are omitted" {
  dataset = dataset_of(fifteen_months())
  expect outcome_text(dataset, requests(none)) == "615. Used 30 of 30 rows. Omitted 0."
  expect outcome_text(dataset, requests(:last_months(12)))
    == "495. Used 24 of 30 rows. Omitted 6 outside the period."
  expect outcome_text(dataset, requests(:year_to_date))
    == "135. Used 6 of 30 rows. Omitted 24 outside the period."
  expect outcome_text(dataset, requests(:last_full_year))
    == "480. Used 24 of 30 rows. Omitted 6 outside the period."
  expect notes(dataset, requests(:last_full_year)) == ["Last full year: Jan 2025 to Dec 2025"]
}

test "a year can start in July, and a table that starts after its period is noted" {
  dataset = dataset_of(fifteen_months(), year_start: 7)
  expect outcome_text(dataset, requests(:year_to_date)).starts_with("375. Used 18 of 30 rows.")
  expect notes(dataset, requests(:year_to_date)) == ["Year to date: Jul 2025 to Mar 2026"]
  expect outcome_text(dataset, requests(:last_full_year)).starts_with("240. Used 12 of 30 rows.")
  expect notes(dataset, requests(:last_full_year)) == [
    "Last full year: Jul 2024 to Jun 2025 · rows for Jan 2025 to Jun 2025",
    "The table starts in Jan 2025, after this period begins.",
  ]
}

test "a table that starts late in the period's first month isn't noted" {
  dataset = dataset_of("Day,Visits\n2026-01-31,1\n2026-02-10,2")
  expect notes(dataset, ask("Visits", :total, :year_to_date, date: "Day"))
    == ["Year to date: 1 Jan 2026 to 10 Feb 2026 · rows for 31 Jan 2026 to 10 Feb 2026"]
}

test "summaries work within the period, which allows no others" {
  dataset = dataset_of(fifteen_months())
  expect outcome_text(dataset, ask("Population", :average, :last_months(12))).starts_with("5,050. ")
  expect outcome_text(dataset, ask("Population", :latest, :last_full_year))
    == "5,000. Used 2 of 30 rows. Omitted 28: 22 from an earlier date, 6 outside the period."
  expect outcome_text(dataset, ask("Population", :total, :last_months(1))).contains("is a snapshot")
}

test "the table's date ignores total lines, but not the rows that a block leaves out" {
  last_month = requests(:last_months(1))
  expect outcome_text(
    dataset_of("{fifteen_months()}\n2026-04,Total,615,498,81.0%,5200"),
    last_month,
  ) == "45. Used 2 of 31 rows. Omitted 29: 28 outside the period, 1 total line."

  south = Question { ..last_month, filter: Filter("Ward", ["South"]) }
  march = "\n2026-03,South,25,20,80.0%,4100"
  for changed in ["", "\n2026-03,South,,20,80.0%,4100"] {
    expect outcome_text(dataset_of(fifteen_months().replace(march, changed)), south)
      .starts_with("There are no rows that this block can use.")
  }
}

test "a gap outside the period is no fault, and marks no bar" {
  dataset = dataset_of(fifteen_months().replace("2025-02,North,10", "2025-02,North,"))
  bars = Question { ..requests(:year_to_date), shape: :ranking(Ranking { category: "Ward" }) }
  expect outcome_text(dataset, bars) == "75 60. Used 6 of 30 rows. Omitted 24 outside the period."
}

test "a running total starts with its period" {
  expect outcome_text(dataset_of(fifteen_months()), trend(:month, :running_total, :last_months(3)))
    .starts_with("45 90 135. ")
}

test "a trend's years stay calendar ones, and are marked where the period cuts them" {
  dataset = dataset_of(fifteen_months(), year_start: 7)
  by_year = trend(:year, :columns, :year_to_date)
  expect outcome_text(dataset, by_year).starts_with("240† 135†. ")
  expect notes(dataset, by_year)[1] == "† 2025 has rows only for Jul 2025 to Dec 2025."
  expect notes(dataset, trend(:year, :columns, :last_months(1)))
    == ["Last 1 month: Mar 2026", "† 2026 has rows only for Mar 2026."]
}

test "a period can't cut through a quarter" {
  (january, february) = (dataset_of(quarters), dataset_of(quarters, year_start: 2))
  cut = "“Quarter” is only given to the quarter, and this period would cut through one."
  expect outcome_text(january, ask("Spending", :total, :last_months(6), date: "Quarter"))
    == "280. Used 2 of 5 rows. Omitted 3 outside the period."
  expect outcome_text(january, ask("Spending", :total, :last_months(4), date: "Quarter")) == cut
  expect outcome_text(february, ask("Spending", :total, :year_to_date, date: "Quarter")) == cut
}

const split_dates = "Year,Month,Trees\n2025,Jan,1\n2025,Feb,2\n2026,Jan,3\n2026,Feb,4"

test "a year that Month divides has no period, however Month is marked" (
  period: Period,
  kind: Kind,
) {
  if kind == :date { return }
  expect outcome_text(
    dataset_of(split_dates, [("Month", kind)]),
    ask("Trees", :total, period, date: "Year"),
  ).starts_with("Rows with one “Year” differ in “Month”")
}

test "what the editor says of a time decides whether it divides a year" {
  rounds = split_dates.replace("Month", "Round").replace("Jan", "First").replace("Feb", "Second")
  question = ask("Trees", :total, :year_to_date, date: "Year")
  kind = each(Kind.category, Kind.other)
  expect outcome_text(dataset_of(rounds), question).starts_with("7. ")
  expect outcome_text(
    dataset_with_roles(rounds, [("Round", Role { kind, is_time: true })]),
    question,
  ).starts_with("Rows with one “Year” differ in “Round”")
  expect outcome_text(
    dataset_with_roles(split_dates, [("Month", Role { kind, is_time: false })]),
    question,
  ).starts_with("7. ")
}

test "a column of days has periods, though another date divides it" {
  dataset = dataset_of("Opened,Closed,Trees\n2026-01-05,2026-01-09,1\n2026-01-05,2026-02-10,2")
  expect outcome_text(dataset, ask("Trees", :total, :last_months(1), date: "Opened"))
    .starts_with("3. ")
}

test "a column with no dates in it has no period" {
  dataset = dataset_of("Month,Requests\nsoon,1", [("Month", :date)])
  expect outcome_text(dataset, requests(:year_to_date))
    == "“Month” has no date to reckon a period from."
}
