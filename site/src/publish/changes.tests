// What a reader sees of a block that's compared with a year earlier.
import ../rules/drafts { Block }
import ../rules/periods { Period }
import ../rules/questions { Filter, Places, Ranking, Summary }
import ../samples { dataset_of, fifteen_months, quarters, visits }
import ./reports
import ./helpers { words_of }
import ./blocks

fn ask(
  measure: Text?,
  summary: Summary,
  date: Str = "Month",
  period: Period = :year_to_date,
) -> Question {
  Question { measure, summary, date, period, is_compared: true }
}

fn bars(question: Question, category: Str, places: Places = 10) -> Question {
  Question { ..question, shape: :ranking(Ranking { category, places }) }
}

// All of a block's words but its title, its own dates and its method.
fn read(text: Str, question: Question) -> List<Text> {
  block = Block { id: 1, content: :question(question) }
  match reports.outcome_of(dataset_of(text), block.content) {
    :broken(problem) => [problem.explanation()]
    :shown(report) => {
      words = words_of(blocks.draw_block(block, report, Map())).split('|').list()
      words[2..].filter(it => it != report.method).map(it => Text(it))
    }
  }
}

test "a total, a rate and a snapshot are each compared by their own summary" {
  expect read(fifteen_months(), ask("Requests", :total)) == [
    "135",
    "Up 15 (12.5%) from 120 for Jan 2025 to Mar 2025",
    "Used 12 of 30 rows, 6 of them for the comparison. Omitted 18 outside the period.",
  ]
  expect read(fifteen_months(), ask("On-time rate", :combined))[..2]
    == ["84.4%", "Up 4.4 points from 80.0% for Jan 2025 to Mar 2025"]
  expect read(fifteen_months(), ask("Population", :latest)) == [
    "5,200",
    "Up 200 (4.0%) from 5,000 for Mar 2025",
    "Used 4 of 30 rows, 2 of them for the comparison. Omitted 26: 8 from an earlier date, 18 outside the period.",
  ]
}

test "a headline stands alone if the earlier period has only some of its months" {
  expect read(fifteen_months(), ask("Requests", :total, period: :last_months(12))) == [
    "495",
    "Not compared: that would use rows from Apr 2025, but none from Apr 2024.",
    "Used 24 of 30 rows, none of them for the comparison. Omitted 6 from a year earlier but not compared.",
  ]
}

test "bars are ranked and placed by their current figures" {
  requests = ask("Requests", :total)
  south: List<Text> = [
    "Compared with Jan 2025 to Mar 2025",
    "South",
    "75",
    "Down 15 (16.7%) from 90",
  ]
  expect read(fifteen_months(), bars(requests, "Ward"))[..7]
    == south + ["North", "60", "Up 30 (100.0%) from 30"]
  expect read(fifteen_months(), bars(requests, "Ward", places: 1))
    == south + [
      "Shows the highest 1 of 2.",
      "Used 6 of 30 rows, 3 of them for the comparison. Omitted 24: 3 from a year earlier but not compared, 18 outside the period, 3 outside the places shown.",
    ]
  expect read(
    fifteen_months().replace("2025-02,North,10", "2025-02,North,"),
    bars(requests, "Ward"),
  )
    == south + [
      "North",
      "60",
      "Not compared: that would use rows from Feb 2026, but none from Feb 2025.",
      "Used 9 of 30 rows, 3 of them for the comparison. Omitted 21: 2 from a year earlier but not compared, 1 with Requests blank, 18 outside the period.",
    ]
}

test "an earlier bar has its own † mark" {
  text = "{fifteen_months()}\n2025-02,South,n/a,1,1%,1"
  expect read(text, bars(ask("Requests", :total), "Ward"))[1..8] == [
    "South",
    "75",
    "Down 15 (16.7%) from 90†",
    "North",
    "60",
    "Up 30 (100.0%) from 30",
    series.gap_footnote,
  ]
}

test "a repeated row a year earlier refuses only the comparison" {
  text = "{fifteen_months()}\n2025-03,North,10,5,50.0%,1000"
  population = ask("Population", :latest)
  expect read(text, Question { ..population, is_compared: false })[0] == "5,200"
  expect read(text, population)[0].starts_with("“Population” would be added over rows 5 and 31")
}

test "days are compared up to the same day, or to the end of the same month" {
  question = ask("Visits", :total, date: "Date")
  expect read(visits, question) == [
    "20",
    "Up 4 (25.0%) from 16 for 1 Jan 2024 to 9 Mar 2024",
    "Used 5 of 7 rows, 3 of them for the comparison. Omitted 2: 1 outside the period, 1 with Date blank.",
  ]
  expect read(visits.replace("2025-03-09,2\n", ""), question) == [
    "18",
    "Up 6 (50.0%) from 12 for 1 Jan 2024 to 29 Feb 2024",
    "Used 3 of 6 rows, 2 of them for the comparison. Omitted 3: 2 outside the period, 1 with Date blank.",
  ]
}

const repairs = """
  Opened,Type
  2025-01-05,Pothole
  2025-01-20,Light
  2025-02-03,Pothole
  2026-01-07,Pothole
  2026-02-10,Pothole
  2026-02-11,Light
  2026-02-12,Light
  2026-02-12,Graffiti
  """

test "a total of rows goes by the whole table's months" {
  rows = ask(none, :total, date: "Opened")
  expect read(repairs, bars(rows, "Type"))[1..].join("|")
    == "Light|2|Up 1 (100.0%) from 1|Pothole|2|Unchanged from 2|Graffiti|1|Up 1 from 0|"
      + "Used 8 of 8 rows, 3 of them for the comparison. Omitted 0."
  expect read(repairs, Question { ..rows, filter: Filter("Type", ["Graffiti"]) })[..2]
    == ["1", "Up 1 from 0 for 1 Jan 2025 to 12 Feb 2025"]

  alone = read(repairs.replace("2025-02-03,Pothole\n", ""), bars(rows, "Type"))
  why = "Not compared: the table has rows from Feb 2026, but none from Feb 2025."
  expect alone[..9] == ["Light", "2", why, "Pothole", "2", why, "Graffiti", "1", why]
  expect alone[9].starts_with("Used 5 of 7 rows, none of them for the comparison.")
}

test "quarters are compared with quarters" {
  expect read(quarters, ask("Spending", :total, date: "Quarter", period: :last_months(3)))[..2]
    == ["150", "Up 50 (50.0%) from 100 for Q1 2025"]
}

test "each side keeps its own cents" {
  expect read("Month,Fees\n2025-01,$120.50\n2026-01,$135", ask("Fees", :total))[..2]
    == ["$135", "Up $14.50 (12.0%) from $120.50 for Jan 2025"]
}
