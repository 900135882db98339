import html
import ../rules/drafts { Content }
import ../rules/questions { Question, Ranking, Trend }
import ../table/roles { Role }
import ../samples { dataset_of, dataset_with_roles, wards }
import ./helpers { words_of }

fn drawn(text: Str, content: Content, caption: Str = "") -> Html {
  :shown(report) = reports.outcome_of(dataset_of(text), content) else panic("the block is broken")
  draw_block(Block { id: 1, content, caption }, report, Map())
}

fn attributes(block: Html, class: Str, name: Str) -> List<Text> {
  html.tokens(block.text()).filter_map(token => match token {
    :start(tag) if (try tag.get("class")).starts_with(class) => Text(try tag.get(name))
    else => none
  })
}

fn fees_by(ranking: Ranking) -> Content {
  :question(Question { shape: :ranking(ranking), measure: "Fees", summary: :total })
}

test "bars are in proportion, on either side of zero" {
  block = drawn("Ward,Fees\nA,30\nB,-10\nC,20", fees_by(Ranking { category: "Ward" }))
  expect attributes(block, "pb-bar", "x") == ["25.00%", "25.00%", "0.00%"]
  expect attributes(block, "pb-bar", "width") == ["75.00%", "50.00%", "25.00%"]
}

test "each slice starts where the last one ended" {
  block = drawn("Ward,Fees\nA,1\nB,5\nC,2", fees_by(Ranking { category: "Ward", chart: :shares }))
  expect attributes(block, "pb-slice", "stroke-dasharray")
    == ["62.50 100", "25.00 100", "12.50 100"]
  expect attributes(block, "pb-slice", "stroke-dashoffset") == ["0.00", "-62.50", "-87.50"]
}

test "a ring says its whole, and each slice's amount and share" {
  text = "Ward,Fees\nA,100\nB,40\nC,20\nD,15\nE,10\nF,8\nG,4\nH,3"
  expect words_of(drawn(text, fees_by(Ranking { category: "Ward", chart: :shares })))
    == [
      "Fees by ward|200|in all",
      "A|100|50.0%|B|40|20.0%|C|20|10.0%|D|15|7.5%|E|10|5.0%|F|8|4.0%|2 others|7|3.5%",
      "The sum of Fees.|Used 8 of 8 rows. Omitted 0.",
    ].join("|")
}

test "a trend says its dates, its unit, each figure, its footnote, its method and its rows" {
  shape = questions.Shape.trend(Trend { step: :month })
  question = Question { shape, measure: "Requests per 1000", summary: :latest, date: "Month" }
  expect words_of(drawn(wards.replace("4100", ""), :question(question)))
    == [
      "Requests per 1000 by month|Dec 2025 to Feb 2026 · per 1,000",
      "Show the figures|Dec 2025|20.0|Jan 2026|18.2†|Feb 2026|35.1",
      "† Leaves out rows that have a blank or unreadable cell.",
      "The sum of Requests ÷ the sum of Population, at the last date in each month.",
      "Used 5 of 6 rows. Omitted 1 with Population blank.",
    ].join("|")
}

test "a trend is drawn in the chart that was chosen" (chart: questions.TrendChart) {
  shape = questions.Shape.trend(Trend { step: :month, chart })
  question = Question { shape, measure: "Requests", summary: :total, date: "Month" }
  columns = attributes(drawn(wards, :question(question)), "pb-column", "height")
  expect columns.size == if chart == :columns { 3 } else { 0 }
}

test "a ranking of zeros is drawn" (chart: questions.RankingChart) {
  block = drawn("Ward,Fees\nA,0\nB,0", fees_by(Ranking { category: "Ward", chart }))
  expect block.text().contains(">0<") and not block.text().contains("NaN")
}

test "cells and captions can't become markup" {
  text = wards.replace("North", "<img src=x>")
  block = drawn(text, :dictionary(["Ward"]), caption: "<script>").into_text()
  expect not block.contains("<img") and block.contains("&lt;img src=x&gt;")
  expect not block.contains("<script") and block.contains("&lt;script&gt;")
}

table Odd   | cell: Str {
  blank     | ""
  zero      | "0"
  tiny      | "0.000001"
  huge      | "999999999999999"
  debt      | "-999999999999999.5"
  word      | "n/a"
  total     | "Total"
  first_day | "1000-01-01"
  last_day  | "9999-12-31 23:59"
}

type Name = a | b | c

test "whatever a table holds, and whatever is asked of it, a block is drawn or broken" (
  rows: List<(Odd, Odd, Odd, Odd)>,
  measure: Name?,
  summary: questions.Summary,
  trend: questions.Trend,
  chart: questions.RankingChart,
  per: roles.Per,
  has_ids: Bool,
) {
  var text = "Day,Ward,a,b,c,ID\n2026-01-01,North,1,1,1%,"
  for id, (day, ward, a, b) in rows {
    text.add("\n{day.cell},{ward.cell},{a.cell},{b.cell},1%,{if has_ids { id } else { 0 }}")
  }

  dataset = dataset_with_roles(text, [
    ("Day", Role { kind: :date }),
    ("Ward", Role { kind: :category }),
    ("a", Role { kind: :count }),
    ("b", Role { kind: :snapshot }),
    ("c", Role { kind: :rate, numerator: "a", denominator: "b", per }),
  ])

  for shape in [
    questions.Shape.headline,
    :ranking(Ranking { category: "Ward", chart }),
    :trend(trend),
  ] {
    content = Content.question(Question {
      shape,
      measure: measure.map(it => Text(it.name)),
      summary,
      date: "Day",
    })

    :shown(report) = reports.outcome_of(dataset, content) else continue
    block = draw_block(Block { id: 1, content }, report, Map())
    expect block.text().contains("Used {report.used} of {rows.size + 1} row")
    expect not block.text().contains("NaN") and not block.text().lower_ascii().contains("inf")
  }
}
