import html
import ../rules/drafts { Content }
import ../rules/questions { Question, Ranking }
import ../samples { dataset_of, wards }

fn drawn(text: Str, content: Content, caption: Str = "") -> Html {
  :shown(report) = reports.outcome_of(dataset_of(text), content) else panic("the block is broken")
  draw_block(Block { id: 1, content, caption }, report, Map())
}

fn attributes(block: Html, class: Str, name: Str) -> List<Text> {
  html.tokens(block.text()).filter_map(token => match token {
    :start(tag) if (try tag.get("class")).starts_with(class) => Text(try tag.get(name))
    else => none
  })
}

fn fees_by(ranking: Ranking) -> Content {
  :question(Question { shape: :ranking(ranking), measure: "Fees", summary: :total })
}

test "bars are in proportion, on either side of zero" {
  block = drawn("Ward,Fees\nA,30\nB,-10\nC,20", fees_by(Ranking { category: "Ward" }))
  expect attributes(block, "pb-bar", "x") == ["25.00%", "25.00%", "0.00%"]
  expect attributes(block, "pb-bar", "width") == ["75.00%", "50.00%", "25.00%"]
}

test "each slice starts where the last one ended" {
  block = drawn("Ward,Fees\nA,1\nB,5\nC,2", fees_by(Ranking { category: "Ward", chart: :shares }))
  expect attributes(block, "pb-slice", "stroke-dasharray")
    == ["62.50 100", "25.00 100", "12.50 100"]
  expect attributes(block, "pb-slice", "stroke-dashoffset") == ["0.00", "-62.50", "-87.50"]
}

test "a ranking of zeros is drawn" (chart: questions.RankingChart) {
  block = drawn("Ward,Fees\nA,0\nB,0", fees_by(Ranking { category: "Ward", chart }))
  expect block.text().contains(">0<") and not block.text().contains("NaN")
}

test "cells and captions can't become markup" {
  text = wards.replace("North", "<img src=x>")
  block = drawn(text, :dictionary(["Ward"]), caption: "<script>").into_text()
  expect not block.contains("<img") and block.contains("&lt;img src=x&gt;")
  expect not block.contains("<script") and block.contains("&lt;script&gt;")
}
