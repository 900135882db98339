// The ways of reading a block that this folder's tests share.
import html
import markup
import ../rules/questions { Question }
import ../table/datasets { Dataset }
import ./reports

// A block's figures and its tally, or why it's broken.
pub fn outcome_text(dataset: Dataset, question: Question) -> Text {
  match reports.outcome_of(dataset, :question(question)) {
    :shown(report) => {
      :chart(_, series) = report.body else panic("a question has a chart")
      "{series.points.map(point => series.text(point)).join(" ")}. {report.tally()}"
    }
    :broken(problem) => problem.explanation()
  }
}

// All that a reader sees, apart from the chart's picture.
pub fn words_of(block: Html) -> Text {
  var words = List<Text>(), depth = 0
  for token in html.tokens(block.text()) {
    match token {
      :start(tag) if tag.name == "svg" => depth += 1
      :end(name) if name == "svg" => depth -= 1
      :text(text) if depth == 0 and not text.is_blank() => words.push(text.trim())
      else => {}
    }
  }

  words.join("|")
}
