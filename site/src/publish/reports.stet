// Everything that a block shows, or else the reason that it's broken.
import ../rules/baselines { Tails }
import ../rules/comparisons { Comparison }
import ../rules/drafts { Content }
import ../rules/figures { Answer }
import ../rules/losses
import ../rules/questions { Question }
import ../rules/refusals { Refusal }
import ../table/datasets { Dataset }
import ./changes { Changes }
import ./dictionary { Entry }
import ./series { Series }
import ./tails
import ./wording { OmittedRows }

pub type Drawing = number | bars | shares | line | columns

pub type Body = chart(Drawing, Series) | dictionary(List<Entry>)

pub data Report {
  title: Text,
  dates: Text?,
  method: Text,
  body: Body,
  used: Int,
  omitted: List<OmittedRows>,
  row_count: Int,
  // The comparison with a year earlier, whose rows are among the `used`.
  changes: Changes? = none,
  // What next month's review needs of a trend that has a period.
  tails: Tails? = none,
  // The filter's values that aren't in the table.
  missing_values: Set<Text> = Set(),
}

pub fn Report.tally(self) -> Text {
  wording.tally(@used, @row_count, @omitted, compared: @changes?.numbers.size)
}

pub fn Report.points(self) -> List<series.Point> {
  if @body is :chart(_, drawn) { drawn.points } else { [] }
}

pub type Problem = refused(Refusal) | no_rows(tally: Text) | no_value | no_columns

pub fn Problem.explanation(self) -> Text {
  match self {
    :refused(refusal) => refusal.explanation()
    :no_rows(tally) => "There are no rows that this block can use. {tally}"
    :no_value => "There's no rate to show, since its denominator doesn't add up to more than zero."
    :no_columns => "This dictionary doesn't list any columns."
  }
}

pub type Outcome = shown(Report) | broken(Problem)

pub fn outcome_of(dataset: Dataset, content: Content) -> Outcome {
  claim every name: Text {
    if content.names(name) and not dataset.has(name) { result is :broken(_) }
  }

  claim if losses.has_lost_totals(dataset) { result is :broken(_) }
  claim if result is :shown(report) {
    report.row_count == dataset.row_count
      and report.used + report.omitted.sum(rows => rows.numbers.size) == dataset.row_count
  }

  // Every block, even a dictionary, counts a row that's marked as a total as omitted.
  claim if result is :shown(report) {
    every row in 0..dataset.row_count {
      if dataset.is_marked(row) { report.omitted.any(rows => rows.numbers.has(row + 1)) }
    }
  }

  // A question is shown just when it has an answer with a value in it, and no comparison that's
  // refused. It's those that are drawn and accounted for, so all that's claimed of them holds for
  // the block.
  claim if content is :question(question) {
    if figures.answer(dataset, question) returns answer
        and comparisons.compare(dataset, question, answer) returns comparison {
      (result is :shown(_)) == answer.figures.any(figure => figure.value is not none)
        and (if result is :shown(report) { reports_answer(question, answer, comparison, report) })
    } else {
      result is :broken(:refused(_))
    }
  }

  claim if result is :shown(report) and content.filter() is some(filter) {
    every value in filter.values {
      report.missing_values.has(value) == (dataset.field(filter.column)?.cells.has(value) != true)
    }
  }

  // No slice of a ring is negative.
  claim if result is :shown(report) and report.body is :chart(:shares, drawn) {
    drawn.points.all(point => point.value is some(it) and it.top >= 0)
  }

  match content {
    :question(question) => report_on_question(dataset, question)
    :dictionary(columns) => report_on_columns(dataset, columns)
  }
}

spec fn reports_answer(
  question: Question,
  answer: Answer,
  comparison: Comparison?,
  report: Report,
) -> Bool {
  :chart(drawing, drawn) = report.body else return false
  series.are_points_of(question, answer.figures, drawn.points)
    and (drawing == :shares) == question.has_shares()
    and report.used
      == answer.figures.sum(figure => figure.readings.size) + (comparison?.rows.size else 0)
    and if comparison is some(it) {
      wording.lists_each_row(report.omitted, it.omitted)
        and report.changes is some(shown)
        and changes.are_changes_of(it, shown)
    } else {
      wording.lists_each_row(report.omitted, answer.omitted) and report.changes is none
    }
}

fn report_on_question(dataset: Dataset, question: Question) -> Outcome {
  answer = figures.answer(dataset, question) catch refusal { return :broken(:refused(refusal)) }
  comparison = comparisons.compare(dataset, question, answer) catch refusal {
    return :broken(:refused(refusal))
  }

  drawn = series.series_of(dataset, question, answer)
  report = Report {
    title: wording.title(question),
    dates: wording.scope(dataset, question, answer),
    method: wording.method(dataset, question, answer),
    changes: comparison.map(it => changes.changes_of(dataset, question, answer, it, drawn.style)),
    body: :chart(drawing_for(question), drawn),
    used: answer.used_count() + (comparison?.rows.size else 0),
    omitted: if comparison is some(it) {
      wording.group_omitted(it.omitted)
    } else {
      wording.group_omitted(answer.omitted)
    },
    row_count: dataset.row_count,
    tails: tails.of_trend(question, answer),
    missing_values: missing_values(dataset, question),
  }

  if answer.figures.is_empty() { return :broken(:no_rows(report.tally())) }
  if answer.figures.all(figure => figure.value is none) { return :broken(:no_value) }
  :shown(report)
}

fn missing_values(dataset: Dataset, question: Question) -> Set<Text> {
  filter = question.filter else return Set()
  filter.missing_from(dataset.field(filter.column)?.cells else [])
}

fn drawing_for(question: Question) -> Drawing {
  match question.shape {
    :headline => :number
    :ranking(ranking) => if ranking.chart == :shares { :shares } else { :bars }
    :trend(trend) => if trend.chart == :columns { :columns } else { :line }
  }
}

fn report_on_columns(dataset: Dataset, columns: [Text]) -> Outcome {
  if columns.first_where(name => not dataset.has(name)) is some(name) {
    return :broken(:refused(:vanished(name)))
  }

  // Its advice on a snapshot comes from the settings too.
  snapshots = columns.flat_map(name => dataset.snapshots_behind(name))
  loss = losses.of_totals(dataset)
    else snapshots.filter_map(name => losses.of_snapshot(dataset, try dataset.field(name))).first()
  if loss is some(refusal) { return :broken(:refused(refusal)) }

  if columns.is_empty() { return :broken(:no_columns) }
  listed = dataset.fields.filter(field => columns.has(field.name))
  numbers = dataset.total_lines.keys().map(row => row + 1).sorted()
  :shown(Report {
    title: "What's in the table",
    dates: none,
    method: "Lists {listed.size} of {dataset.fields.size.with_noun("column", "columns")}.",
    body: :dictionary(listed.map(field => dictionary.entry_for(dataset, field))),
    used: dataset.row_count - numbers.size,
    omitted: if numbers.is_empty() { [] } else { [OmittedRows { omission: :total_line, numbers }] },
    row_count: dataset.row_count,
  })
}
