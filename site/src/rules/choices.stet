// Chooses suitable summaries for a question, and keeps them suitable as the editor changes it.
import ../table/datasets { Dataset }
import ../table/fields { Field }
import ../table/dates { Grain }
import ./comparisons
import ./figures
import ./periods { Period }
import ./plans { refusal }
import ./questions { Question, Ranking, Shape, Summary, Trend }
import ./refusals { Refusal }
import ./snapshots

// A new trend takes the shortest step that gives no more points than this.
const comfortable_points = 60

// Why a question's measure can't be summarized in this way, whatever is done with the figures.
pub fn summary_refusal(dataset: Dataset, question: Question, summary: Summary) -> Refusal? {
  plain = Question {
    measure: question.measure,
    summary,
    date: question.date,
    period: none,
    is_compared: false,
  }

  reason = try refusal(dataset, dated(dataset, plain))

  // It's a filter or a reassignment that mends these, and not another summary.
  if reason is :snapshot_repeated(_, _) | :setting_lost(_, _) { none } else { reason }
}

// The same, or else why the rows that this question would use can't be summarized in this way. That
// depends on its filter and its shape too.
pub fn choice_refusal(dataset: Dataset, question: Question, summary: Summary) -> Refusal? {
  summary_refusal(dataset, question, summary)
    else pair_refusal(dataset, with_summary(dataset, question, summary))
}

// The figures are worked out only if two of their rows may be refused.
fn pair_refusal(dataset: Dataset, question: Question) -> Refusal? {
  plan = plans.plan(dataset, question) catch _ { return none }
  if not snapshots.may_refuse_pair(dataset, plan) { return none }
  _ = comparisons.compare(dataset, question, figures.answer(dataset, question)) catch reason {
    return reason
  }

  none
}

fn any_refusal(dataset: Dataset, question: Question) -> Refusal? {
  refusal(dataset, question) else pair_refusal(dataset, question)
}

// Why a question's figures can't be drawn in this shape's chart. A reason that the plain chart has
// too is no fault of this one's.
pub fn chart_refusal(dataset: Dataset, question: Question, shape: Shape) -> Refusal? {
  plain = with_plain_chart(shape)
  if shape == plain { return none }
  reason = try any_refusal(dataset, Question { ..question, shape })
  if reason is :no_whole | :negative_shares(_) | :nothing_accumulates { return reason }
  if any_refusal(dataset, Question { ..question, shape: plain }) is none { reason } else { none }
}

// The same shape, with a chart that doesn't add its figures once more.
fn with_plain_chart(shape: Shape) -> Shape {
  match shape {
    :ranking(ranking) => :ranking(Ranking { ..ranking, chart: :bars })
    :trend(trend) if trend.chart == :running_total => :trend(Trend { ..trend, chart: :line })
    else => shape
  }
}

// The columns that hold numbers.
pub fn measures(dataset: Dataset) -> List<Text> {
  dataset.fields.filter_map(it => if it.role.kind is :count | :snapshot | :rate {
    it.name
  } else {
    none
  })
}

// The summary is kept if the new measure is like the old one, or takes the place of one that has
// vanished.
pub fn with_measure(dataset: Dataset, question: Question, measure: Text?) -> Question {
  changed = Question { ..question, measure }
  usual = usual_summary(dataset, changed)
  has_vanished = question.measure is some(name) and not dataset.has(name)
  is_kept = (has_vanished or usual == usual_summary(dataset, question))
    and choice_refusal(dataset, changed, question.summary) is none | some(:vanished(_))
  with_summary(dataset, changed, if is_kept { question.summary } else { usual })
}

// A chart that doesn't suit the new summary gives way to the plain one.
pub fn with_summary(dataset: Dataset, question: Question, summary: Summary) -> Question {
  plain = dated(dataset, Question { ..question, summary, shape: with_plain_chart(question.shape) })
  if chart_refusal(dataset, plain, question.shape) is not none { return plain }
  Question { ..plain, shape: question.shape }
}

pub fn with_date(dataset: Dataset, question: Question, date: Str) -> Question {
  var changed = Question { ..question, date }
  if refusal(dataset, changed) is some(:step_too_short(_, grain))
      and edit changed.shape is :trend(trend) {
    trend.step = grain
  }

  changed
}

// A question that has no date yet takes a column that can have this period, if there's one. A
// comparison gives way to a period that's too long for it.
pub fn with_period(dataset: Dataset, question: Question, period: Period?) -> Question {
  is_compared = question.is_compared and period?.fits_in_a_year() == true
  changed = dated(dataset, Question { ..question, period, is_compared })
  if question.date is not none or period_refusal(dataset, changed) is none { return changed }
  others = dataset.names_of(:date).map(date => Question { ..changed, date })
  others.first_where(it => period_refusal(dataset, it) is none) else changed
}

// Why a question's date column can't have its period, whatever else it asks.
pub fn period_refusal(dataset: Dataset, question: Question) -> Refusal? {
  plain = Question {
    measure: none,
    summary: :total,
    date: question.date,
    period: question.period,
    is_compared: false,
  }

  reason = try refusal(dataset, plain)
  if reason is :no_readable_date(_) | :period_cuts(_, _) | :period_of_divided(_, _) {
    reason
  } else {
    none
  }
}

// Why a question can't be compared with a year earlier. A reason that it has anyway is no fault of
// the comparison's.
pub fn comparison_refusal(dataset: Dataset, question: Question) -> Refusal? {
  compared = Question { ..question, is_compared: true }
  plans.check_comparison(compared) catch reason { return reason }
  reason = try any_refusal(dataset, compared)
  if any_refusal(dataset, Question { ..question, is_compared: false }) is none {
    reason
  } else {
    none
  }
}

// A question names a date column only while it needs one, so that it doesn't break over a column
// that it doesn't use.
fn dated(dataset: Dataset, question: Question) -> Question {
  undated = Question { ..question, date: none }
  match refusal(dataset, undated) {
    none | some(:snapshot_repeated(_, _) | :setting_lost(_, _)) => undated
    some(:no_date) => Question { ..question, date: question.date else best_date(dataset)?.name }
    else => question
  }
}

fn usual_summary(dataset: Dataset, question: Question) -> Summary {
  field = dataset.field(question.measure else return :total) else return :total
  natural = if field.role.kind == :rate { Summary.combined } else { Summary.total }
  match summary_refusal(dataset, question, natural) {
    some(:snapshot_added(_) | :snapshot_in_rate(_, _)) => :latest
    else => natural
  }
}

fn best_date(dataset: Dataset) -> read Field? {
  dataset.fields.first_where(field => field.is_whole_date())
    else dataset.fields.first_where(field => field.role.kind == :date)
}

// A ranking's shape for a new block, unless the table has no categories.
pub fn new_ranking(dataset: Dataset) -> Shape? {
  category = dataset.fields.first_where(field => is_worth_ranking(dataset, field))?.name
    else try dataset.names_of(:category).first()
  :ranking(Ranking { category })
}

fn is_worth_ranking(dataset: Dataset, field: Field) -> Bool {
  field.role.kind == :category and not field.is_time() and dataset.values_of(field).size > 1
}

// A trend's shape for a new block, unless the table has no dates.
pub fn new_trend(dataset: Dataset) -> Shape? {
  date = try best_date(dataset)
  moments = date.dates.filter_map(it => it)
  (first, last) = (try moments.min(), try moments.max())
  step = Grain.all.first_where(
    it => Int(it) >= Int(date.grain)
      and it.period_of(last) - it.period_of(first) < comfortable_points
  )
  :trend(Trend { step: step else Grain.year })
}

// The questions of this shape that the table can answer: one for each column of numbers, and then
// one that counts rows.
pub fn questions_for(dataset: Dataset, shape: Shape) -> List<Question> {
  candidates: List<Text?> = measures(dataset).map(name => some(name)) + [none]
  candidates.filter_map(measure => {
    var question = Question { shape, measure, summary: :total }
    question.summary = usual_summary(dataset, question)
    if question.summary == :total and edit question.shape is :trend(trend) {
      trend.chart = :columns
    }

    offered = dated(dataset, question)
    if any_refusal(dataset, offered) is none { offered } else { none }
  })
}
