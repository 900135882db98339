// The points that a block draws, with a footnote for anything that could mislead a reader.
import time
import ../rules/figures { Answer, Figure, Fraction }
import ../rules/questions { Question }
import ../rules/readings { Group }
import ../table/amounts
import ../table/datasets { Dataset }
import ./numbers { Style }
import ./wording

// A ring with more slices than this is hard to read, so the smallest are joined.
pub const max_slices = 7

// A point `is_partial` if it would have had more rows, given a complete table.
pub data Point { label: Text, period: Int = 0, value: Fraction?, is_partial: Bool }

pub fn Point.size(self) -> F64? { @value.map(value => F64(value.top) / F64(value.bottom)) }

pub data Series { points: List<Point>, style: Style, footnotes: List<Text> }

pub fn Series.text(self, point: Point) -> Text {
  "{@style.write(point.value)}{if point.is_partial { "†" } else { "" }}"
}

pub fn series_of(dataset: Dataset, question: Question, answer: Answer) -> Series {
  gaps = groups_with_gaps(question, answer)
  var points = answer.figures.map(figure => point_for(question, figure, gaps.has(figure.group)))
  var footnotes = List<Text>()
  if points.any(point => point.is_partial) {
    footnotes.push("† Leaves out rows that have a blank or unreadable cell.")
  }

  if points.any(point => point.value is none) {
    footnotes.push("— No rate, since its denominator doesn't add up to more than zero.")
  }

  for (at, footnote) in unfinished_periods(dataset, question, answer) {
    points[at].is_partial = true
    footnotes.push(footnote)
  }

  if describe_cut(question, answer) is some(footnote) { footnotes.push(footnote) }
  if question.has_running_total() { accumulate(edit points) }
  if question.has_shares() { join_smallest(edit points) }
  role = if question.measure is some(name) { dataset.field(name)?.role } else { none }
  is_sum = answer.plan.method.operation == :add
  Series {
    style: numbers.style_for(role, points.filter_map(it => it.value), is_sum),
    points,
    footnotes,
  }
}

fn point_for(question: Question, figure: Figure, is_partial: Bool) -> Point {
  period = figure.group.period
  label = if question.step() is some(step) {
    step.period_name(period)
  } else {
    figure.group.category
  }

  Point { label, period, value: figure.value, is_partial }
}

// A headline needs no mark, since its tally says what it lacks. A row with no date belongs to no
// period of a trend.
fn groups_with_gaps(question: Question, answer: Answer) -> Set<Group> {
  if question.shape == :headline { return Set() }
  faulty = answer.omitted.filter(it => it.omission is some(omission) and omission.is_fault())
  Set.of(faulty.filter(it => question.step() is none or it.date is not none).map(it => it.group))
}

// A year's total that stops in November would look like a fall. Returns each such point's position
// and its footnote.
fn unfinished_periods(dataset: Dataset, question: Question, answer: Answer) -> List<(Int, Text)> {
  (some(step), some(date)) = (question.step(), answer.plan.date) else return []
  field = dataset.fields[date]
  has_several_dates = answer.figures.any(figure => figures.count_dates(figure.readings) > 1)
  if question.summary != :total or not has_several_dates { return [] }

  var found = List<(Int, Text)>()
  for at, figure in answer.figures {
    moments = figure.readings.filter_map(reading => reading.date)
    (some(first), some(last)) = (moments.min(), moments.max()) else continue
    starts_late = at == 0 and not step.starts_on(time.date(first))
    ends_early = at == answer.figures.size - 1 and not field.grain.ends(step, last)
    if (starts_late or ends_early) and wording.date_range(field, moments) is some(range) {
      found.push((at, "† {step.period_name(figure.group.period)} has rows only for {range}."))
    }
  }

  found
}

fn describe_cut(question: Question, answer: Answer) -> Text? {
  :ranking(ranking) = question.shape else return none
  cut = answer.omitted.filter(it => it.omission == :outranked).group_by(it => it.group)
  if cut.is_empty() { return none }
  last = (try answer.figures.last()).value?.millionths()
  operation = answer.plan.method.operation
  ties = cut.count((_, rows) => figures.value_of(rows, operation)?.millionths() == last)
  end = if ranking.is_lowest_first { "lowest" } else { "highest" }
  shown =
    "Shows the {end} {answer.figures.size} of {(answer.figures.size + cut.size).with_commas()}."
  if ties == 0 {
    shown
  } else {
    "{shown} The last is tied with {ties.with_noun("other", "others")}."
  }
}

// This is only for sums, which are all in millionths.
pub fn sum_of(points: [Point]) -> Fraction {
  Fraction { top: points.sum(point => point.value?.top else 0), bottom: amounts.one }
}

fn accumulate(edit points: List<Point>) {
  for at in 1..points.size { points[at].value = sum_of(points[at - 1..=at]) }
}

fn join_smallest(edit points: List<Point>) {
  if points.size <= max_slices { return }
  rest = points.split_off(max_slices - 1)
  is_partial = rest.any(point => point.is_partial)
  points.push(Point { label: "{rest.size.with_commas()} others", value: sum_of(rest), is_partial })
}

// A point's part of the whole, as a percentage.
pub fn Series.share(self, point: Point) -> Fraction? {
  whole = sum_of(@points).top
  if whole > 0 { Fraction { top: (try point.value).top * 100, bottom: whole } } else { none }
}
