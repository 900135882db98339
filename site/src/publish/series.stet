// The points that a block draws, with a footnote for anything that could mislead a reader.
import time
import ../rules/figure_rules { is_sum, rows_total }
import ../rules/figures { Answer, Figure, Fraction }
import ../rules/plans { Plan }
import ../rules/questions { Question }
import ../rules/readings { Group }
import ../table/amounts
import ../table/datasets { Dataset }
import ../table/dates { Grain }
import ./numbers { Style }
import ./wording

// A ring with more slices than this is hard to read, so the smallest are joined.
pub const max_slices = 7

pub const gap_footnote = "† Leaves out rows that have a blank or unreadable cell."

// A point `is_partial` if it would have had more rows, given a complete table.
pub data Point {
  label: Text,
  period: Int = 0,
  value: Fraction?,
  is_partial: Bool,
  last_date: Moment? = none,
}

pub fn Point.size(self) -> F64? { @value.map(value => F64(value.top) / F64(value.bottom)) }

pub data Series { points: List<Point>, style: Style, footnotes: List<Text> }

pub fn Series.text(self, point: Point) -> Text {
  "{@style.write(point.value)}{if point.is_partial { "†" } else { "" }}"
}

pub fn series_of(dataset: Dataset, question: Question, answer: Answer) -> Series {
  proved require if question.has_running_total() or question.has_shares() {
    answer.figures.all(figure => is_sum(figure.value, rows_total(figure)))
  }

  claim are_points_of(question, answer.figures, result.points)

  // The ring's “in all” is the sum of its slices, which have each row once.
  claim if question.has_shares() {
    points_total(result.points) == answer.figures.sum(rows_total)
  }

  gaps = groups_with_gaps(question, answer)
  var points = answer.figures.map(figure => point_for(question, figure, gaps.has(figure.group)))
  var footnotes = List<Text>()
  if points.any(point => point.is_partial) { footnotes.push(gap_footnote) }

  if points.any(point => point.value is none) {
    footnotes.push("— No rate, since its denominator doesn't add up to more than zero.")
  }

  for (at, footnote) in unfinished_periods(dataset, question, answer) {
    points[at].is_partial = true
    footnotes.push(footnote)
  }

  if describe_late_start(dataset, answer) is some(footnote) { footnotes.push(footnote) }
  if describe_cut(question, answer) is some(footnote) { footnotes.push(footnote) }
  proof have_equal_totals(question, answer.figures, points)
  if question.has_running_total() { accumulate(edit points) }
  if question.has_shares() { join_smallest(edit points) }
  style = style_of(dataset, question, answer.plan, points.filter_map(it => it.value))
  Series { style, points, footnotes }
}

pub fn style_of(dataset: Dataset, question: Question, plan: Plan, values: [Fraction]) -> Style {
  role = if question.measure is some(name) { dataset.field(name)?.role } else { none }
  numbers.style_for(role, values, plan.method.operation == :add)
}

// Each figure is one point, in the same order, except that a ring joins its smallest slices.
pub spec fn are_points_of(question: Question, figures: [Figure], points: [Point]) -> Bool {
  spec is_joined = question.has_shares() and figures.size > 7
  spec own_count = if is_joined { 6 } else { figures.size }
  points.size == (if is_joined { 7 } else { figures.size })
    and (if is_joined { is_sum(points[6].value, figures[6..].sum(rows_total)) })
    and every at in 0..own_count {
      is_named_for(question, figures[at], points[at])
        and if question.has_running_total() {
          is_sum(points[at].value, figures[..=at].sum(rows_total))
        } else {
          points[at].value == figures[at].value
        }
    }
}

spec fn is_named_for(question: Question, figure: Figure, point: Point) -> Bool {
  point.period == figure.group.period
    and (if question.shape is :ranking(_) { point.label == figure.group.category })
}

spec fn points_total(points: [Point]) -> Int { points.sum(point => point.value?.top else 0) }

spec fn match_one_to_one(question: Question, figures: [Figure], points: [Point]) -> Bool {
  points.size == figures.size and every at, figure in figures {
    is_named_for(question, figure, points[at]) and points[at].value == figure.value
  }
}

proof fn have_equal_totals(question: Question, figures: [Figure], points: [Point]) {
  require match_one_to_one(question, figures, points)
  claim if figures.all(figure => is_sum(figure.value, rows_total(figure))) {
    every at in 0..=figures.size {
      points_total(points[..at]) == figures[..at].sum(rows_total)
        and points_total(points[at..]) == figures[at..].sum(rows_total)
    }
  }
}

fn point_for(question: Question, figure: Figure, is_partial: Bool) -> Point {
  period = figure.group.period
  label = if question.step() is some(step) {
    step.period_name(period)
  } else {
    figure.group.category
  }

  last_date = figure.readings.filter_map(reading => reading.date).max()
  Point { label, period, value: figure.value, is_partial, last_date }
}

// A headline needs no mark, since its tally says what it lacks. A row with no date belongs to no
// period of a trend. A running total lacks a row at every point from that row's period on.
pub fn groups_with_gaps(question: Question, answer: Answer) -> Set<Group> {
  if question.shape == :headline { return Set() }
  faulty = answer.omitted.filter(it => it.omission is some(omission) and omission.is_fault())
  gaps = faulty.filter(it => question.step() is none or it.date is not none).map(it => it.group)
  if question.has_running_total() and gaps.map(it => it.period).min() is some(first) {
    return Set.of(answer.figures.map(it => it.group).filter(it => it.period >= first))
  }

  Set.of(gaps)
}

// A year's total that stops in November would look like a fall. Returns each such point's position
// and its footnote.
fn unfinished_periods(dataset: Dataset, question: Question, answer: Answer) -> List<(Int, Text)> {
  (some(step), some(date)) = (question.step(), answer.plan.date) else return []
  field = dataset.fields[date]
  if question.summary != :total or not has_several_dates(answer) { return [] }

  var found = List<(Int, Text)>()
  for at, figure in answer.figures {
    moments = figure.readings.filter_map(reading => reading.date)
    (some(first), some(last)) = (moments.min(), moments.max()) else continue
    starts_late = at == 0 and not step.starts_on(time.date(first))
    ends_early = at == answer.figures.size - 1 and not field.grain.ends(step, last)
    if (starts_late or ends_early) and wording.date_range(field, moments) is some(range) {
      found.push((at, "† {step.period_name(figure.group.period)} has rows only for {range}."))
    }
  }

  found
}

// Whether any step of a trend has several dates, or would have but for the block's period.
fn has_several_dates(answer: Answer) -> Bool {
  if answer.figures.any(figure => figures.count_dates(figure.readings) > 1) { return true }
  outside = answer.omitted.filter(it => it.omission == :outside_period)
  if outside.is_empty() { return false }
  steps = (outside + answer.figures.flat_map(it => it.readings)).group_by(it => it.group)
  steps.any((_, readings) => figures.count_dates(readings) > 1)
}

fn describe_late_start(dataset: Dataset, answer: Answer) -> Text? {
  (bounds, field) = (try answer.plan.bounds, dataset.fields[try answer.plan.date])
  first = try dataset.dates_in(field).min()
  if Grain.month.period_of(first) <= bounds.first_month { return none }
  "The table starts in {field.grain.month_name(Grain.month.period_of(first))}, after this period begins."
}

fn describe_cut(question: Question, answer: Answer) -> Text? {
  :ranking(ranking) = question.shape else return none
  cut = answer.omitted.filter(it => it.omission == :outranked).group_by(it => it.group)
  if cut.is_empty() { return none }
  last = (try answer.figures.last()).value?.millionths()
  operation = answer.plan.method.operation
  ties = cut.count((_, rows) => figures.value_of(rows, operation)?.millionths() == last)
  end = if ranking.is_lowest_first { "lowest" } else { "highest" }
  shown =
    "Shows the {end} {answer.figures.size} of {(answer.figures.size + cut.size).with_commas()}."
  if ties == 0 {
    shown
  } else {
    "{shown} The last is tied with {ties.with_noun("other", "others")}."
  }
}

// This is only for sums, which are all in millionths.
pub fn sum_of(points: [Point]) -> Fraction {
  claim result.top == points_total(points) and result.bottom == amounts.one

  Fraction { top: points.sum(point => point.value?.top else 0), bottom: amounts.one }
}

fn accumulate(edit points: List<Point>) {
  proved require points.all(point => point.value?.bottom == amounts.one)
  claim points.size == old points.size
  claim every at in 0..points.size { is_running_total(old points, points, at) }

  for at in 1..points.size {
    invariant every done in 0..min(at, points.size) { is_running_total(old points, points, done) }

    points[at].value = sum_of(points[at - 1..=at])
  }
}

spec fn is_running_total(before: [Point], after: [Point], at: Int) -> Bool {
  0 <= at < min(before.size, after.size)
    and after[at].period == before[at].period
    and is_sum(after[at].value, points_total(before[..=at]))
}

fn join_smallest(edit points: List<Point>) {
  claim points_total(points) == points_total(old points)
  claim if old points.size <= 7 {
    points == old points
  } else {
    points.size == 7
      and points[..6] == (old points)[..6]
      and is_sum(points[6].value, points_total((old points)[6..]))
  }

  if points.size <= max_slices { return }
  rest = points.split_off(max_slices - 1)
  is_partial = rest.any(point => point.is_partial)
  points.push(Point { label: "{rest.size.with_commas()} others", value: sum_of(rest), is_partial })
}

// A point's part of the whole, as a percentage.
pub fn Series.share(self, point: Point) -> Fraction? {
  claim (result is none) == (point.value is none or points_total(@points) <= 0)
  claim if result is some(share) and point.value is some(part) {
    share.top == 100 * part.top and share.bottom == points_total(@points)
  }

  whole = sum_of(@points).top
  if whole > 0 { Fraction { top: (try point.value).top * 100, bottom: whole } } else { none }
}
