// The sentences that say what a block shows, how it was worked out and which rows it rests on.
import ../rules/figures { Answer }
import ../rules/questions { Filter, Question }
import ../rules/readings { Omission, Reading }
import ../table/datasets { Dataset }
import ../table/fields { Field }
import ./numbers

const values_named = 4
const values_in_title = 3
const runs_named = 8

pub fn title(question: Question) -> Text {
  measure = question.measure else "Rows"
  subject = if question.summary == :average { "{measure}, on average" } else { measure }
  split = match question.shape {
    :headline => ""
    :ranking(ranking) => " by {in_sentence(ranking.category)}"
    :trend(_) if question.has_running_total() => ", running total"
    :trend(trend) => " by {trend.step.noun}"
  }

  only = if question.filter is some(filter) { " ({filter_in_title(filter)})" } else { "" }
  comma = if question.summary == :average and split.starts_with(" ") { "," } else { "" }
  "{subject}{comma}{split}{only}"
}

fn filter_in_title(filter: Filter) -> Text {
  var named = filter.values.keys()
  if named.size > values_in_title {
    rest = named.split_off(values_in_title - 1)
    named.push("{rest.size.with_commas()} others")
  }

  "{if filter.mode == :leave_out { "not " } else { "" }}{list_with("or", named)}"
}

// Such as "North, South or East".
pub fn list_with(conjunction: Str, names: [Text]) -> Text {
  last = names.size - 1
  if last == 0 { names[0] } else { "{names[..last].join(", ")} {conjunction} {names[last]}" }
}

// A name such as "District" loses its capital, but one such as "ZIP code" doesn't.
fn in_sentence(name: Str) -> Text {
  if name.bytes.count(byte => byte is 'A'..='Z') == 1 { name.lower_ascii() } else { name }
}

pub fn method(dataset: Dataset, question: Question, answer: Answer) -> Text {
  name = question.measure else "Rows"
  how = match answer.plan.method.operation {
    :add if question.measure is none => "A count of rows"
    :add => "The sum of {name}"
    :mean_of_rows => "The sum of {name}, divided by the number of rows"
    :mean_of_dates => "The sum of {name} at each date, averaged over the dates"
    :divide(_) => division(dataset, question, answer)
  }

  at = match question.shape {
    _ if question.summary != :latest => ""
    :trend(trend) => ", at the last date in each {trend.step.noun}"
    else => ", at the latest date"
  }

  only = if question.filter is some(it) { ", {filter_in_method(it)}" } else { "" }
  "{how}{at}{only}."
}

// It names every value, however many there are.
fn filter_in_method(filter: Filter) -> Text {
  chosen = "where {filter.column} is {list_with("or", filter.values.map(value => "“{value}”"))}"
  if filter.mode == :leave_out { "leaving out rows {chosen}" } else { chosen }
}

// A headline has one numerator and one denominator, so a reader can be given both.
fn division(dataset: Dataset, question: Question, answer: Answer) -> Text {
  (some(top), some(bottom)) =
    (answer.plan.method.top, answer.plan.method.bottom) else panic("a rate has both of its parts")
  (numerator, denominator) = (dataset.fields[top].name, dataset.fields[bottom].name)
  if question.shape == :headline and answer.figures is [figure] {
    above = numbers.write_amount(figure.readings.sum(it => it.top))
    below = numbers.write_amount(figure.readings.sum(it => it.bottom))
    return "{numerator} ({above}) ÷ {denominator} ({below})"
  }

  "The sum of {numerator} ÷ the sum of {denominator}"
}

// A block's period with its dates, and those of the rows that it used if they're any different.
pub fn scope(dataset: Dataset, question: Question, answer: Answer) -> Text? {
  used = span(dataset, answer)
  (some(period), some(bounds), some(at)) =
    (question.period, answer.plan.bounds, answer.plan.date) else return used
  covered = bounds.name(dataset.fields[at].grain)
  rows = if used is some(it) and it != covered { " · rows for {it}" } else { "" }
  "{period.label()}: {covered}{rows}"
}

// The dates of the rows that were used, such as "Jan 2026 to Nov 2026". It's none if any of those
// rows has no date.
pub fn span(dataset: Dataset, answer: Answer) -> Text? {
  at = answer.plan.date else try dataset.fields.find_where(field => field.role.kind == :date)
  field = dataset.fields[at]
  moments = answer.figures.flat_map(figure => figure.readings.filter_map(it => field.date(it.row)))
  if moments.size < answer.used_count() { return none }
  date_range(field, moments)
}

pub fn date_range(field: Field, moments: [Moment]) -> Text? {
  first = field.grain.date_name(try moments.min())
  last = field.grain.date_name(try moments.max())
  if first == last { first } else { "{first} to {last}" }
}

// Names the first few of a list, and counts the rest.
pub fn name_some(values: [Text]) -> Text? {
  if values.is_empty() { return none }
  if values.size <= values_named { return values.map(shorten).join(", ") }
  named = values[..values_named - 1].map(shorten).join(", ")
  "{named} and {(values.size - values_named + 1).with_commas()} more"
}

fn shorten(value: Text) -> Text {
  if value.size > 40 { "{value.first_bytes(36)}…" } else { value }
}

// The rows that were omitted for one reason, by their numbers in the table, which start at 1.
pub data OmittedRows { omission: Omission, numbers: List<Int> }

pub fn group_omitted(omitted: [Reading]) -> List<OmittedRows> {
  claim result.sum(rows => rows.numbers.size) == omitted.size
  claim lists_each_row(result, omitted)

  groups = omitted.group_by(reading => reading.omission)
  proof sum_by_groups(omitted, reading => reading.omission, groups, _ => 1)
  groups.map((omission, rows) => OmittedRows {
    omission: omission else panic("an omitted row has a reason"),
    numbers: rows.map(it => it.row + 1).sorted(),
  })
}

// Each omitted row's number is under its own reason.
pub spec fn lists_each_row(listed: [OmittedRows], omitted: [Reading]) -> Bool {
  every it in omitted {
    any rows in listed {
      rows.omission == it.omission and rows.numbers.has(it.row + 1)
    }
  }
}

pub fn OmittedRows.text(self) -> Text {
  count = @numbers.size.with_commas()
  match @omission {
    :total_line => @numbers.size.with_noun("total line", "total lines")
    :blank(_) | :unreadable(_) => "{count} with {@omission.label()}"
    else => "{count} {@omission.label()}"
  }
}

// The rows' numbers, such as "rows 1–60, 63".
pub fn OmittedRows.list(self) -> Text {
  var runs = List<(Int, Int)>()
  for number in @numbers {
    if edit runs.last() is some(run) and run.1 == number - 1 {
      run.1 = number
    } else {
      runs.push((number, number))
    }
  }

  named = runs.first_items(runs_named).map(((a, b)) => if a == b { "{a}" } else { "{a}–{b}" })
  more = if runs.size > runs_named { " and more" } else { "" }
  "{if @numbers.size == 1 { "row" } else { "rows" }} {named.join(", ")}{more}"
}

// What every block says about its rows. `compared` is how many of the used ones are a comparison's.
pub fn tally(used: Int, row_count: Int, omitted: [OmittedRows], compared: Int? = none) -> Text {
  reasons = omitted.map(rows => rows.text()).join(", ")
  count = omitted.sum(rows => rows.numbers.size).with_commas()
  rest = match omitted.size {
    0 => "0"
    1 => reasons
    else => "{count}: {reasons}"
  }

  part = match compared {
    none => ""
    some(0) => ", none of them for the comparison"
    some(it) => ", {it.with_commas()} of them for the comparison"
  }

  "Used {used.with_commas()} of {row_count.with_noun("row", "rows")}{part}. Omitted {rest}."
}
