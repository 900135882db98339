// Decides for each row of the table whether a block uses it, and if not, why.
import ../table/amounts { Amount }
import ../table/datasets { Dataset }
import ../table/fields { Field }
import ./plans { Plan }
import ./questions { Question }
import ./row_rules

// A row is omitted for the first of these that applies.
pub type Omission =
  | total_line
  | outside_period
  | filtered_out
  | earlier_date
  | blank(column: Text)
  | unreadable(column: Text)
  | outranked
  | not_compared

// Whether the table is at fault, and not just the editor's choice of what to show.
pub fn Omission.is_fault(self) -> Bool { self is :blank(_) | :unreadable(_) }

pub fn Omission.label(self) -> Text {
  match self {
    :total_line => "a total line"
    :outside_period => "outside the period"
    :filtered_out => "outside the filter"
    :earlier_date => "from an earlier date"
    :blank(column) => "{column} blank"
    :unreadable(column) => "{column} unreadable"
    :outranked => "outside the places shown"
    :not_compared => "from a year earlier but not compared"
  }
}

// The figure that a row belongs to. Only a trend has periods, and only a ranking has categories.
pub data Group { period: Int, category: Text }

// One row, as a block sees it.
pub data Reading {
  row: Size,
  group: Group,
  date: Moment?,
  top: Amount,
  bottom: Amount,
  omission: Omission?,
}

pub fn Reading.is_used(self) -> Bool { @omission is none }

// A used row has what the table has, in every column that the plan adds up or dates it by. With no
// column to add up, it counts as one.
pub spec fn is_true_to_table(dataset: Dataset, plan: Plan, reading: Reading) -> Bool {
  (if plan.method.top is none { reading.top == amounts.one })
    and every at, field in dataset.fields {
      (if plan.method.top == at { field.amount(reading.row) == reading.top })
        and (if plan.method.bottom == at { field.amount(reading.row) == reading.bottom })
        and (if plan.date == at {
          reading.date is not none and field.date(reading.row) == reading.date
        })
    }
}

pub spec fn has_one_date_to_a_group(readings: [Reading]) -> Bool {
  every a in readings {
    every b in readings {
      if a.is_used() and b.is_used() and a.group == b.group { a.date == b.date }
    }
  }
}

pub fn read_rows(dataset: Dataset, question: Question, plan: Plan) -> List<Reading> {
  claim result.size == dataset.row_count
  claim every at, reading in result { reading.row == at }
  claim every it in result {
    if it.is_used() { is_true_to_table(dataset, plan, it) }
  }

  claim if question.summary == :latest { has_one_date_to_a_group(result) }
  claim every it in result { row_rules.is_in_own_group(dataset, question, plan, it) }
  claim every it in result {
    it.is_used() == row_rules.is_wanted(dataset, question, plan, it.row)
  }

  claim every it in result {
    if it.omission is some(why) {
      why != :outranked and row_rules.is_true_reason(dataset, question, plan, it.row, why)
    }
  }

  readings = List.filled_by(dataset.row_count, row => read_row(dataset, question, plan, row))
  if question.summary != :latest { return readings }
  latest = latest_dates(readings)
  readings.map(reading => unless_earlier(reading, latest.get(reading.group.period)))
}

fn read_row(dataset: Dataset, question: Question, plan: Plan, row: Size) -> Reading {
  claim result.row == row
  claim if result.is_used() { is_true_to_table(dataset, plan, result) }
  claim result.date == row_rules.date_of(dataset, plan, row)
  claim row_rules.is_in_own_group(dataset, question, plan, result)
  claim result.is_used() == row_rules.is_usable(dataset, question, plan, row)
  claim if result.omission is some(why) {
    why is not :outranked | :earlier_date
      and row_rules.is_true_reason(dataset, question, plan, row, why)
  }

  date = if plan.date is some(at) { dataset.fields[at].date(row) } else { none }
  period = if question.step() is some(step) and date is some(it) { step.period_of(it) } else { 0 }
  Reading {
    row,
    group: Group { period, category: cell_at(dataset, plan.category, row) else "" },
    date,
    top: amount_at(dataset, plan.method.top, row) else 0,
    bottom: amount_at(dataset, plan.method.bottom, row) else 0,
    omission: find_omission(dataset, question, plan, row, date),
  }
}

fn cell_at(dataset: Dataset, position: Size?, row: Size) -> Str? {
  dataset.fields[try position].cells[row]
}

// With no column to add up, each row counts as one.
fn amount_at(dataset: Dataset, position: Size?, row: Size) -> Amount? {
  dataset.fields[position else return i128(amounts.one)].amount(row)
}

// A rate's row needs both of its parts, or it would be in one sum and not in the other.
fn find_omission(
  dataset: Dataset,
  question: Question,
  plan: Plan,
  row: Size,
  date: Moment?,
) -> Omission? {
  if dataset.total_lines.has(row) { return :total_line }
  if plan.bounds is some(bounds) and date is some(it) and not bounds.has(it) {
    return :outside_period
  }

  if question.filter is some(filter) {
    cell = cell_at(dataset, plan.filter, row) else panic("a filter's plan has its column")
    if not filter.keeps(cell) { return :filtered_out }
  }

  find_fault(dataset, plan.date, row, field => field.date(row) is not none)
    else find_fault(dataset, plan.category, row, _ => true)
    else find_fault(dataset, plan.method.top, row, field => field.amount(row) is not none)
    else find_fault(dataset, plan.method.bottom, row, field => field.amount(row) is not none)
}

fn find_fault(
  dataset: Dataset,
  position: Size?,
  row: Size,
  can_read: fn(Field) -> Bool,
) -> Omission? {
  field = dataset.fields[try position]
  if field.cells[row].is_empty() { return :blank(field.name) }
  if can_read(field) { none } else { :unreadable(field.name) }
}

// The last date in each period that has a usable row. A ranking is all one period, so its
// categories are compared at the same date.
fn latest_dates(readings: [Reading]) -> Map<Int, Moment> {
  claim are_latest(result, readings)

  var latest = Map<Int, Moment>()
  for at, reading in readings {
    invariant are_latest(latest, readings[..at])

    if reading.is_used() and reading.date is some(date) {
      edit so_far = latest.get_or_insert(reading.group.period, date)
      so_far = max(so_far, date)
    }
  }

  latest
}

spec fn are_latest(latest: Map<Int, Moment>, readings: [Reading]) -> Bool {
  spec none_is_later = every it in readings {
    if it.is_used() and it.date is some(date) {
      latest.get(it.group.period) is some(last) and date <= last
    }
  }

  none_is_later and every period, last in latest {
    any it in readings {
      it.is_used() and it.group.period == period and it.date == last
    }
  }
}

// A gap at an earlier date does no harm, so it isn't reported as one.
fn unless_earlier(reading: Reading, latest: Moment?) -> Reading {
  is_earlier = match reading.omission {
    none => reading.date != latest
    some(omission) =>
      omission.is_fault() and reading.date is some(date) and latest is some(last) and date < last
  }

  if is_earlier { Reading { ..reading, omission: :earlier_date } } else { reading }
}
