// Says, from the table alone, which rows a block has to use and where each belongs. Nothing here
// runs: it's what readings.stet and figures.stet are proved against.
import ../table/datasets { Dataset }
import ../table/fields { Field }
import ./plans { Plan }
import ./questions { Filter, Question }
import ./readings { Omission, Reading }

// A block uses just these rows, unless a ranking has no place for their category.
pub spec fn is_wanted(dataset: Dataset, question: Question, plan: Plan, row: Int) -> Bool {
  is_usable(dataset, question, plan, row) and not is_outdated(dataset, question, plan, row)
}

pub spec fn is_usable(dataset: Dataset, question: Question, plan: Plan, row: Int) -> Bool {
  not dataset.total_lines.has(row)
    and not is_outside_period(dataset, plan, row)
    and passes_filter(dataset, question, plan, row)
    and every at, field in dataset.fields {
      not is_blank(plan, at, field, row) and not is_unreadable(plan, at, field, row)
    }
}

// Whether “Latest date” was chosen, and a usable row of the same period is later than this one.
pub spec fn is_outdated(dataset: Dataset, question: Question, plan: Plan, row: Int) -> Bool {
  date = date_of(dataset, plan, row) else return false
  question.summary == :latest and any other in 0..dataset.row_count {
    is_usable(dataset, question, plan, other)
      and period_of(dataset, question, plan, other) == period_of(dataset, question, plan, row)
      and date_of(dataset, plan, other) is some(later)
      and date < later
  }
}

// Whether what's said of an omitted row is so. That an outranked row's category has no place is
// claimed in figures.stet.
pub spec fn is_true_reason(
  dataset: Dataset,
  question: Question,
  plan: Plan,
  row: Int,
  why: Omission,
) -> Bool {
  match why {
    :total_line => dataset.total_lines.has(row)
    :outside_period => is_outside_period(dataset, plan, row)
    :filtered_out => not passes_filter(dataset, question, plan, row)
    :earlier_date => is_outdated(dataset, question, plan, row)
    :blank(name) => any at, it in dataset.fields { it.name == name and is_blank(plan, at, it, row) }
    :unreadable(name) => any at, it in dataset.fields {
      it.name == name and is_unreadable(plan, at, it, row)
    }
    :outranked => is_wanted(dataset, question, plan, row)
    // Only comparisons.stet gives this one.
    :not_compared => false
  }
}

pub spec fn is_in_own_group(
  dataset: Dataset,
  question: Question,
  plan: Plan,
  reading: Reading,
) -> Bool {
  reading.group.period == period_of(dataset, question, plan, reading.row)
    and has_cell(dataset, plan.category, reading.row, reading.group.category)
}

pub spec fn date_of(dataset: Dataset, plan: Plan, row: Int) -> Moment? {
  dataset.fields.get(try plan.date)?.date(row)
}

// All of a headline or a ranking is one period.
spec fn period_of(dataset: Dataset, question: Question, plan: Plan, row: Int) -> Int {
  :trend(trend) = question.shape else return 0
  date = date_of(dataset, plan, row) else return 0
  trend.step.period_of(date)
}

// A row with no date is omitted for that instead.
spec fn is_outside_period(dataset: Dataset, plan: Plan, row: Int) -> Bool {
  plan.bounds is some(bounds) and date_of(dataset, plan, row) is some(date) and not bounds.has(date)
}

spec fn passes_filter(dataset: Dataset, question: Question, plan: Plan, row: Int) -> Bool {
  filter = question.filter else return true
  at = plan.filter else return false
  dataset.fields.get(at)?.cells.get(row) is some(cell) and is_kept(filter, cell)
}

pub spec fn is_kept(filter: Filter, cell: Text) -> Bool {
  match filter.mode {
    :keep => filter.values.has(cell)
    :leave_out => not filter.values.has(cell)
  }
}

// With no column, the cell is empty.
spec fn has_cell(dataset: Dataset, position: Size?, row: Int, text: Str) -> Bool {
  at = position else return text == ""
  dataset.fields.get(at)?.cells.get(row) == text
}

// These two are only about the columns that the plan needs, so a gap elsewhere omits no row.
spec fn is_blank(plan: Plan, at: Int, field: Field, row: Int) -> Bool {
  (plan.date == at or plan.category == at or is_added(plan, at)) and field.cells.get(row) == ""
}

spec fn is_unreadable(plan: Plan, at: Int, field: Field, row: Int) -> Bool {
  field.cells.get(row) != ""
    and (plan.date == at and field.date(row) is none
      or is_added(plan, at) and field.amount(row) is none)
}

spec fn is_added(plan: Plan, at: Int) -> Bool { plan.method.top == at or plan.method.bottom == at }
