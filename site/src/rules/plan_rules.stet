// Says what a plan has to be, and which questions have to get one. Nothing here runs: it's what
// plans.stet is proved against.
import ../table/datasets { Dataset }
import ../table/fields { Field }
import ../table/roles { Kind }
import ./losses
import ./periods { Bounds, Period }
import ./plans { Method, Plan, refusal }
import ./questions { Question }

// No setting that governs it has lost its column.
pub spec fn has_its_settings(dataset: Dataset, method: Method) -> Bool {
  not losses.has_lost_totals(dataset) and every at, field in dataset.fields {
    if method.top == at or method.bottom == at { not losses.has_lost_setting(dataset, field) }
  }
}

// A rate is divided out from the two columns that its role names. Anything else that's measured is
// a count or a snapshot, and its own column is what's added up.
pub spec fn measures_what_was_asked(dataset: Dataset, question: Question, method: Method) -> Bool {
  name = question.measure else return method == Method { top: none, operation: :add }
  field = dataset.field(name) else return false
  role = field.role
  if role.kind == :rate {
    method.operation == :divide(role.per)
      and is_addable(dataset, method.top, role.numerator)
      and is_addable(dataset, method.bottom, role.denominator)
  } else {
    method.operation is not :divide(_) and is_addable(dataset, method.top, name)
  }
}

spec fn is_addable(dataset: Dataset, position: Size?, name: Text?) -> Bool {
  at = position else return false
  field = dataset.fields.get(at) else return false
  field.name == name and field.role.kind is :count | :snapshot
}

// Only a rate is divided by another column, and it's never totaled or averaged. A snapshot's
// average is over its dates, if the table has any.
pub spec fn summarizes_as_asked(dataset: Dataset, question: Question, method: Method) -> Bool {
  spec is_over_dates = dataset.has_dates() and adds_snapshot(dataset, method)
  spec is_right_summary = match method.operation {
    :add => question.summary is :total | :latest
    :mean_of_rows => question.summary == :average and not is_over_dates
    :mean_of_dates => question.summary == :average and is_over_dates
    :divide(_) => question.summary is :combined | :latest
  }

  is_right_summary and (method.bottom is not none) == (method.operation is :divide(_))
}

// The rows are grouped, filtered and dated by the columns that the question names. A total or a
// combined rate needs no date unless it's a trend or has a period, so it loses no row for lack of
// one.
pub spec fn goes_by_what_was_asked(dataset: Dataset, question: Question, chosen: Plan) -> Bool {
  spec is_dated = question.shape is :trend(_)
    or question.summary == :latest
    or chosen.method.operation == :mean_of_dates
    or question.period is not none
  is_column(dataset, chosen.category, question.category(), :category)
    and is_column(dataset, chosen.filter, question.filter?.column, :category)
    and (chosen.date is not none) == is_dated
    and (if is_dated { is_column(dataset, chosen.date, question.date, :date) })
}

spec fn is_column(dataset: Dataset, position: Size?, name: Text?, kind: Kind) -> Bool {
  at = position else return name is none
  field = dataset.fields.get(at) else return false
  field.name == name and field.role.kind == kind
}

pub spec fn has_its_period(dataset: Dataset, question: Question, chosen: Plan) -> Bool {
  period = question.period else return chosen.bounds is none
  (some(at), some(bounds)) = (chosen.date, chosen.bounds) else return false
  dataset.fields.get(at) is some(date) and are_bounds_of(dataset, date, period, bounds)
}

// A period is reckoned from the whole column, so no filter or gap elsewhere moves it. It starts and
// ends with a quarter or a year, if that's all that the column gives.
pub spec fn are_bounds_of(dataset: Dataset, date: Field, period: Period, bounds: Bounds) -> Bool {
  spec step = if date.grain == :year { 12 } else if date.grain == :quarter { 3 } else { 1 }
  date.divider_for_periods is none
    and bounds.first_month % step == 0
    and bounds.month_count() % step == 0
    and any latest: Moment {
      dataset.has_date(date, latest)
        and periods.is_reckoned(period, bounds, latest, date.grain, dataset.year_start)
        and every other: Moment {
          if dataset.has_date(date, other) { other <= latest }
        }
    }
}

pub spec fn can_be_compared(question: Question, chosen: Plan) -> Bool {
  (question.shape == :headline or question.shape is :ranking(it) and it.chart == :bars)
    and chosen.bounds is some(bounds)
    and bounds.month_count() <= 12
}

// A running total is of a count's totals, and shares are of sums with nothing negative in them.
pub spec fn suits_its_chart(dataset: Dataset, question: Question, method: Method) -> Bool {
  spec builds_up =
    method.operation == :add and question.summary == :total and not adds_snapshot(dataset, method)
  spec has_parts = method.operation == :add and every at, field in dataset.fields {
    if method.top == at {
      every amount in field.amounts { (amount else 0) >= 0 }
    }
  }

  (if question.has_running_total() { builds_up }) and (if question.has_shares() { has_parts })
}

pub spec fn adds_snapshot(dataset: Dataset, method: Method) -> Bool {
  any at in 0..dataset.fields.size {
    dataset.fields[at].role.kind == :snapshot and (method.top == at or method.bottom == at)
  }
}

pub spec fn goes_by_whole_dates(dataset: Dataset, chosen: Plan) -> Bool {
  at = chosen.date else return false
  date = dataset.fields.get(at) else return false
  date.role.kind == :date and date.divider_for_snapshots is none
}

// Refusing everything would keep the rules above, so this says what's always offered.
pub proof fn plain_questions_are_accepted(dataset: Dataset, name: Text, date: Text) {
  require not losses.has_lost_totals(dataset)

  spec kind = dataset.field(name)?.role.kind
  spec is_dated =
    dataset.field(date) is some(it) and it.role.kind == :date and it.divider_for_snapshots is none
  claim if kind == :count {
    refusal(dataset, Question { measure: name, summary: :total }) is none
  }

  claim if kind == :snapshot
      and is_dated
      and dataset.field(name) is some(it)
      and it.guessed_repeats == []
      and not losses.has_lost_setting(dataset, it) {
    refusal(dataset, Question { measure: name, summary: :latest, date }) is none
  }

  claim if dataset.field(name) is some(rate) and is_rate_of_counts(dataset, rate) {
    refusal(dataset, Question { measure: name, summary: :combined }) is none
  }
}

// Whatever is accepted for all dates can be limited by a column of days or of undivided months, and
// then compared, if it's a headline or bars over at most 12 months. A period allows nothing more.
pub proof fn periods_are_accepted(dataset: Dataset, all_dates: Question, question: Question) {
  require identical(all_dates, Question { ..question, period: none, is_compared: false })

  spec has_clear_date = question.date is some(name)
    and dataset.field(name) is some(date)
    and date.role.kind == :date
    and date.grain is :day | :month
    and date.divider_for_periods is none
    and any it: Moment { dataset.has_date(date, it) }
  spec is_short =
    question.period is some(period) and not (period is :last_months(count) and count > 12)
  spec can_compare = is_short and question.shape is not :trend(_) and not question.has_shares()
  claim if refusal(dataset, all_dates) is none
      and has_clear_date
      and (can_compare or not question.is_compared) {
    refusal(dataset, question) is none
  }

  claim if refusal(dataset, all_dates) is not none { refusal(dataset, question) is not none }
}

// What's accepted as a headline can also be filtered by a category, ranked by one, or drawn over
// time.
pub proof fn other_shapes_are_accepted(dataset: Dataset, headline: Question, question: Question) {
  require headline.shape == :headline and refusal(dataset, headline) is none
  require question == Question { ..headline, shape: question.shape, filter: question.filter }
  require headline.filter is none

  spec can_filter = if question.filter is some(it) {
    dataset.field(it.column)?.role.kind == :category
  }

  claim if can_filter and can_draw(dataset, question) { refusal(dataset, question) is none }
}

spec fn can_draw(dataset: Dataset, question: Question) -> Bool {
  match question.shape {
    :headline => true
    :ranking(it) => it.chart == :bars and dataset.field(it.category)?.role.kind == :category
    :trend(it) => it.chart != :running_total
      and not question.is_compared
      and question.date is some(name)
      and dataset.field(name) is some(date)
      and date.role.kind == :date
      and date.divider_for_snapshots is none
      and Int(it.step) >= Int(date.grain)
  }
}

spec fn is_rate_of_counts(dataset: Dataset, rate: Field) -> Bool {
  top = rate.role.numerator else return false
  bottom = rate.role.denominator else return false
  rate.role.kind == :rate
    and dataset.field(top)?.role.kind == :count
    and dataset.field(bottom)?.role.kind == :count
}
