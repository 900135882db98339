// Decides from a table's columns whether it can answer a question, and how. The page offers only
// what `plan` accepts, and computes only what it returns.
import ../table/datasets { Dataset }
import ../table/fields { Field }
import ../table/roles { Kind, Per }
import ./losses
import ./periods { Bounds, Period }
import ./questions { Question, Summary }
import ./refusals { Refusal }
import ./snapshot_rules
import ./snapshots

// How the rows of one group become one figure.
pub type Operation = add | mean_of_rows | mean_of_dates | divide(Per)

// `top` and `bottom` are the positions of the columns to add up. With no `top`, each row counts as
// one, and only a rate has a `bottom`.
pub data Method { top: Size?, bottom: Size? = none, operation: Operation }

// A question, with the positions of the columns that it needs, and the dates of its period.
pub data Plan { method: Method, date: Size?, category: Size?, filter: Size?, bounds: Bounds? }

pub fn plan(dataset: Dataset, question: Question) -> Plan fails Refusal {
  claim every name: Text {
    if question.names(name) and not dataset.has(name) { fails }
  }

  claim if succeeds { has_its_settings(dataset, result.method) }
  claim if succeeds { measures_what_was_asked(dataset, question, result.method) }
  claim if succeeds { summarizes_as_asked(dataset, question, result.method) }
  claim if succeeds { goes_by_what_was_asked(dataset, question, result) }
  claim if succeeds { has_its_period(dataset, question, result) }
  claim if succeeds and question.is_compared { can_be_compared(question, result) }
  claim if succeeds { suits_its_chart(dataset, question, result.method) }
  claim if succeeds {
    snapshot_rules.keeps_repeats_apart(dataset, question, result.method.top)
  }

  claim if succeeds {
    snapshot_rules.keeps_repeats_apart(dataset, question, result.method.bottom)
  }

  claim if succeeds and dataset.has_dates() and adds_snapshot(dataset, result.method) {
    goes_by_whole_dates(dataset, result)
      and (question.summary == :latest or result.method.operation == :mean_of_dates)
      and not question.has_running_total()
  }

  // A vanished column comes first, since no other choice would mend it.
  measure = locate(dataset, question.measure)
  date = locate(dataset, question.date)
  category = locate(dataset, question.category())
  filter = locate(dataset, question.filter?.column)

  method = choose_method(dataset, measure, question.summary)
  check_kind(dataset, category, :category)
  check_kind(dataset, filter, :category)
  check_chart(dataset, question, method)
  is_dated = needs_date(question, method)
  var bounds: Bounds? = none
  if is_dated {
    check_kind(dataset, date, :date)
    field = dataset.fields[date else fail Refusal.no_date]
    check_date(dataset, field, question, method)
    if question.period is some(period) { bounds = bounds_of(dataset, field, period) }
  }

  check_comparison(question)
  snapshots.check_repeats(dataset, method.top, question)
  snapshots.check_repeats(dataset, method.bottom, question)

  // This comes last, so that the choice of a summary or a date doesn't depend on it.
  check_settings(dataset, method)
  Plan { method, date: if is_dated { date } else { none }, category, filter, bounds }
}

// No setting that governs it has lost its column.
pub spec fn has_its_settings(dataset: Dataset, method: Method) -> Bool {
  not losses.has_lost_totals(dataset) and every at, field in dataset.fields {
    if method.top == at or method.bottom == at { not losses.has_lost_setting(dataset, field) }
  }
}

// A rate is divided out from the two columns that its role names. Anything else that's measured is
// a count or a snapshot, and its own column is what's added up.
pub spec fn measures_what_was_asked(dataset: Dataset, question: Question, method: Method) -> Bool {
  name = question.measure else return method == Method { top: none, operation: :add }
  field = dataset.field(name) else return false
  role = field.role
  if role.kind == :rate {
    method.operation == :divide(role.per)
      and is_addable(dataset, method.top, role.numerator)
      and is_addable(dataset, method.bottom, role.denominator)
  } else {
    method.operation is not :divide(_) and is_addable(dataset, method.top, name)
  }
}

spec fn is_addable(dataset: Dataset, position: Size?, name: Text?) -> Bool {
  at = position else return false
  field = dataset.fields.get(at) else return false
  field.name == name and field.role.kind is :count | :snapshot
}

// Only a rate is divided by another column, and it's never totaled or averaged. A snapshot's
// average is over its dates, if the table has any.
pub spec fn summarizes_as_asked(dataset: Dataset, question: Question, method: Method) -> Bool {
  spec is_over_dates = dataset.has_dates() and adds_snapshot(dataset, method)
  spec is_right_summary = match method.operation {
    :add => question.summary is :total | :latest
    :mean_of_rows => question.summary == :average and not is_over_dates
    :mean_of_dates => question.summary == :average and is_over_dates
    :divide(_) => question.summary is :combined | :latest
  }

  is_right_summary and (method.bottom is not none) == (method.operation is :divide(_))
}

// The rows are grouped, filtered and dated by the columns that the question names. A total or a
// combined rate needs no date unless it's a trend or has a period, so it loses no row for lack of
// one.
pub spec fn goes_by_what_was_asked(dataset: Dataset, question: Question, chosen: Plan) -> Bool {
  spec is_dated = question.shape is :trend(_)
    or question.summary == :latest
    or chosen.method.operation == :mean_of_dates
    or question.period is not none
  is_column(dataset, chosen.category, question.category(), :category)
    and is_column(dataset, chosen.filter, question.filter?.column, :category)
    and (chosen.date is not none) == is_dated
    and (if is_dated { is_column(dataset, chosen.date, question.date, :date) })
}

spec fn is_column(dataset: Dataset, position: Size?, name: Text?, kind: Kind) -> Bool {
  at = position else return name is none
  field = dataset.fields.get(at) else return false
  field.name == name and field.role.kind == kind
}

pub spec fn has_its_period(dataset: Dataset, question: Question, chosen: Plan) -> Bool {
  period = question.period else return chosen.bounds is none
  (some(at), some(bounds)) = (chosen.date, chosen.bounds) else return false
  dataset.fields.get(at) is some(date) and are_bounds_of(dataset, date, period, bounds)
}

// A period is reckoned from the whole column, so no filter or gap elsewhere moves it. It starts and
// ends with a quarter or a year, if that's all that the column gives.
spec fn are_bounds_of(dataset: Dataset, date: Field, period: Period, bounds: Bounds) -> Bool {
  spec step = if date.grain == :year { 12 } else if date.grain == :quarter { 3 } else { 1 }
  date.divider_for_periods is none
    and bounds.first_month % step == 0
    and bounds.month_count() % step == 0
    and any latest: Moment {
      dataset.has_date(date, latest)
        and periods.is_reckoned(period, bounds, latest, date.grain, dataset.year_start)
        and every other: Moment {
          if dataset.has_date(date, other) { other <= latest }
        }
    }
}

pub spec fn can_be_compared(question: Question, chosen: Plan) -> Bool {
  (question.shape == :headline or question.shape is :ranking(it) and it.chart == :bars)
    and chosen.bounds is some(bounds)
    and bounds.month_count() <= 12
}

// A running total is of a count's totals, and shares are of sums with nothing negative in them.
pub spec fn suits_its_chart(dataset: Dataset, question: Question, method: Method) -> Bool {
  spec builds_up =
    method.operation == :add and question.summary == :total and not adds_snapshot(dataset, method)
  spec has_parts = method.operation == :add and every at, field in dataset.fields {
    if method.top == at {
      every amount in field.amounts { (amount else 0) >= 0 }
    }
  }

  (if question.has_running_total() { builds_up }) and (if question.has_shares() { has_parts })
}

pub spec fn adds_snapshot(dataset: Dataset, method: Method) -> Bool {
  any at in 0..dataset.fields.size {
    dataset.fields[at].role.kind == :snapshot and (method.top == at or method.bottom == at)
  }
}

pub spec fn goes_by_whole_dates(dataset: Dataset, chosen: Plan) -> Bool {
  at = chosen.date else return false
  date = dataset.fields.get(at) else return false
  date.role.kind == :date and date.divider_for_snapshots is none
}

// Refusing everything would keep the rules above, so this says what's always offered.
pub proof fn plain_questions_are_accepted(dataset: Dataset, name: Text, date: Text) {
  require not losses.has_lost_totals(dataset)

  spec kind = dataset.field(name)?.role.kind
  spec is_dated =
    dataset.field(date) is some(it) and it.role.kind == :date and it.divider_for_snapshots is none
  claim if kind == :count {
    refusal(dataset, Question { measure: name, summary: :total }) is none
  }

  claim if kind == :snapshot
      and is_dated
      and dataset.field(name) is some(it)
      and it.guessed_repeats == []
      and not losses.has_lost_setting(dataset, it) {
    refusal(dataset, Question { measure: name, summary: :latest, date }) is none
  }

  claim if dataset.field(name) is some(rate) and is_rate_of_counts(dataset, rate) {
    refusal(dataset, Question { measure: name, summary: :combined }) is none
  }
}

// Whatever is accepted for all dates can be limited by a column of days or of undivided months, and
// then compared, if it's a headline or bars over at most 12 months. A period allows nothing more.
pub proof fn periods_are_accepted(dataset: Dataset, all_dates: Question, question: Question) {
  require identical(all_dates, Question { ..question, period: none, is_compared: false })

  spec has_clear_date = question.date is some(name)
    and dataset.field(name) is some(date)
    and date.role.kind == :date
    and date.grain is :day | :month
    and date.divider_for_periods is none
    and any it: Moment { dataset.has_date(date, it) }
  spec is_short =
    question.period is some(period) and not (period is :last_months(count) and count > 12)
  spec can_compare = is_short and question.shape is not :trend(_) and not question.has_shares()
  claim if refusal(dataset, all_dates) is none
      and has_clear_date
      and (can_compare or not question.is_compared) {
    refusal(dataset, question) is none
  }

  claim if refusal(dataset, all_dates) is not none { refusal(dataset, question) is not none }
}

// What's accepted as a headline can also be filtered by a category, ranked by one, or drawn over
// time.
pub proof fn other_shapes_are_accepted(dataset: Dataset, headline: Question, question: Question) {
  require headline.shape == :headline and refusal(dataset, headline) is none
  require question == Question { ..headline, shape: question.shape, filter: question.filter }
  require headline.filter is none

  spec can_filter = if question.filter is some(it) {
    dataset.field(it.column)?.role.kind == :category
  }

  claim if can_filter and can_draw(dataset, question) { refusal(dataset, question) is none }
}

spec fn can_draw(dataset: Dataset, question: Question) -> Bool {
  match question.shape {
    :headline => true
    :ranking(it) => it.chart == :bars and dataset.field(it.category)?.role.kind == :category
    :trend(it) => it.chart != :running_total
      and not question.is_compared
      and question.date is some(name)
      and dataset.field(name) is some(date)
      and date.role.kind == :date
      and date.divider_for_snapshots is none
      and Int(it.step) >= Int(date.grain)
  }
}

spec fn is_rate_of_counts(dataset: Dataset, rate: Field) -> Bool {
  top = rate.role.numerator else return false
  bottom = rate.role.denominator else return false
  rate.role.kind == :rate
    and dataset.field(top)?.role.kind == :count
    and dataset.field(bottom)?.role.kind == :count
}

pub fn refusal(dataset: Dataset, question: Question) -> Refusal? {
  _ = plan(dataset, question) catch refusal { return refusal }
  none
}

fn needs_date(question: Question, method: Method) -> Bool {
  question.shape is :trend(_)
    or question.summary == :latest
    or method.operation == :mean_of_dates
    or question.period is not none
}

fn locate(dataset: Dataset, name: Text?) -> Size? fails Refusal {
  wanted = name else return none
  dataset.fields.find_where(field => field.name == wanted) else fail Refusal.vanished(wanted)
}

fn check_kind(dataset: Dataset, position: Size?, needed: Kind) fails Refusal {
  field = dataset.fields[position else return]
  if field.role.kind != needed { fail Refusal.wrong_kind(field.name, needed) }
}

fn choose_method(dataset: Dataset, measure: Size?, summary: Summary) -> Method fails Refusal {
  top = measure else return count_rows(summary)
  field = dataset.fields[top]
  match field.role.kind {
    :count => Method { top, operation: operation_on_amounts(summary) }
    :snapshot => Method { top, operation: operation_on_snapshot(dataset, field, summary) }
    :rate => recombine(dataset, field, summary)
    :category | :date | :other => fail Refusal.not_a_number(field.name, field.role.kind)
  }
}

fn count_rows(summary: Summary) -> Method fails Refusal {
  if summary == :average { fail Refusal.rows_averaged }
  Method { top: none, operation: operation_on_amounts(summary) }
}

fn operation_on_amounts(summary: Summary) -> Operation fails Refusal {
  match summary {
    :total | :latest => :add
    :average => :mean_of_rows
    :combined => fail Refusal.not_a_rate
  }
}

// In a table with no dates, all of a snapshot's rows are from one moment, and can be added.
fn operation_on_snapshot(dataset: Dataset, field: Field, summary: Summary) -> Operation
    fails Refusal {
  if dataset.has_dates() {
    if summary == :total { fail Refusal.snapshot_added(field.name) }
    if summary == :average { return :mean_of_dates }
  }

  operation_on_amounts(summary)
}

// A rate's own cells are never used. It's worked out again from its parts.
fn recombine(dataset: Dataset, rate: Field, summary: Summary) -> Method fails Refusal {
  top = locate_part(dataset, rate, rate.role.numerator)
  bottom = locate_part(dataset, rate, rate.role.denominator)
  if summary == :total { fail Refusal.rate_added(rate.name) }
  if summary == :average { fail Refusal.rate_averaged(rate.name) }

  method = Method { top, bottom, operation: :divide(rate.role.per) }
  if summary == :combined and dataset.has_dates() and snapshot_in(dataset, method) is some(name) {
    fail Refusal.snapshot_in_rate(rate.name, name)
  }

  method
}

fn locate_part(dataset: Dataset, rate: Field, name: Text?) -> Size fails Refusal {
  position = locate(dataset, name) else fail Refusal.rate_lacks_parts(rate.name)
  part = dataset.fields[position]
  if part.role.kind is not :count | :snapshot { fail Refusal.unfit_part(rate.name, part.name) }
  position
}

pub fn snapshot_in(dataset: Dataset, method: Method) -> Text? {
  snapshot_at(dataset, method.top) else snapshot_at(dataset, method.bottom)
}

fn snapshot_at(dataset: Dataset, position: Size?) -> Text? {
  field = dataset.fields[try position]
  if field.role.kind == :snapshot { field.name } else { none }
}

fn check_date(dataset: Dataset, date: Field, question: Question, method: Method) fails Refusal {
  if question.step() is some(step) and Int(step) < Int(date.grain) {
    fail Refusal.step_too_short(date.name, date.grain)
  }

  if snapshot_in(dataset, method) is some(snapshot) and date.divider_for_snapshots is some(other) {
    fail Refusal.divided_date(snapshot, date.name, other)
  }
}

fn bounds_of(dataset: Dataset, date: Field, period: Period) -> Bounds fails Refusal {
  claim if succeeds { are_bounds_of(dataset, date, period, result) }

  if date.divider_for_periods is some(other) { fail Refusal.period_of_divided(date.name, other) }
  latest = dataset.dates_in(date).max() else fail Refusal.no_readable_date(date.name)
  bounds = period.bounds(latest, date.grain, dataset.year_start)
  if bounds.cuts(date.grain) { fail Refusal.period_cuts(date.name, date.grain) }
  bounds
}

pub fn check_comparison(question: Question) fails Refusal {
  if not question.is_compared { return }
  if question.shape is :trend(_) or question.has_shares() { fail Refusal.shape_compared }
  if question.period?.fits_in_a_year() != true { fail Refusal.long_period_compared }
}

fn check_settings(dataset: Dataset, method: Method) fails Refusal {
  claim succeeds == has_its_settings(dataset, method)

  loss =
    losses.of_totals(dataset) else loss_at(dataset, method.top) else loss_at(dataset, method.bottom)
  if loss is some(reason) { fail reason }
}

fn loss_at(dataset: Dataset, position: Size?) -> Refusal? {
  losses.of_snapshot(dataset, dataset.fields[try position])
}

// Two of the charts add the figures once more: shares across groups, and a running total across
// dates.
fn check_chart(dataset: Dataset, question: Question, method: Method) fails Refusal {
  if question.has_running_total() {
    if question.summary != :total or snapshot_in(dataset, method) is not none {
      fail Refusal.nothing_accumulates
    }
  }

  if question.has_shares() {
    if method.operation != :add { fail Refusal.no_whole }
    field = dataset.fields[method.top else return]
    if field.amounts.any(amount => (amount else 0) < 0) { fail Refusal.negative_shares(field.name) }
  }
}
