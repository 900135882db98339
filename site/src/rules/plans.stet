// Decides from a table's columns whether it can answer a question, and how. The page offers only
// what `plan` accepts, and computes only what it returns.
import ../table/datasets { Dataset }
import ../table/fields { Field }
import ../table/roles { Kind, Per }
import ./losses
import ./periods { Bounds, Period }
import ./plan_rules
import ./questions { Question, Summary }
import ./refusals { Refusal }
import ./snapshot_rules
import ./snapshots

// How the rows of one group become one figure.
pub type Operation = add | mean_of_rows | mean_of_dates | divide(Per)

// `top` and `bottom` are the positions of the columns to add up. With no `top`, each row counts as
// one, and only a rate has a `bottom`.
pub data Method { top: Size?, bottom: Size? = none, operation: Operation }

// A question, with the positions of the columns that it needs, and the dates of its period.
pub data Plan { method: Method, date: Size?, category: Size?, filter: Size?, bounds: Bounds? }

pub fn plan(dataset: Dataset, question: Question) -> Plan fails Refusal {
  claim every name: Text {
    if question.names(name) and not dataset.has(name) { fails }
  }

  claim if succeeds { plan_rules.has_its_settings(dataset, result.method) }
  claim if succeeds {
    plan_rules.measures_what_was_asked(dataset, question, result.method)
  }

  claim if succeeds {
    plan_rules.summarizes_as_asked(dataset, question, result.method)
  }

  claim if succeeds { plan_rules.goes_by_what_was_asked(dataset, question, result) }
  claim if succeeds { plan_rules.has_its_period(dataset, question, result) }
  claim if succeeds and question.is_compared { plan_rules.can_be_compared(question, result) }
  claim if succeeds { plan_rules.suits_its_chart(dataset, question, result.method) }
  claim if succeeds {
    snapshot_rules.keeps_repeats_apart(dataset, question, result.method.top)
  }

  claim if succeeds {
    snapshot_rules.keeps_repeats_apart(dataset, question, result.method.bottom)
  }

  claim if succeeds and dataset.has_dates() and plan_rules.adds_snapshot(dataset, result.method) {
    plan_rules.goes_by_whole_dates(dataset, result)
      and (question.summary == :latest or result.method.operation == :mean_of_dates)
      and not question.has_running_total()
  }

  // A vanished column comes first, since no other choice would mend it.
  measure = locate(dataset, question.measure)
  date = locate(dataset, question.date)
  category = locate(dataset, question.category())
  filter = locate(dataset, question.filter?.column)

  method = choose_method(dataset, measure, question.summary)
  check_kind(dataset, category, :category)
  check_kind(dataset, filter, :category)
  check_chart(dataset, question, method)
  is_dated = needs_date(question, method)
  var bounds: Bounds? = none
  if is_dated {
    check_kind(dataset, date, :date)
    field = dataset.fields[date else fail Refusal.no_date]
    check_date(dataset, field, question, method)
    if question.period is some(period) { bounds = bounds_of(dataset, field, period) }
  }

  check_comparison(question)
  snapshots.check_repeats(dataset, method.top, question)
  snapshots.check_repeats(dataset, method.bottom, question)

  // This comes last, so that the choice of a summary or a date doesn't depend on it.
  check_settings(dataset, method)
  Plan { method, date: if is_dated { date } else { none }, category, filter, bounds }
}

pub fn refusal(dataset: Dataset, question: Question) -> Refusal? {
  _ = plan(dataset, question) catch refusal { return refusal }
  none
}

fn locate(dataset: Dataset, name: Text?) -> Size? fails Refusal {
  wanted = name else return none
  dataset.fields.find_where(field => field.name == wanted) else fail Refusal.vanished(wanted)
}

fn choose_method(dataset: Dataset, measure: Size?, summary: Summary) -> Method fails Refusal {
  top = measure else return count_rows(summary)
  field = dataset.fields[top]
  match field.role.kind {
    :count => Method { top, operation: operation_on_amounts(summary) }
    :snapshot => Method { top, operation: operation_on_snapshot(dataset, field, summary) }
    :rate => recombine(dataset, field, summary)
    :category | :date | :other => fail Refusal.not_a_number(field.name, field.role.kind)
  }
}

fn count_rows(summary: Summary) -> Method fails Refusal {
  if summary == :average { fail Refusal.rows_averaged }
  Method { top: none, operation: operation_on_amounts(summary) }
}

fn operation_on_amounts(summary: Summary) -> Operation fails Refusal {
  match summary {
    :total | :latest => :add
    :average => :mean_of_rows
    :combined => fail Refusal.not_a_rate
  }
}

// In a table with no dates, all of a snapshot's rows are from one moment, and can be added.
fn operation_on_snapshot(dataset: Dataset, field: Field, summary: Summary) -> Operation
    fails Refusal {
  if dataset.has_dates() {
    if summary == :total { fail Refusal.snapshot_added(field.name) }
    if summary == :average { return :mean_of_dates }
  }

  operation_on_amounts(summary)
}

// A rate's own cells are never used. It's worked out again from its parts.
fn recombine(dataset: Dataset, rate: Field, summary: Summary) -> Method fails Refusal {
  top = locate_part(dataset, rate, rate.role.numerator)
  bottom = locate_part(dataset, rate, rate.role.denominator)
  if summary == :total { fail Refusal.rate_added(rate.name) }
  if summary == :average { fail Refusal.rate_averaged(rate.name) }

  method = Method { top, bottom, operation: :divide(rate.role.per) }
  if summary == :combined and dataset.has_dates() and snapshot_in(dataset, method) is some(name) {
    fail Refusal.snapshot_in_rate(rate.name, name)
  }

  method
}

fn locate_part(dataset: Dataset, rate: Field, name: Text?) -> Size fails Refusal {
  position = locate(dataset, name) else fail Refusal.rate_lacks_parts(rate.name)
  part = dataset.fields[position]
  if part.role.kind is not :count | :snapshot { fail Refusal.unfit_part(rate.name, part.name) }
  position
}

pub fn snapshot_in(dataset: Dataset, method: Method) -> Text? {
  snapshot_at(dataset, method.top) else snapshot_at(dataset, method.bottom)
}

fn snapshot_at(dataset: Dataset, position: Size?) -> Text? {
  field = dataset.fields[try position]
  if field.role.kind == :snapshot { field.name } else { none }
}

fn check_kind(dataset: Dataset, position: Size?, needed: Kind) fails Refusal {
  field = dataset.fields[position else return]
  if field.role.kind != needed { fail Refusal.wrong_kind(field.name, needed) }
}

// Two of the charts add the figures once more: shares across groups, and a running total across
// dates.
fn check_chart(dataset: Dataset, question: Question, method: Method) fails Refusal {
  if question.has_running_total() {
    if question.summary != :total or snapshot_in(dataset, method) is not none {
      fail Refusal.nothing_accumulates
    }
  }

  if question.has_shares() {
    if method.operation != :add { fail Refusal.no_whole }
    field = dataset.fields[method.top else return]
    if field.amounts.any(amount => (amount else 0) < 0) { fail Refusal.negative_shares(field.name) }
  }
}

fn needs_date(question: Question, method: Method) -> Bool {
  question.shape is :trend(_)
    or question.summary == :latest
    or method.operation == :mean_of_dates
    or question.period is not none
}

fn check_date(dataset: Dataset, date: Field, question: Question, method: Method) fails Refusal {
  if question.step() is some(step) and Int(step) < Int(date.grain) {
    fail Refusal.step_too_short(date.name, date.grain)
  }

  if snapshot_in(dataset, method) is some(snapshot) and date.divider_for_snapshots is some(other) {
    fail Refusal.divided_date(snapshot, date.name, other)
  }
}

fn bounds_of(dataset: Dataset, date: Field, period: Period) -> Bounds fails Refusal {
  claim if succeeds { plan_rules.are_bounds_of(dataset, date, period, result) }

  if date.divider_for_periods is some(other) { fail Refusal.period_of_divided(date.name, other) }
  latest = dataset.dates_in(date).max() else fail Refusal.no_readable_date(date.name)
  bounds = period.bounds(latest, date.grain, dataset.year_start)
  if bounds.cuts(date.grain) { fail Refusal.period_cuts(date.name, date.grain) }
  bounds
}

pub fn check_comparison(question: Question) fails Refusal {
  if not question.is_compared { return }
  if question.shape is :trend(_) or question.has_shares() { fail Refusal.shape_compared }
  if question.period?.fits_in_a_year() != true { fail Refusal.long_period_compared }
}

fn check_settings(dataset: Dataset, method: Method) fails Refusal {
  claim succeeds == plan_rules.has_its_settings(dataset, method)

  loss =
    losses.of_totals(dataset) else loss_at(dataset, method.top) else loss_at(dataset, method.bottom)
  if loss is some(reason) { fail reason }
}

fn loss_at(dataset: Dataset, position: Size?) -> Refusal? {
  losses.of_snapshot(dataset, dataset.fields[try position])
}
