// Adds up the rows that a block uses, into the figures that it shows.
import ../table/amounts { Amount }
import ../table/datasets { Dataset }
import ../table/pairs
import ./figure_rules { times_in, times_used }
import ./plan_rules
import ./plans { Operation, Plan }
import ./questions { Question, Ranking, Shape }
import ./readings { Group, Reading }
import ./refusals { Refusal }
import ./row_rules
import ./snapshot_rules
import ./snapshots

// An exact value, which is only rounded when it's shown.
pub data Fraction { top: i128, bottom: i128 } where bottom > 0

pub fn Fraction.millionths(self) -> Amount { @top * amounts.one / @bottom }

// A rate has no `value` if its denominators add up to zero or less.
pub data Figure { group: Group, readings: List<Reading>, value: Fraction? }

// A ranking's figures are in order of rank, and a trend's in order of time.
pub data Answer { plan: Plan, figures: List<Figure>, omitted: List<Reading> }

pub fn Answer.used_count(self) -> Int { @figures.sum(figure => figure.readings.size) }

pub fn answer(dataset: Dataset, question: Question) -> Answer fails Refusal {
  // A question that names a vanished column gets no answer.
  claim every name: Text {
    if question.names(name) and not dataset.has(name) { fails }
  }

  // Nor does one that's governed by a setting whose column has vanished.
  claim if succeeds { plan_rules.has_its_settings(dataset, result.plan.method) }

  // The counts that a block states add up, and every row is in exactly one place.
  claim if succeeds {
    result.figures.sum(it => it.readings.size) + result.omitted.size == dataset.row_count
  }

  claim if succeeds {
    every row in 0..dataset.row_count { figure_rules.times_counted(result, row) == 1 }
  }

  claim if succeeds {
    result.omitted.all(it => it.omission is not none and it.row < dataset.row_count)
  }

  // A row that's marked as a total is in no figure.
  claim if succeeds {
    every row in 0..dataset.row_count {
      if dataset.is_marked(row) {
        not figure_rules.uses_row(result.figures, row) and result.omitted.any(it => it.row == row)
      }
    }
  }

  // A row is used only if it should be, in the figure of its own category and period. What's said
  // of an omitted row is true, so no good row is omitted.
  claim if succeeds { figure_rules.places_rows_rightly(dataset, question, result) }

  // No row that its filter leaves out is in a figure.
  claim if succeeds {
    result.figures.all(figure => figure_rules.is_in_filter(dataset, question, figure))
  }

  // Its period is the one that was asked for, and no figure has a row from outside it.
  claim if succeeds { plan_rules.has_its_period(dataset, question, result.plan) }
  claim if succeeds {
    result.figures.all(figure => figure_rules.is_in_period(dataset, result.plan, figure))
  }

  claim if succeeds and question.is_compared { plan_rules.can_be_compared(question, result.plan) }

  // Each figure is made from the right columns, in the rows that it lists.
  claim if succeeds {
    plan_rules.measures_what_was_asked(dataset, question, result.plan.method)
  }

  claim if succeeds {
    plan_rules.summarizes_as_asked(dataset, question, result.plan.method)
  }

  claim if succeeds {
    plan_rules.goes_by_what_was_asked(dataset, question, result.plan)
  }

  claim if succeeds {
    plan_rules.suits_its_chart(dataset, question, result.plan.method)
  }

  claim if succeeds {
    result.figures.all(figure => figure_rules.is_made_from(dataset, result.plan, figure))
  }

  // A running total and shares add the figures once more, so those are plain sums.
  claim if succeeds and (question.has_running_total() or question.has_shares()) {
    result.figures.all(figure => figure_rules.is_sum(figure.value, figure_rules.rows_total(figure)))
  }

  claim if succeeds and question.has_shares() {
    result.figures.all(figure => figure_rules.rows_total(figure) >= 0)
  }

  // Unless it's being averaged, a snapshot is added only within one date.
  claim if succeeds
      and dataset.has_dates()
      and plan_rules.adds_snapshot(dataset, result.plan.method) {
    plan_rules.goes_by_whole_dates(dataset, result.plan)
      and (result.plan.method.operation == :mean_of_dates
        or result.figures.all(figure => figure_rules.is_of_one_date(dataset, result.plan, figure)))
  }

  // “Latest date” gives all of a ranking's figures one date, and shares, which add the figures
  // together, never add a snapshot across dates.
  claim if succeeds and question.summary == :latest and question.shape is not :trend(_) {
    figure_rules.share_one_date(dataset, result.plan, result.figures)
  }

  claim if succeeds and question.has_shares() and dataset.has_dates() {
    if plan_rules.adds_snapshot(dataset, result.plan.method) {
      figure_rules.share_one_date(dataset, result.plan, result.figures)
    }
  }

  // Within a date, or in a table that has none, it's added only over plainly different things.
  claim if succeeds and plan_rules.adds_snapshot(dataset, result.plan.method) {
    snapshot_rules.has_no_doubles(dataset, result.plan, result.figures)
  }

  // So nothing is counted twice because its row was repeated, or came again with only other dates
  // and numbers.
  claim if succeeds and plan_rules.adds_snapshot(dataset, result.plan.method) {
    result.figures.all(figure => snapshot_rules.counts_nothing_twice(dataset, figure))
  }

  // However many values a filter keeps, no figure or ring adds a snapshot over two of a category
  // that it's repeated for.
  claim if succeeds and question.filter is some(filter) {
    if snapshot_rules.is_repeated_for(dataset, result.plan.method, filter.column) {
      snapshot_rules.never_adds(
        question,
        result.figures,
        (a, b) => dataset.field(filter.column) is some(it) and it.cells.get(a) != it.cells.get(b),
      )
    }
  }

  // No figure adds a snapshot twice for the thing that it's a level of, and nor does a ring.
  claim if succeeds {
    snapshot_rules.never_adds(
      question,
      result.figures,
      (a, b) => snapshot_rules.is_counted_twice(dataset, result.plan, a, b),
    )
  }

  // Nor does either add one across a column that the editor has called a time.
  claim if succeeds and plan_rules.adds_snapshot(dataset, result.plan.method) {
    snapshot_rules.never_adds(
      question,
      result.figures,
      (a, b) => pairs.are_at_two_times(dataset.fields, result.plan.date, a, b),
    )
  }

  // What the columns allow is refused only for a snapshot, and only by naming two rows that
  // really mustn't be added.
  claim if plans.plan(dataset, question) returns chosen {
    if fails refusal {
      snapshot_rules.names_a_double(dataset, chosen, refusal)
        or snapshot_rules.names_level_or_time(dataset, chosen, refusal)
    }
  }

  // It shows the first figures of the full answer, as many as it has places for. If it's refused
  // for two rows, both are in those figures.
  claim if plans.plan(dataset, question) returns chosen {
    if answer_in_full(dataset, question, chosen) returns full {
      spec shown = full.figures[..figure_rules.places_for(question.shape, full.figures.size)]
      (if succeeds { result.figures == shown })
        and (if fails refusal {
          if refusal is :snapshot_doubled(_, _, _) {
            snapshot_rules.names_rows_of(shown, refusal)
          } else {
            snapshot_rules.names_rows_added(question, shown, refusal)
          }
        })
    }
  }

  claim if succeeds { figure_rules.are_in_order(result.figures, question.shape) }

  // A row is “outside the places shown” only if they're all taken, by other categories.
  claim if succeeds {
    every it in result.omitted {
      if it.omission == :outranked {
        figure_rules.has_no_place(it.group, result.figures, question.shape)
      }
    }
  }

  plan = plans.plan(dataset, question)
  var given = answer_in_full(dataset, question, plan)
  given.omitted.append(cut_off(edit given.figures, question.shape))

  // This comes last, since it's only now known which rows a ranking omits.
  snapshots.check_pairs(dataset, question, plan, given.figures)
  proof figure_rules.without_doubles(dataset, plan, given.figures)
  given
}

// The answer as it would be if a ranking had a place for every category.
pub fn answer_in_full(dataset: Dataset, question: Question, plan: Plan) -> Answer {
  claim result.plan == plan
  claim result.figures.sum(it => it.readings.size) + result.omitted.size == dataset.row_count
  claim every row in 0..dataset.row_count { figure_rules.times_counted(result, row) == 1 }
  claim result.figures.all(figure => figure.readings.all(it => it.row < dataset.row_count))
  claim figure_rules.places_rows_rightly(dataset, question, result)
  claim result.omitted.all(it => it.omission != :outranked and it.row < dataset.row_count)
  claim result.figures.all(figure => figure_rules.is_made_from(dataset, plan, figure))
  claim figure_rules.are_in_order(result.figures, question.shape)

  (used, unused) = split_by_use(readings.read_rows(dataset, question, plan))
  var figures = add_up(used, plan.method.operation)
  put_in_order(edit figures, question.shape)
  Answer { plan, figures, omitted: unused }
}

fn split_by_use(all: [Reading]) -> (List<Reading>, List<Reading>) {
  proved require every at, reading in all { reading.row == at }
  claim result.0.size + result.1.size == all.size
  claim every row in 0..all.size { times_in(result.0, row) + times_in(result.1, row) == 1 } by {
    figure_rules.appears_once(all, row)
  }

  claim every reading in result.0 { reading.is_used() and all.has(reading) }
  claim every reading in result.1 { not reading.is_used() and all.has(reading) }

  (all.filter(it => it.is_used()), all.filter(it => not it.is_used()))
}

fn add_up(used: [Reading], operation: Operation) -> List<Figure> {
  claim result.sum(figure => figure.readings.size) == used.size
  claim every row: Int { times_used(result, row) == times_in(used, row) }
  claim result.all_distinct(figure => figure.group)
  claim every figure in result {
    figure_rules.is_value_of(figure.value, figure.readings, operation)
      and figure.readings.size > 0
      and every reading in figure.readings { reading.group == figure.group and used.has(reading) }
  }

  groups = used.group_by(reading => reading.group)

  // Without this step, the first claim takes a long search.
  prove groups.entry_list().sum(entry => entry.value.size) == used.size by {
    sum_by_groups(used, reading => reading.group, groups, _ => 1)
  }

  prove every row: Int {
    groups.entry_list().sum(entry => times_in(entry.value, row)) == times_in(used, row)
  } by {
    sum_by_groups(used, reading => reading.group, groups, it => if it.row == row { 1 } else { 0 })
  }

  groups.map((group, readings) => Figure { group, readings, value: value_of(readings, operation) })
}

pub fn value_of(readings: [Reading], operation: Operation) -> Fraction? {
  claim figure_rules.is_value_of(result, readings, operation)

  top = readings.sum(reading => reading.top)
  match operation {
    :add => fraction(top, amounts.one)
    :mean_of_rows => fraction(top, i128(readings.size) * amounts.one)
    :mean_of_dates => fraction(top, i128(count_dates(readings)) * amounts.one)
    :divide(per) => fraction(top * per.factor, readings.sum(reading => reading.bottom))
  }
}

fn fraction(top: i128, bottom: i128) -> Fraction? {
  if bottom > 0 { Fraction { top, bottom } } else { none }
}

pub fn count_dates(readings: [Reading]) -> Int {
  claim result == figure_rules.different_dates(readings)

  var dates = Set<Moment>()
  for at, reading in readings {
    invariant dates.size == figure_rules.different_dates(readings[..at])
    invariant every date: Moment { dates.has(date) == readings[..at].any(it => it.date == date) }

    if reading.date is some(date) { dates.add(date) }
  }

  dates.size
}

fn put_in_order(edit figures: List<Figure>, shape: Shape) {
  proved require figures.all_distinct(figure => figure.group)
  claim is_permutation(figures, old figures)
  claim figure_rules.are_in_order(figures, shape)

  if shape is :ranking(ranking) {
    figures.sort_by(figure => rank_key(figure, ranking))
  } else {
    figures.sort_by(figure => figure.group.period)
  }
}

// A figure with no value comes last, and a tie goes by name.
fn rank_key(figure: Figure, ranking: Ranking) -> (Bool, i128, Str) {
  size = figure.value?.millionths() else 0
  is_rising = ranking.is_lowest_first and ranking.chart == :bars
  (figure.value is none, if is_rising { size } else { -size }, figure.group.category)
}

// Removes the figures that a ranking has no room for, and returns their rows. Shares keep every
// figure, since each is part of the whole.
fn cut_off(edit figures: List<Figure>, shape: Shape) -> List<Reading> {
  claim figures.sum(it => it.readings.size) + result.size == old figures.sum(it => it.readings.size)
  claim every row: Int {
    times_used(figures, row) + times_in(result, row) == times_used(old figures, row)
  }

  claim (old figures).starts_with(figures)
  claim figures.size == figure_rules.places_for(shape, old figures.size)
  claim result.all(reading => reading.omission == :outranked)
  claim every it in result { figure_rules.is_cut_from((old figures)[figures.size..], it) }

  :ranking(ranking) = shape else return []
  if ranking.chart == :shares or figures.size <= ranking.places { return [] }
  figures.split_off(ranking.places).flat_map(figure => figure.readings.map(as_outranked))
}

fn as_outranked(reading: Reading) -> Reading { Reading { ..reading, omission: :outranked } }
