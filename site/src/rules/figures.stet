// Adds up the rows that a block uses, into the figures that it shows.
import ../table/amounts { Amount }
import ../table/datasets { Dataset }
import ./figure_rules { times_in, times_used }
import ./plan_rules
import ./plans { Operation, Plan }
import ./questions { Question, Ranking, Shape }
import ./readings { Group, Reading }
import ./refusals { Refusal }
import ./row_rules
import ./snapshot_rules
import ./snapshots

// An exact value, which is only rounded when it's shown.
pub data Fraction { top: i128, bottom: i128 } where bottom > 0

pub fn Fraction.millionths(self) -> Amount { @top * amounts.one / @bottom }

// A rate has no `value` if its denominators add up to zero or less.
pub data Figure { group: Group, readings: List<Reading>, value: Fraction? }

// A ranking's figures are in order of rank, and a trend's in order of time.
pub data Answer { plan: Plan, figures: List<Figure>, omitted: List<Reading> }

pub fn Answer.used_count(self) -> Int { @figures.sum(figure => figure.readings.size) }

pub fn answer(dataset: Dataset, question: Question) -> Answer fails Refusal {
  // A question that names a vanished column gets no answer.
  claim every name: Text {
    if question.names(name) and not dataset.has(name) { fails }
  }

  // Nor does one that's governed by a setting whose column has vanished.
  claim if succeeds { plan_rules.has_its_settings(dataset, result.plan.method) }

  claim if succeeds { figure_rules.is_as_asked(dataset, question, result.plan) }
  claim if succeeds { figure_rules.accounts_for_rows(dataset, result) }
  claim if succeeds { figure_rules.omits_marked_rows(dataset, result) }
  claim if succeeds { figure_rules.places_rows_rightly(dataset, question, result) }
  claim if succeeds { figure_rules.has_right_figures(dataset, question, result) }
  claim if succeeds { figure_rules.keeps_dates_apart(dataset, question, result) }
  claim if succeeds { figure_rules.is_ranked_rightly(question, result) }
  claim if succeeds {
    snapshot_rules.adds_nothing_twice(dataset, question, result.plan, result.figures)
  }

  claim if succeeds {
    snapshot_rules.filter_adds_no_repeats(dataset, question, result)
  }

  claim if succeeds and plan_rules.adds_snapshot(dataset, result.plan.method) {
    result.figures.all(figure => snapshot_rules.counts_nothing_twice(dataset, figure))
  }

  // What the columns allow is refused only for a snapshot, and only by naming two rows that
  // really mustn't be added.
  claim if plans.plan(dataset, question) returns chosen {
    if fails refusal {
      snapshot_rules.names_a_double(dataset, chosen, refusal)
        or snapshot_rules.names_level_or_time(dataset, chosen, refusal)
    }
  }

  // It shows the first figures of the full answer, as many as it has places for. If it's refused
  // for two rows, both are in those figures.
  claim if plans.plan(dataset, question) returns chosen {
    if answer_in_full(dataset, question, chosen) returns full {
      spec shown = full.figures[..figure_rules.places_for(question.shape, full.figures.size)]
      (if succeeds { result.figures == shown })
        and (if fails refusal {
          if refusal is :snapshot_doubled(_, _, _) {
            snapshot_rules.names_rows_of(shown, refusal)
          } else {
            snapshot_rules.names_rows_added(question, shown, refusal)
          }
        })
    }
  }

  plan = plans.plan(dataset, question)
  var given = answer_in_full(dataset, question, plan)
  given.omitted.append(cut_off(edit given.figures, question.shape))

  // This comes last, since it's only now known which rows a ranking omits.
  snapshots.check_pairs(dataset, question, plan, given.figures)
  proof figure_rules.without_doubles(dataset, plan, given.figures)
  proof figure_rules.without_repeats(dataset, question, given)
  given
}

// The answer as it would be if a ranking had a place for every category.
pub fn answer_in_full(dataset: Dataset, question: Question, plan: Plan) -> Answer {
  claim result.plan == plan
  claim result.figures.sum(it => it.readings.size) + result.omitted.size == dataset.row_count
  claim every row in 0..dataset.row_count { figure_rules.times_counted(result, row) == 1 }
  claim result.figures.all(figure => figure.readings.all(it => it.row < dataset.row_count))
  claim figure_rules.places_rows_rightly(dataset, question, result)
  claim result.omitted.all(it => it.omission != :outranked and it.row < dataset.row_count)
  claim result.figures.all(figure => figure_rules.is_made_from(dataset, plan, figure))
  claim figure_rules.are_in_order(result.figures, question.shape)

  (used, unused) = split_by_use(readings.read_rows(dataset, question, plan))
  var figures = add_up(used, plan.method.operation)
  put_in_order(edit figures, question.shape)
  Answer { plan, figures, omitted: unused }
}

fn split_by_use(all: [Reading]) -> (List<Reading>, List<Reading>) {
  proved require every at, reading in all { reading.row == at }
  claim result.0.size + result.1.size == all.size
  claim every row in 0..all.size { times_in(result.0, row) + times_in(result.1, row) == 1 } by {
    figure_rules.appears_once(all, row)
  }

  claim every reading in result.0 { reading.is_used() and all.has(reading) }
  claim every reading in result.1 { not reading.is_used() and all.has(reading) }

  (all.filter(it => it.is_used()), all.filter(it => not it.is_used()))
}

fn add_up(used: [Reading], operation: Operation) -> List<Figure> {
  claim result.sum(figure => figure.readings.size) == used.size
  claim every row: Int { times_used(result, row) == times_in(used, row) }
  claim result.all_distinct(figure => figure.group)
  claim every figure in result {
    figure_rules.is_value_of(figure.value, figure.readings, operation)
      and figure.readings.size > 0
      and every reading in figure.readings { reading.group == figure.group and used.has(reading) }
  }

  groups = used.group_by(reading => reading.group)

  // Without this step, the first claim takes a long search.
  prove groups.entry_list().sum(entry => entry.value.size) == used.size by {
    sum_by_groups(used, reading => reading.group, groups, _ => 1)
  }

  prove every row: Int {
    groups.entry_list().sum(entry => times_in(entry.value, row)) == times_in(used, row)
  } by {
    sum_by_groups(used, reading => reading.group, groups, it => if it.row == row { 1 } else { 0 })
  }

  groups.map((group, readings) => Figure { group, readings, value: value_of(readings, operation) })
}

pub fn value_of(readings: [Reading], operation: Operation) -> Fraction? {
  claim figure_rules.is_value_of(result, readings, operation)

  top = readings.sum(reading => reading.top)
  match operation {
    :add => fraction(top, amounts.one)
    :mean_of_rows => fraction(top, i128(readings.size) * amounts.one)
    :mean_of_dates => fraction(top, i128(count_dates(readings)) * amounts.one)
    :divide(per) => fraction(top * per.factor, readings.sum(reading => reading.bottom))
  }
}

fn fraction(top: i128, bottom: i128) -> Fraction? {
  if bottom > 0 { Fraction { top, bottom } } else { none }
}

pub fn count_dates(readings: [Reading]) -> Int {
  claim result == figure_rules.different_dates(readings)

  var dates = Set<Moment>()
  for at, reading in readings {
    invariant dates.size == figure_rules.different_dates(readings[..at])
    invariant every date: Moment { dates.has(date) == readings[..at].any(it => it.date == date) }

    if reading.date is some(date) { dates.add(date) }
  }

  dates.size
}

fn put_in_order(edit figures: List<Figure>, shape: Shape) {
  proved require figures.all_distinct(figure => figure.group)
  claim is_permutation(figures, old figures)
  claim figure_rules.are_in_order(figures, shape)

  if shape is :ranking(ranking) {
    figures.sort_by(figure => rank_key(figure, ranking))
  } else {
    figures.sort_by(figure => figure.group.period)
  }
}

// A figure with no value comes last, and a tie goes by name.
fn rank_key(figure: Figure, ranking: Ranking) -> (Bool, i128, Str) {
  size = figure.value?.millionths() else 0
  is_rising = ranking.is_lowest_first and ranking.chart == :bars
  (figure.value is none, if is_rising { size } else { -size }, figure.group.category)
}

// Removes the figures that a ranking has no room for, and returns their rows. Shares keep every
// figure, since each is part of the whole.
fn cut_off(edit figures: List<Figure>, shape: Shape) -> List<Reading> {
  claim figures.sum(it => it.readings.size) + result.size == old figures.sum(it => it.readings.size)
  claim every row: Int {
    times_used(figures, row) + times_in(result, row) == times_used(old figures, row)
  }

  claim (old figures).starts_with(figures)
  claim figures.size == figure_rules.places_for(shape, old figures.size)
  claim result.all(reading => reading.omission == :outranked)
  claim every it in result { figure_rules.is_cut_from((old figures)[figures.size..], it) }

  :ranking(ranking) = shape else return []
  if ranking.chart == :shares or figures.size <= ranking.places { return [] }
  figures.split_off(ranking.places).flat_map(figure => figure.readings.map(as_outranked))
}

fn as_outranked(reading: Reading) -> Reading { Reading { ..reading, omission: :outranked } }
