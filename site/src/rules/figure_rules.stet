// Says what an answer has to be: where its rows go, what each figure comes to, and their order.
// Nothing here runs: it's what figures.stet is proved against.
import ../table/amounts
import ../table/datasets { Dataset }
import ./figures { Answer, Figure, Fraction }
import ./plan_rules
import ./plans { Operation, Plan }
import ./questions { Question, Shape }
import ./readings { Group, Reading }
import ./row_rules
import ./snapshot_rules

// The plan has the columns, the summary and the period that the question names.
pub spec fn is_as_asked(dataset: Dataset, question: Question, plan: Plan) -> Bool {
  plan_rules.measures_what_was_asked(dataset, question, plan.method)
    and plan_rules.summarizes_as_asked(dataset, question, plan.method)
    and plan_rules.goes_by_what_was_asked(dataset, question, plan)
    and plan_rules.suits_its_chart(dataset, question, plan.method)
    and plan_rules.has_its_period(dataset, question, plan)
    and (if question.is_compared { plan_rules.can_be_compared(question, plan) })
}

// The counts that a block states add up, and every row is in exactly one place.
pub spec fn accounts_for_rows(dataset: Dataset, given: Answer) -> Bool {
  given.figures.sum(it => it.readings.size) + given.omitted.size == dataset.row_count
    and given.omitted.all(it => it.omission is not none and it.row < dataset.row_count)
    and every row in 0..dataset.row_count { times_counted(given, row) == 1 }
}

// A row that's marked as a total is in no figure.
pub spec fn omits_marked_rows(dataset: Dataset, given: Answer) -> Bool {
  every row in 0..dataset.row_count {
    if dataset.is_marked(row) {
      not uses_row(given.figures, row) and given.omitted.any(it => it.row == row)
    }
  }
}

pub spec fn times_counted(given: Answer, row: Int) -> Int {
  times_used(given.figures, row) + times_in(given.omitted, row)
}

pub spec fn times_used(figures: [Figure], row: Int) -> Int {
  figures.sum(figure => times_in(figure.readings, row))
}

pub spec fn times_in(readings: [Reading], row: Int) -> Int { readings.count(it => it.row == row) }

// A row is used only if it should be, in the figure of its own category and period. What's said of
// an omitted row is true, so no good row is omitted.
pub spec fn places_rows_rightly(dataset: Dataset, question: Question, given: Answer) -> Bool {
  spec uses_wanted_rows = every figure in given.figures {
    figure.readings.size > 0 and every it in figure.readings {
      it.group == figure.group
        and row_rules.is_in_own_group(dataset, question, given.plan, it)
        and row_rules.is_wanted(dataset, question, given.plan, it.row)
    }
  }

  uses_wanted_rows and every it in given.omitted {
    it.omission is some(why)
      and row_rules.is_in_own_group(dataset, question, given.plan, it)
      and row_rules.is_true_reason(dataset, question, given.plan, it.row, why)
  }
}

// Each figure is made from the right columns, in the rows that it lists, and none of those is
// outside the filter or the period. A running total and shares add the figures once more, so those
// are plain sums.
pub spec fn has_right_figures(dataset: Dataset, question: Question, given: Answer) -> Bool {
  spec is_added_again = question.has_running_total() or question.has_shares()
  given.figures.all(it => is_made_from(dataset, given.plan, it))
    and given.figures.all(it => is_in_filter(dataset, question, it))
    and given.figures.all(it => is_in_period(dataset, given.plan, it))
    and (if is_added_again { given.figures.all(it => is_sum(it.value, rows_total(it))) })
    and (if question.has_shares() { given.figures.all(it => rows_total(it) >= 0) })
}

pub spec fn is_made_from(dataset: Dataset, plan: Plan, figure: Figure) -> Bool {
  is_value_of(figure.value, figure.readings, plan.method.operation)
    and figure.readings.all(reading => readings.is_true_to_table(dataset, plan, reading))
}

pub spec fn is_in_filter(dataset: Dataset, question: Question, figure: Figure) -> Bool {
  filter = question.filter else return true
  every it in figure.readings {
    any field in dataset.fields {
      field.name == filter.column
        and field.cells.get(it.row) is some(cell)
        and row_rules.is_kept(filter, cell)
    }
  }
}

pub spec fn is_in_period(dataset: Dataset, plan: Plan, figure: Figure) -> Bool {
  bounds = plan.bounds else return true
  every it in figure.readings {
    row_rules.date_of(dataset, plan, it.row) is some(date) and bounds.has(date)
  }
}

// Unless it's being averaged, a snapshot is added only within one date, and so are shares of it.
// “Latest date” gives all of a ranking's figures one date.
pub spec fn keeps_dates_apart(dataset: Dataset, question: Question, given: Answer) -> Bool {
  spec plan = given.plan
  spec has_dated_snapshot = dataset.has_dates() and plan_rules.adds_snapshot(dataset, plan.method)
  spec is_by_date = plan_rules.goes_by_whole_dates(dataset, plan)
    and (plan.method.operation == :mean_of_dates
      or given.figures.all(figure => is_of_one_date(dataset, plan, figure)))
  spec needs_one_date = question.summary == :latest and question.shape is not :trend(_)
    or question.has_shares() and has_dated_snapshot
  (if has_dated_snapshot { is_by_date })
    and (if needs_one_date { share_one_date(dataset, plan, given.figures) })
}

spec fn is_of_one_date(dataset: Dataset, plan: Plan, figure: Figure) -> Bool {
  at = plan.date else return false
  dates = dataset.fields.get(at) else return false
  every a in figure.readings {
    every b in figure.readings {
      dates.date(a.row) is not none and dates.date(a.row) == dates.date(b.row)
    }
  }
}

spec fn share_one_date(dataset: Dataset, plan: Plan, figures: [Figure]) -> Bool {
  every one in figures {
    every other in figures {
      every a in one.readings {
        every b in other.readings {
          row_rules.date_of(dataset, plan, a.row) is not none
            and row_rules.date_of(dataset, plan, a.row) == row_rules.date_of(dataset, plan, b.row)
        }
      }
    }
  }
}

pub spec fn uses_row(figures: [Figure], row: Int) -> Bool {
  any figure in figures {
    any it in figure.readings { it.row == row }
  }
}

pub spec fn is_value_of(value: Fraction?, readings: [Reading], operation: Operation) -> Bool {
  spec tops = readings.sum(reading => reading.top)
  spec bottoms = readings.sum(reading => reading.bottom)
  match operation {
    :add => is_sum(value, tops)
    :mean_of_rows => is_mean(value, tops, readings.size)
    // The sum of all the rows is the sum of each date's sum, so this is the average of those.
    :mean_of_dates => is_mean(value, tops, different_dates(readings))
    :divide(per) => if value is some(rate) {
      rate.top == tops * per.factor and rate.bottom == bottoms
    } else {
      bottoms <= 0
    }
  }
}

pub spec fn is_sum(value: Fraction?, total: Int) -> Bool {
  value is some(sum) and sum.top == total and sum.bottom == amounts.one
}

pub spec fn rows_total(figure: Figure) -> Int { figure.readings.sum(reading => reading.top) }

spec fn is_mean(value: Fraction?, total: Int, count: Int) -> Bool {
  mean = value else return count == 0
  mean.top == total and mean.bottom == count * amounts.one
}

// Each date counts once, however many rows have it.
pub spec fn different_dates(readings: [Reading]) -> Int {
  last = readings.last() else return 0
  spec earlier = readings[..readings.size - 1]
  spec is_new = last.date is not none and earlier.all(it => it.date != last.date)
  different_dates(earlier) + if is_new { 1 } else { 0 }
}

// The figures are in order. A row is “outside the places shown” only if they're all taken, by other
// categories.
pub spec fn is_ranked_rightly(question: Question, given: Answer) -> Bool {
  are_in_order(given.figures, question.shape) and every it in given.omitted {
    if it.omission == :outranked { has_no_place(it.group, given.figures, question.shape) }
  }
}

// No category or period has two figures.
pub spec fn are_in_order(figures: [Figure], shape: Shape) -> Bool {
  every later in 0..figures.size {
    every earlier in 0..later {
      figures[earlier].group != figures[later].group
        and may_precede(figures[earlier], figures[later], shape)
    }
  }
}

// A ranking compares its figures to the millionth.
spec fn may_precede(earlier: Figure, later: Figure, shape: Shape) -> Bool {
  :ranking(ranking) = shape else return earlier.group.period <= later.group.period
  second = later.value else return true
  first = earlier.value else return false
  spec lead = first.top * amounts.one / first.bottom - second.top * amounts.one / second.bottom
  if ranking.chart == :bars and ranking.is_lowest_first { lead <= 0 } else { lead >= 0 }
}

pub spec fn places_for(shape: Shape, count: Int) -> Int {
  if shape is :ranking(it) and it.chart == :bars { min(count, it.places) } else { count }
}

spec fn has_no_place(group: Group, figures: [Figure], shape: Shape) -> Bool {
  :ranking(ranking) = shape else return false
  ranking.chart == :bars
    and figures.size == ranking.places
    and figures.all(figure => figure.group != group)
}

pub spec fn is_cut_from(figures: [Figure], cut: Reading) -> Bool {
  any figure in figures {
    any it in figure.readings { it.row == cut.row and it.group == cut.group }
  }
}

pub proof fn is_used_or_omitted(given: Answer, row: Int) {
  claim if times_counted(given, row) == 1 {
    uses_row(given.figures, row) or given.omitted.any(it => it.row == row)
  }
}

pub proof fn without_doubles(dataset: Dataset, plan: Plan, figures: [Figure]) {
  require figures.all(figure => is_made_from(dataset, plan, figure))
  require if plan.date is some(at) { dataset.fields.get(at)?.role.kind == :date }
  claim if snapshot_rules.has_no_doubles(dataset, plan, figures) {
    figures.all(figure => snapshot_rules.counts_nothing_twice(dataset, figure))
  }
}

pub proof fn appears_once(readings: [Reading], row: Int) {
  require every at, reading in readings { reading.row == at }
  claim times_in(readings, row) == if 0 <= row < readings.size { 1 } else { 0 }

  if readings.size > 0 { appears_once(readings[..readings.size - 1], row) }
}

// Without this, the claim about filters takes a long search, and may not be found.
pub proof fn without_repeats(dataset: Dataset, question: Question, given: Answer) {
  require snapshot_rules.keeps_repeats_apart(dataset, question, given.plan.method.top)
  require snapshot_rules.keeps_repeats_apart(dataset, question, given.plan.method.bottom)
  require places_rows_rightly(dataset, question, given)
  require is_position_of(dataset, given.plan.filter, question.filter?.column)
  require is_position_of(dataset, given.plan.category, question.category())
  claim snapshot_rules.filter_adds_no_repeats(dataset, question, given)
}

spec fn is_position_of(dataset: Dataset, position: Size?, column: Text?) -> Bool {
  name = column else return true
  position is some(at) and dataset.fields.get(at) == dataset.field(name)
}
