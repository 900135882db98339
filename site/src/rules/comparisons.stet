// Finds the figure that each of a block's figures is compared with. Those come from the same plan,
// with its period put back a year.
import ../table/amounts
import ../table/datasets { Dataset }
import ../table/dates { Grain }
import ../table/doubles
import ./figures { Answer, Figure, Fraction, times_in, uses_row }
import ./plans { Plan }
import ./questions { Question }
import ./readings { Reading }
import ./refusals { Refusal }
import ./row_rules
import ./sums

// Why a figure stands alone. An unmatched month has rows, and the month that's a year from it, on
// the other side, has none.
pub type Obstacle =
  | no_value
  | no_earlier_rows
  | no_earlier_value
  | unmatched_in_figures(month: Int, other: Int)
  | unmatched_in_table(month: Int, other: Int)

pub type Counterpart = compared(Figure) | alone(Obstacle)

pub data Comparison {
  // The earlier period's whole answer, whether or not its figures are compared.
  earlier: Answer,
  // One for each of the block's figures.
  counterparts: List<Counterpart>,
  // These two divide up the rows that the block's own figures omit.
  rows: List<Int>,
  omitted: List<Reading>,
}

pub fn Comparison.figures(self) -> List<Figure> { figures_among(@counterparts) }

fn figures_among(counterparts: [Counterpart]) -> List<Figure> {
  counterparts.filter_map(it => if it is :compared(figure) { figure } else { none })
}

// `now` is the question's own answer. The result is none unless it asks for a comparison.
pub fn compare(dataset: Dataset, question: Question, now: Answer) -> Comparison? fails Refusal {
  proved require is_answer_to(dataset, question, now)
  claim if not question.is_compared { succeeds and result is none }

  // The earlier figures are worked out by the same rules, so all that's claimed of those holds.
  claim if succeeds and question.is_compared {
    result is some(it)
      and it.earlier == figures.answer_in_full(dataset, question, year_earlier(now.plan))
  }

  // A figure is compared just when it can be, and then with the same months a year earlier.
  claim if succeeds and result is some(it) {
    are_counterparts(dataset, question, now, it.earlier.figures, it.counterparts)
  }

  // No row is in both a figure and a comparison, or in a comparison from outside its period.
  claim if succeeds and result is some(it) {
    it.figures().all(past => figures.is_in_period(dataset, year_earlier(now.plan), past))
      and every row: Int {
        not (uses_row(now.figures, row) and uses_row(it.figures(), row))
      }
  }

  // An earlier figure adds no snapshot twice, and nothing else refuses a comparison.
  claim if succeeds and result is some(it) {
    adds_nothing_twice(dataset, question, now.plan, it.figures())
  }

  claim if fails refusal {
    figures.names_a_double(dataset, now.plan, refusal)
      or sums.is_true_refusal(dataset, now.plan, refusal)
  }

  // Each row that the block's own figures omit is the comparison's, or is omitted for a true
  // reason.
  claim if succeeds and result is some(it) { divides_up(now.omitted, it.rows, it.omitted) }
  claim if succeeds and result is some(it) {
    every row: Int { it.rows.has(row) == uses_row(it.figures(), row) }
  }

  claim if succeeds and result is some(it) {
    it.omitted.all(omitted => has_true_reason(dataset, question, now, omitted))
  }

  claim if succeeds and result is some(it) {
    every row in 0..dataset.row_count {
      if dataset.is_marked(row) { it.omitted.any(omitted => omitted.row == row) }
    }
  }

  if not question.is_compared { return none }
  plan = year_earlier(now.plan)
  earlier = figures.answer_in_full(dataset, question, plan)
  counterparts = find_counterparts(dataset, question, now, earlier.figures)

  // As in the block's own figures, the rows that it omits don't matter.
  compared = figures_among(counterparts)
  sums.check(dataset, question, plan, compared)
  figures.check_doubles(dataset, plan, compared)

  (rows, omitted) = account_for(now.omitted, rows_of(compared), earlier.omitted)
  proof are_apart(dataset, question, now, earlier, compared)
  proof have_true_reasons(dataset, question, now, earlier, omitted)
  Comparison { earlier, counterparts, rows, omitted }
}

// What `figures.answer` claims, as far as it's needed here.
spec fn is_answer_to(dataset: Dataset, question: Question, now: Answer) -> Bool {
  (if question.is_compared { plans.can_be_compared(question, now.plan) })
    and plans.has_its_period(dataset, question, now.plan)
    and figures.places_rows_rightly(dataset, question, now)
    and now.figures.all(figure => figures.is_in_period(dataset, now.plan, figure))
    and now.omitted.all(it => it.row < dataset.row_count)
    and every row in 0..dataset.row_count {
      figures.times_counted(now, row) == 1
        and (if dataset.is_marked(row) { now.omitted.any(it => it.row == row) })
    }
}

fn year_earlier(plan: Plan) -> Plan { Plan { ..plan, bounds: plan.bounds?.year_earlier() } }

spec fn adds_nothing_twice(
  dataset: Dataset,
  question: Question,
  plan: Plan,
  compared: [Figure],
) -> Bool {
  sums.never_adds(question, compared, (a, b) => sums.is_counted_twice(dataset, plan, a, b))
    and if plans.adds_snapshot(dataset, plan.method) {
      figures.has_no_doubles(dataset, plan, compared)
        and sums.never_adds(
          question,
          compared,
          (a, b) => doubles.are_at_two_times(dataset.fields, plan.date, a, b),
        )
    }
}

spec fn has_true_reason(
  dataset: Dataset,
  question: Question,
  now: Answer,
  reading: Reading,
) -> Bool {
  why = reading.omission else return false
  spec plan = year_earlier(now.plan)
  now.omitted.has(reading)
    or row_rules.is_true_reason(dataset, question, now.plan, reading.row, :outside_period)
      and if why == :not_compared {
        row_rules.is_wanted(dataset, question, plan, reading.row)
      } else {
        why != :outranked and row_rules.is_true_reason(dataset, question, plan, reading.row, why)
      }
}

spec fn are_counterparts(
  dataset: Dataset,
  question: Question,
  now: Answer,
  earlier: [Figure],
  found: [Counterpart],
) -> Bool {
  found.size == now.figures.size and every at, figure in now.figures {
    if question.measure is none and question.summary == :total {
      is_count_for(figure, earlier, has_same_months(dataset, now.plan), found[at])
    } else {
      is_counterpart_for(figure, earlier, found[at])
    }
  }
}

spec fn is_counterpart_for(figure: Figure, earlier: [Figure], counterpart: Counterpart) -> Bool {
  if counterpart is :compared(past) {
    earlier.has(past) and are_comparable(figure, past)
  } else {
    earlier.all(past => not are_comparable(figure, past))
  }
}

spec fn are_comparable(figure: Figure, past: Figure) -> Bool {
  past.group == figure.group
    and figure.value is not none
    and past.value is not none
    and every month: Int { has_month(figure, month) == has_month(past, month - 12) }
}

spec fn has_month(figure: Figure, month: Int) -> Bool {
  any it in figure.readings {
    it.date is some(date) and Grain.month.period_of(date) == month
  }
}

spec fn is_count_for(
  figure: Figure,
  earlier: [Figure],
  can_compare: Bool,
  counterpart: Counterpart,
) -> Bool {
  :compared(past) = counterpart else return not can_compare
  spec is_zero = past.readings.is_empty()
    and figures.is_sum(past.value, 0)
    and earlier.all(it => it.group != figure.group)
  can_compare and past.group == figure.group and (earlier.has(past) or is_zero)
}

spec fn has_same_months(dataset: Dataset, plan: Plan) -> Bool {
  every month: Int {
    table_has_month(dataset, plan, month)
      == table_has_month(dataset, year_earlier(plan), month - 12)
  }
}

spec fn table_has_month(dataset: Dataset, plan: Plan, month: Int) -> Bool {
  (some(at), some(bounds)) = (plan.date, plan.bounds) else return false
  field = dataset.fields.get(at) else return false
  any date: Moment {
    dataset.has_date(field, date) and bounds.has(date) and Grain.month.period_of(date) == month
  }
}

spec fn divides_up(unused: [Reading], rows: [Int], omitted: [Reading]) -> Bool {
  rows.size + omitted.size == unused.size and every row: Int {
    rows.count(it => it == row) + times_in(omitted, row) == times_in(unused, row)
  }
}

fn find_counterparts(
  dataset: Dataset,
  question: Question,
  now: Answer,
  earlier: [Figure],
) -> List<Counterpart> {
  proved require earlier.all_distinct(it => it.group)
  claim are_counterparts(dataset, question, now, earlier, result)
  claim figures_among(result).all(past => earlier.has(past) or past.readings.is_empty())

  if not question.is_total_of_rows() {
    return now.figures.map(figure => counterpart_for(figure, earlier))
  }

  gap = find_unmatched(
    months_in_table(dataset, now.plan),
    months_in_table(dataset, year_earlier(now.plan)),
  )
  now.figures.map(figure => count_for(figure, earlier, gap))
}

fn counterpart_for(figure: Figure, earlier: [Figure]) -> Counterpart {
  proved require earlier.all_distinct(it => it.group)
  claim is_counterpart_for(figure, earlier, result)

  if figure.value is none { return :alone(:no_value) }
  past = earlier.first_where(it => it.group == figure.group) else return :alone(:no_earlier_rows)
  if find_unmatched(months_of(figure), months_of(past)) is some((month, other)) {
    return :alone(:unmatched_in_figures(month, other))
  }

  if past.value is none { :alone(:no_earlier_value) } else { :compared(past) }
}

// If the table has the same months on both sides, a count that had no rows was a true zero.
fn count_for(figure: Figure, earlier: [Figure], gap: (Int, Int)?) -> Counterpart {
  claim is_count_for(figure, earlier, gap is none, result)

  if gap is some((month, other)) { return :alone(:unmatched_in_table(month, other)) }
  :compared(earlier.first_where(it => it.group == figure.group) else Figure {
    group: figure.group,
    readings: [],
    value: Fraction { top: 0, bottom: amounts.one },
  })
}

fn months_of(figure: Figure) -> Set<Int> {
  claim every month: Int { result.has(month) == has_month(figure, month) }

  months_among(figure.readings.filter_map(it => it.date))
}

fn months_in_table(dataset: Dataset, plan: Plan) -> Set<Int> {
  claim every month: Int { result.has(month) == table_has_month(dataset, plan, month) }

  (some(at), some(bounds)) = (plan.date, plan.bounds) else panic("a period has a date column")
  months_among(dataset.dates_in(dataset.fields[at]).filter(date => bounds.has(date)))
}

fn months_among(dates: [Moment]) -> Set<Int> { Set.of(dates.map(it => Grain.month.period_of(it))) }

// A month that only one side has, and the month that the other side lacks.
fn find_unmatched(now: Set<Int>, earlier: Set<Int>) -> (Int, Int)? {
  claim (result is none) == every month: Int { now.has(month) == earlier.has(month - 12) }

  now.keys().filter(month => not earlier.has(month - 12)).min().map(month => (month, month - 12))
    else earlier.keys()
      .filter(month => not now.has(month + 12))
      .min()
      .map(month => (month, month + 12))
}

fn rows_of(compared: [Figure]) -> Set<Int> {
  claim every row: Int { result.has(row) == uses_row(compared, row) }

  Set.of(compared.flat_map(figure => figure.readings.map(it => Int(it.row))))
}

// Takes the `compared` rows from among the `unused`, and gives a reason for each that's left.
fn account_for(
  unused: [Reading],
  compared: Set<Int>,
  unused_earlier: [Reading],
) -> (List<Int>, List<Reading>) {
  claim divides_up(unused, result.0, result.1)
  claim result.0.all(row => compared.has(row))
  claim every it in unused {
    if compared.has(it.row) {
      result.0.has(it.row)
    } else {
      result.1.any(left => left.row == it.row)
    }
  }

  claim result.1.all(it => is_restated(it, unused, unused_earlier))

  reasons = Map.of(unused_earlier, it => (it.row, it.omission))
  var rows = List<Int>(), omitted = List<Reading>()
  for at, reading in unused {
    invariant divides_up(unused[..at], rows, omitted)

    if compared.has(reading.row) {
      rows.push(reading.row)
    } else if reading.omission == :outside_period {
      omitted.push(Reading {
        ..reading,
        omission: reasons.get(reading.row) else some(:not_compared),
      })
    } else {
      omitted.push(reading)
    }
  }

  (rows, omitted)
}

// A row from outside the block's period gets the reason that the earlier period has for it, if any.
spec fn is_restated(reading: Reading, unused: [Reading], unused_earlier: [Reading]) -> Bool {
  unused.has(reading)
    or unused.any(it => it.row == reading.row and it.omission == :outside_period)
      and (unused_earlier.any(it => it.row == reading.row and it.omission == reading.omission)
        or reading.omission == :not_compared and unused_earlier.all(it => it.row != reading.row))
}

// A row from the year before is in none of the block's own figures, so they omit it.
proof fn are_apart(
  dataset: Dataset,
  question: Question,
  now: Answer,
  earlier: Answer,
  compared: [Figure],
) {
  require question.is_compared and is_answer_to(dataset, question, now)
  require earlier == figures.answer_in_full(dataset, question, year_earlier(now.plan))
  require compared.all(past => earlier.figures.has(past) or past.readings.is_empty())
  claim compared.all(past => figures.is_in_period(dataset, year_earlier(now.plan), past))
  claim every row: Int {
    if uses_row(compared, row) { not uses_row(now.figures, row) }
  }

  claim every row: Int {
    if uses_row(compared, row) { now.omitted.any(it => it.row == row) }
  }

  claim every row: Int {
    if uses_row(compared, row) { not dataset.is_marked(row) }
  }

  prove every row in 0..dataset.row_count {
    uses_row(now.figures, row) or now.omitted.any(it => it.row == row)
  } by {
    figures.is_used_or_omitted(now, row)
  }
}

proof fn have_true_reasons(
  dataset: Dataset,
  question: Question,
  now: Answer,
  earlier: Answer,
  omitted: [Reading],
) {
  require is_answer_to(dataset, question, now)
  require earlier == figures.answer_in_full(dataset, question, year_earlier(now.plan))
  require omitted.all(it => is_restated(it, now.omitted, earlier.omitted))
  claim omitted.all(it => has_true_reason(dataset, question, now, it))

  prove every row in 0..dataset.row_count {
    uses_row(earlier.figures, row) or earlier.omitted.any(it => it.row == row)
  } by {
    figures.is_used_or_omitted(earlier, row)
  }
}
