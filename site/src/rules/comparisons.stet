// Finds the figure that each of a block's figures is compared with. Those come from the same plan,
// with its period put back a year.
import ../table/amounts
import ../table/datasets { Dataset }
import ../table/dates { Grain }
import ./comparison_rules
import ./figure_rules { uses_row }
import ./figures { Answer, Figure, Fraction }
import ./plans { Plan }
import ./questions { Question }
import ./readings { Reading }
import ./refusals { Refusal }
import ./snapshot_rules
import ./snapshots

// Why a figure stands alone. An unmatched month has rows, and the month that's a year from it, on
// the other side, has none.
pub type Obstacle =
  | no_value
  | no_earlier_rows
  | no_earlier_value
  | unmatched_in_figures(month: Int, other: Int)
  | unmatched_in_table(month: Int, other: Int)

pub type Counterpart = compared(Figure) | alone(Obstacle)

pub data Comparison {
  // The earlier period's whole answer, whether or not its figures are compared.
  earlier: Answer,
  // One for each of the block's figures.
  counterparts: List<Counterpart>,
  // These two divide up the rows that the block's own figures omit.
  rows: List<Int>,
  omitted: List<Reading>,
}

pub fn Comparison.figures(self) -> List<Figure> { figures_among(@counterparts) }

fn figures_among(counterparts: [Counterpart]) -> List<Figure> {
  counterparts.filter_map(it => if it is :compared(figure) { figure } else { none })
}

// `now` is the question's own answer. The result is none unless it asks for a comparison.
pub fn compare(dataset: Dataset, question: Question, now: Answer) -> Comparison? fails Refusal {
  proved require comparison_rules.is_answer_to(dataset, question, now)
  claim if not question.is_compared { succeeds and result is none }

  // The earlier figures are worked out by the same rules, so all that's claimed of those holds.
  claim if succeeds and question.is_compared {
    result is some(it)
      and it.earlier == figures.answer_in_full(dataset, question, year_earlier(now.plan))
  }

  // A figure is compared just when it can be, and then with the same months a year earlier.
  claim if succeeds and result is some(it) {
    comparison_rules.are_counterparts(dataset, question, now, it.earlier.figures, it.counterparts)
  }

  // No row is in both a figure and a comparison, or in a comparison from outside its period.
  claim if succeeds and result is some(it) {
    it.figures().all(past => figure_rules.is_in_period(dataset, year_earlier(now.plan), past))
      and every row: Int {
        not (uses_row(now.figures, row) and uses_row(it.figures(), row))
      }
  }

  // Nor is a row that the filter leaves out.
  claim if succeeds and result is some(it) {
    it.figures().all(past => figure_rules.is_in_filter(dataset, question, past))
  }

  // An earlier figure adds no snapshot twice, and nothing else refuses a comparison.
  claim if succeeds and result is some(it) {
    snapshot_rules.adds_nothing_twice(dataset, question, now.plan, it.figures())
  }

  claim if fails refusal {
    snapshot_rules.names_a_double(dataset, now.plan, refusal)
      or snapshot_rules.names_level_or_time(dataset, now.plan, refusal)
  }

  // Each row that the block's own figures omit is the comparison's, or is omitted for a true
  // reason.
  claim if succeeds and result is some(it) {
    comparison_rules.divides_up(now.omitted, it.rows, it.omitted)
  }

  claim if succeeds and result is some(it) {
    every row: Int { it.rows.has(row) == uses_row(it.figures(), row) }
  }

  claim if succeeds and result is some(it) {
    it.omitted.all(omitted => comparison_rules.has_true_reason(dataset, question, now, omitted))
  }

  claim if succeeds and result is some(it) {
    every row in 0..dataset.row_count {
      if dataset.is_marked(row) { it.omitted.any(omitted => omitted.row == row) }
    }
  }

  if not question.is_compared { return none }
  plan = year_earlier(now.plan)
  earlier = figures.answer_in_full(dataset, question, plan)
  counterparts = find_counterparts(dataset, question, now, earlier.figures)

  // As in the block's own figures, the rows that it omits don't matter.
  compared = figures_among(counterparts)
  snapshots.check_pairs(dataset, question, plan, compared)

  (rows, omitted) = account_for(now.omitted, rows_of(compared), earlier.omitted)
  proof comparison_rules.are_apart(dataset, question, now, earlier, compared)
  proof comparison_rules.have_true_reasons(dataset, question, now, earlier, omitted)
  Comparison { earlier, counterparts, rows, omitted }
}

pub fn year_earlier(plan: Plan) -> Plan { Plan { ..plan, bounds: plan.bounds?.year_earlier() } }

fn find_counterparts(
  dataset: Dataset,
  question: Question,
  now: Answer,
  earlier: [Figure],
) -> List<Counterpart> {
  proved require earlier.all_distinct(it => it.group)
  claim comparison_rules.are_counterparts(dataset, question, now, earlier, result)
  claim figures_among(result).all(past => earlier.has(past) or past.readings.is_empty())

  if not question.is_total_of_rows() {
    return now.figures.map(figure => counterpart_for(figure, earlier))
  }

  gap = find_unmatched(
    months_in_table(dataset, now.plan),
    months_in_table(dataset, year_earlier(now.plan)),
  )
  now.figures.map(figure => count_for(figure, earlier, gap))
}

fn counterpart_for(figure: Figure, earlier: [Figure]) -> Counterpart {
  proved require earlier.all_distinct(it => it.group)
  claim comparison_rules.is_counterpart_for(figure, earlier, result)

  if figure.value is none { return :alone(:no_value) }
  past = earlier.first_where(it => it.group == figure.group) else return :alone(:no_earlier_rows)
  if find_unmatched(months_of(figure), months_of(past)) is some((month, other)) {
    return :alone(:unmatched_in_figures(month, other))
  }

  if past.value is none { :alone(:no_earlier_value) } else { :compared(past) }
}

// If the table has the same months on both sides, a count that had no rows was a true zero.
fn count_for(figure: Figure, earlier: [Figure], gap: (Int, Int)?) -> Counterpart {
  claim comparison_rules.is_count_for(figure, earlier, gap is none, result)

  if gap is some((month, other)) { return :alone(:unmatched_in_table(month, other)) }
  :compared(earlier.first_where(it => it.group == figure.group) else Figure {
    group: figure.group,
    readings: [],
    value: Fraction { top: 0, bottom: amounts.one },
  })
}

fn months_of(figure: Figure) -> Set<Int> {
  claim every month: Int {
    result.has(month) == comparison_rules.has_month(figure, month)
  }

  months_among(figure.readings.filter_map(it => it.date))
}

fn months_in_table(dataset: Dataset, plan: Plan) -> Set<Int> {
  claim every month: Int {
    result.has(month) == comparison_rules.table_has_month(dataset, plan, month)
  }

  (some(at), some(bounds)) = (plan.date, plan.bounds) else panic("a period has a date column")
  months_among(dataset.dates_in(dataset.fields[at]).filter(date => bounds.has(date)))
}

fn months_among(dates: [Moment]) -> Set<Int> { Set.of(dates.map(it => Grain.month.period_of(it))) }

// A month that only one side has, and the month that the other side lacks.
fn find_unmatched(now: Set<Int>, earlier: Set<Int>) -> (Int, Int)? {
  claim (result is none) == every month: Int { now.has(month) == earlier.has(month - 12) }

  now.keys().filter(month => not earlier.has(month - 12)).min().map(month => (month, month - 12))
    else earlier.keys()
      .filter(month => not now.has(month + 12))
      .min()
      .map(month => (month, month + 12))
}

fn rows_of(compared: [Figure]) -> Set<Int> {
  claim every row: Int { result.has(row) == uses_row(compared, row) }

  Set.of(compared.flat_map(figure => figure.readings.map(it => Int(it.row))))
}

// Takes the `compared` rows from among the `unused`, and gives a reason for each that's left.
fn account_for(
  unused: [Reading],
  compared: Set<Int>,
  unused_earlier: [Reading],
) -> (List<Int>, List<Reading>) {
  claim comparison_rules.divides_up(unused, result.0, result.1)
  claim result.0.all(row => compared.has(row))
  claim every it in unused {
    if compared.has(it.row) {
      result.0.has(it.row)
    } else {
      result.1.any(left => left.row == it.row)
    }
  }

  claim result.1.all(it => comparison_rules.is_restated(it, unused, unused_earlier))

  reasons = Map.of(unused_earlier, it => (it.row, it.omission))
  var rows = List<Int>(), omitted = List<Reading>()
  for at, reading in unused {
    // Each row so far has gone to just one of the two lists.
    invariant comparison_rules.divides_up(unused[..at], rows, omitted)

    if compared.has(reading.row) {
      rows.push(reading.row)
    } else if reading.omission == :outside_period {
      omitted.push(Reading {
        ..reading,
        omission: reasons.get(reading.row) else some(:not_compared),
      })
    } else {
      omitted.push(reading)
    }
  }

  (rows, omitted)
}
