// Finds the figure that each of a block's figures is compared with. Those come from the same plan,
// with its period put back a year.
import ../table/amounts
import ../table/datasets { Dataset }
import ../table/dates { Grain }
import ./figures { Answer, Figure, Fraction }
import ./plans { Plan }
import ./questions { Question }
import ./readings { Reading }
import ./refusals { Refusal }
import ./sums

// Why a figure stands alone. An unmatched month has rows, and the month that's a year from it, on
// the other side, has none.
pub type Obstacle =
  | no_value
  | no_earlier_rows
  | no_earlier_value
  | unmatched_in_figures(month: Int, other: Int)
  | unmatched_in_table(month: Int, other: Int)

pub type Counterpart = compared(Figure) | alone(Obstacle)

pub data Comparison {
  // The earlier period's whole answer, whether or not its figures are compared.
  earlier: Answer,
  // One for each of the block's figures.
  counterparts: List<Counterpart>,
  // These two divide up the rows that the block's own figures omit.
  rows: List<Int>,
  omitted: List<Reading>,
}

pub fn Comparison.figures(self) -> List<Figure> { figures_among(@counterparts) }

fn figures_among(counterparts: [Counterpart]) -> List<Figure> {
  counterparts.filter_map(it => if it is :compared(figure) { figure } else { none })
}

// `now` is the question's own answer. The result is none unless it asks for a comparison.
pub fn compare(dataset: Dataset, question: Question, now: Answer) -> Comparison? fails Refusal {
  if not question.is_compared { return none }
  bounds = now.plan.bounds else panic("only a period is compared")
  plan = Plan { ..now.plan, bounds: bounds.year_earlier() }
  earlier = figures.answer_in_full(dataset, question, plan)
  counterparts = if question.is_total_of_rows() {
    gap = find_unmatched(months_in_table(dataset, now.plan), months_in_table(dataset, plan))
    now.figures.map(figure => count_for(figure, earlier.figures, gap))
  } else {
    now.figures.map(figure => counterpart_for(figure, earlier.figures))
  }

  // As in the block's own figures, the rows that it omits don't matter.
  compared = figures_among(counterparts)
  sums.check(dataset, question, plan, compared)
  figures.check_doubles(dataset, plan, compared)

  (rows, omitted) = account_for(now.omitted, compared, earlier.omitted)
  Comparison { earlier, counterparts, rows, omitted }
}

fn counterpart_for(figure: Figure, earlier: [Figure]) -> Counterpart {
  if figure.value is none { return :alone(:no_value) }
  past = earlier.first_where(it => it.group == figure.group) else return :alone(:no_earlier_rows)
  if find_unmatched(months_of(figure), months_of(past)) is some((month, other)) {
    return :alone(:unmatched_in_figures(month, other))
  }

  if past.value is none { :alone(:no_earlier_value) } else { :compared(past) }
}

// If the table has the same months on both sides, a count that had no rows was a true zero.
fn count_for(figure: Figure, earlier: [Figure], gap: (Int, Int)?) -> Counterpart {
  if gap is some((month, other)) { return :alone(:unmatched_in_table(month, other)) }
  :compared(earlier.first_where(it => it.group == figure.group) else Figure {
    group: figure.group,
    readings: [],
    value: Fraction { top: 0, bottom: amounts.one },
  })
}

fn months_of(figure: Figure) -> Set<Int> { months_among(figure.readings.filter_map(it => it.date)) }

fn months_in_table(dataset: Dataset, plan: Plan) -> Set<Int> {
  (some(at), some(bounds)) = (plan.date, plan.bounds) else panic("a period has a date column")
  months_among(dataset.dates_in(dataset.fields[at]).filter(date => bounds.has(date)))
}

fn months_among(dates: [Moment]) -> Set<Int> { Set.of(dates.map(it => Grain.month.period_of(it))) }

// A month that only one side has, and the month that the other side lacks.
fn find_unmatched(now: Set<Int>, earlier: Set<Int>) -> (Int, Int)? {
  now.keys().filter(month => not earlier.has(month - 12)).min().map(month => (month, month - 12))
    else earlier.keys()
      .filter(month => not now.has(month + 12))
      .min()
      .map(month => (month, month + 12))
}

// Takes the compared rows from among the `unused`. One that's left, and is outside the block's own
// period, gets the reason that the earlier period has for it.
fn account_for(
  unused: [Reading],
  compared: [Figure],
  unused_earlier: [Reading],
) -> (List<Int>, List<Reading>) {
  rows = Set.of(compared.flat_map(figure => figure.readings.map(it => it.row)))
  reasons = Map.of(unused_earlier, it => (it.row, it.omission))
  omitted = unused.filter(it => not rows.has(it.row)).map(it => if it.omission == :outside_period {
    Reading { ..it, omission: reasons.get(it.row) else some(:not_compared) }
  } else {
    it
  })

  (unused.filter(it => rows.has(it.row)).map(it => Int(it.row)), omitted)
}
