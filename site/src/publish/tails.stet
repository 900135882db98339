// Works out what a trend's points would be if its period started later, so that next month's review
// can tell the period's move from a revision. The old table is gone by then.
import ../rules/baselines { PastFigure, Tail, Tails }
import ../rules/figures { Answer, Figure, Fraction }
import ../rules/plans { Operation }
import ../rules/questions { Question }
import ../rules/readings { Reading }
import ../table/amounts
import ../table/dates { Grain }
import ./numbers { Style }

pub fn of_trend(question: Question, answer: Answer) -> Tails? {
  (step, bounds) = (try question.step(), try answer.plan.bounds)
  operation = answer.plan.method.operation
  all = answer.figures.flat_map(it => of_figure(it, step.period_name(it.group.period), operation))
  Tails { first_month: bounds.first_month, all }
}

fn of_figure(figure: Figure, label: Str, operation: Operation) -> List<Tail> {
  by_month = figure.readings.group_by(
    it => Grain.month.period_of(it.date else panic("a trend's rows have dates"))
  )

  var found = List<Tail>(), rows = List<Reading>()
  for month in by_month.keys().sorted().reversed() {
    rows.extend(by_month[month])
    found.push(Tail { label, month, size: figures.value_of(rows, operation)?.millionths() })
  }

  found.reversed()
}

// The points that the trend would have if its period started in `month`.
pub fn points_from(tails: Tails, month: Int, question: Question, style: Style) -> List<PastFigure> {
  var points = List<PastFigure>()
  for tail in tails.all {
    if tail.month < month or points.last()?.label == tail.label { continue }
    so_far = if question.has_running_total() { points.last()?.size else 0 } else { 0 }
    size = tail.size.map(it => so_far + it)
    text = style.write(size.map(top => Fraction { top, bottom: amounts.one }))
    points.push(PastFigure { label: tail.label, text, size })
  }

  points
}
