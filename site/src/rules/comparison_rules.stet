// Says when two figures can be compared, and what becomes of the earlier rows. Nothing here runs:
// it's what comparisons.stet is proved against.
import ../table/datasets { Dataset }
import ../table/dates { Grain }
import ./comparisons { Counterpart, year_earlier }
import ./figure_rules { times_in, uses_row }
import ./figures { Answer, Figure }
import ./plan_rules
import ./plans { Plan }
import ./questions { Question }
import ./readings { Reading }
import ./row_rules

// What `figures.answer` claims, as far as it's needed here.
pub spec fn is_answer_to(dataset: Dataset, question: Question, now: Answer) -> Bool {
  (if question.is_compared { plan_rules.can_be_compared(question, now.plan) })
    and plan_rules.goes_by_what_was_asked(dataset, question, now.plan)
    and plan_rules.has_its_period(dataset, question, now.plan)
    and figure_rules.places_rows_rightly(dataset, question, now)
    and now.figures.all(figure => figure_rules.is_in_period(dataset, now.plan, figure))
    and now.omitted.all(it => it.row < dataset.row_count)
    and every row in 0..dataset.row_count {
      figure_rules.times_counted(now, row) == 1
        and (if dataset.is_marked(row) { now.omitted.any(it => it.row == row) })
    }
}

pub spec fn has_true_reason(
  dataset: Dataset,
  question: Question,
  now: Answer,
  reading: Reading,
) -> Bool {
  why = reading.omission else return false
  spec plan = year_earlier(now.plan)
  now.omitted.has(reading)
    or row_rules.is_true_reason(dataset, question, now.plan, reading.row, :outside_period)
      and if why == :not_compared {
        row_rules.is_wanted(dataset, question, plan, reading.row)
      } else {
        why != :outranked and row_rules.is_true_reason(dataset, question, plan, reading.row, why)
      }
}

pub spec fn are_counterparts(
  dataset: Dataset,
  question: Question,
  now: Answer,
  earlier: [Figure],
  found: [Counterpart],
) -> Bool {
  found.size == now.figures.size and every at, figure in now.figures {
    if question.measure is none and question.summary == :total {
      is_count_for(figure, earlier, has_same_months(dataset, now.plan), found[at])
    } else {
      is_counterpart_for(figure, earlier, found[at])
    }
  }
}

pub spec fn is_counterpart_for(
  figure: Figure,
  earlier: [Figure],
  counterpart: Counterpart,
) -> Bool {
  if counterpart is :compared(past) {
    earlier.has(past) and are_comparable(figure, past)
  } else {
    earlier.all(past => not are_comparable(figure, past))
  }
}

spec fn are_comparable(figure: Figure, past: Figure) -> Bool {
  past.group == figure.group
    and figure.value is not none
    and past.value is not none
    and every month: Int { has_month(figure, month) == has_month(past, month - 12) }
}

pub spec fn has_month(figure: Figure, month: Int) -> Bool {
  any it in figure.readings {
    it.date is some(date) and Grain.month.period_of(date) == month
  }
}

pub spec fn is_count_for(
  figure: Figure,
  earlier: [Figure],
  can_compare: Bool,
  counterpart: Counterpart,
) -> Bool {
  :compared(past) = counterpart else return not can_compare
  spec is_zero = past.readings.is_empty()
    and figure_rules.is_sum(past.value, 0)
    and earlier.all(it => it.group != figure.group)
  can_compare and past.group == figure.group and (earlier.has(past) or is_zero)
}

spec fn has_same_months(dataset: Dataset, plan: Plan) -> Bool {
  every month: Int {
    table_has_month(dataset, plan, month)
      == table_has_month(dataset, year_earlier(plan), month - 12)
  }
}

pub spec fn table_has_month(dataset: Dataset, plan: Plan, month: Int) -> Bool {
  (some(at), some(bounds)) = (plan.date, plan.bounds) else return false
  field = dataset.fields.get(at) else return false
  any date: Moment {
    dataset.has_date(field, date) and bounds.has(date) and Grain.month.period_of(date) == month
  }
}

pub spec fn divides_up(unused: [Reading], rows: [Int], omitted: [Reading]) -> Bool {
  rows.size + omitted.size == unused.size and every row: Int {
    rows.count(it => it == row) + times_in(omitted, row) == times_in(unused, row)
  }
}

// A row from outside the block's period gets the reason that the earlier period has for it, if any.
pub spec fn is_restated(reading: Reading, unused: [Reading], unused_earlier: [Reading]) -> Bool {
  unused.has(reading)
    or unused.any(it => it.row == reading.row and it.omission == :outside_period)
      and (unused_earlier.any(it => it.row == reading.row and it.omission == reading.omission)
        or reading.omission == :not_compared and unused_earlier.all(it => it.row != reading.row))
}

// A row from the year before is in none of the block's own figures, so they omit it.
pub proof fn are_apart(
  dataset: Dataset,
  question: Question,
  now: Answer,
  earlier: Answer,
  compared: [Figure],
) {
  require question.is_compared and is_answer_to(dataset, question, now)
  require earlier == figures.answer_in_full(dataset, question, year_earlier(now.plan))
  require compared.all(past => earlier.figures.has(past) or past.readings.is_empty())
  claim compared.all(past => figure_rules.is_in_period(dataset, year_earlier(now.plan), past))
  claim every row: Int {
    if uses_row(compared, row) { not uses_row(now.figures, row) }
  }

  claim every row: Int {
    if uses_row(compared, row) { now.omitted.any(it => it.row == row) }
  }

  claim every row: Int {
    if uses_row(compared, row) { not dataset.is_marked(row) }
  }

  prove every row in 0..dataset.row_count {
    uses_row(now.figures, row) or now.omitted.any(it => it.row == row)
  } by {
    figure_rules.is_used_or_omitted(now, row)
  }
}

pub proof fn have_true_reasons(
  dataset: Dataset,
  question: Question,
  now: Answer,
  earlier: Answer,
  omitted: [Reading],
) {
  require is_answer_to(dataset, question, now)
  require earlier == figures.answer_in_full(dataset, question, year_earlier(now.plan))
  require omitted.all(it => is_restated(it, now.omitted, earlier.omitted))
  claim omitted.all(it => has_true_reason(dataset, question, now, it))

  prove every row in 0..dataset.row_count {
    uses_row(earlier.figures, row) or earlier.omitted.any(it => it.row == row)
  } by {
    figure_rules.is_used_or_omitted(earlier, row)
  }
}
