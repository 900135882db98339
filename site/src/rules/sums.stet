// Keeps the rows that a block adds together to what the editor has said of its snapshots.
import ../table/datasets { Dataset }
import ../table/fields { Field }
import ../table/doubles
import ./figures { Figure }
import ./plans { Plan }
import ./questions { Question }
import ./refusals { Refusal }

pub fn check(dataset: Dataset, question: Question, plan: Plan, figures: [Figure]) fails Refusal {
  claim if succeeds {
    never_adds(question, figures, (a, b) => is_counted_twice(dataset, plan, a, b))
  }

  claim if succeeds and plans.adds_snapshot(dataset, plan.method) {
    never_adds(
      question,
      figures,
      (a, b) => doubles.are_at_two_times(dataset.fields, plan.date, a, b),
    )
  }

  claim if fails refusal { is_true_refusal(dataset, plan, refusal) }
  claim if fails refusal { names_rows_added(question, figures, refusal) }

  if not may_refuse(dataset, plan) { return }
  if question.has_shares() {
    check_sum(dataset, plan, figures.flat_map(figure => figure.readings.map(it => Int(it.row))))
  } else {
    for figure in figures {
      check_sum(dataset, plan, figure.readings.map(it => Int(it.row)))
    }
  }
}

// Whether the editor has said anything that this plan's rows have to be searched for.
pub fn may_refuse(dataset: Dataset, plan: Plan) -> Bool {
  has_time = dataset.fields.any(field => field.role.is_called_time())
  has_level(dataset, plan.method.top)
    or has_level(dataset, plan.method.bottom)
    or has_time and plans.snapshot_in(dataset, plan.method) is not none
}

fn has_level(dataset: Dataset, position: Size?) -> Bool {
  role = dataset.fields[position else return false].role
  role.kind == :snapshot and not role.level_of.is_empty()
}

fn check_sum(dataset: Dataset, plan: Plan, rows: [Int]) fails Refusal {
  claim if succeeds {
    every a in rows {
      every b in rows { not is_counted_twice(dataset, plan, a, b) }
    }
  }

  claim if succeeds and plans.adds_snapshot(dataset, plan.method) {
    every a in rows {
      every b in rows {
        not doubles.are_at_two_times(dataset.fields, plan.date, a, b)
      }
    }
  }

  claim if fails refusal {
    is_true_refusal(dataset, plan, refusal)
      and rows_named(refusal) is some((a, b))
      and rows.has(a)
      and rows.has(b)
  }

  check_level(dataset, plan, plan.method.top, rows)
  check_level(dataset, plan, plan.method.bottom, rows)

  // Only a Category divides a date, so the plan lets a time of another kind through.
  snapshot = plans.snapshot_in(dataset, plan.method) else return
  if doubles.find_two_times(dataset.fields, plan.date, rows) is some((at, row, other_row)) {
    fail Refusal.across_time(snapshot, dataset.fields[at].name, row, other_row)
  }
}

fn check_level(dataset: Dataset, plan: Plan, position: Size?, rows: [Int]) fails Refusal {
  field = dataset.fields[position else return]
  if field.role.kind != :snapshot { return }
  level_of = field.role.level_of
  if doubles.find_same_thing(dataset.fields, plan.date, level_of, rows) is some((row, other_row)) {
    fail Refusal.counted_twice(field.name, level_of, row, other_row)
  }
}

// Whether the two rows that it names are what it says they are.
pub spec fn is_true_refusal(dataset: Dataset, plan: Plan, refusal: Refusal) -> Bool {
  match refusal {
    :counted_twice(_, _, a, b) => is_counted_twice(dataset, plan, a, b)
    :across_time(_, _, a, b) => plans.adds_snapshot(dataset, plan.method)
      and doubles.are_at_two_times(dataset.fields, plan.date, a, b)
    else => false
  }
}

// Whether they would have been added together.
pub spec fn names_rows_added(question: Question, figures: [Figure], refusal: Refusal) -> Bool {
  pair = rows_named(refusal) else return false
  not never_adds(question, figures, (a, b) => (a, b) == pair)
}

spec fn rows_named(refusal: Refusal) -> (Int, Int)? {
  match refusal {
    :counted_twice(_, _, a, b) | :across_time(_, _, a, b) => (a, b)
    else => none
  }
}

// Whether `is_wrong` is false of every two rows in one figure, or in the whole of shares.
pub spec fn never_adds(
  question: Question,
  figures: [Figure],
  is_wrong: fn(Int, Int) -> Bool,
) -> Bool {
  every at, one in figures {
    every other_at, other in figures {
      if at == other_at or question.has_shares() {
        every a in one.readings {
          every b in other.readings { not is_wrong(a.row, b.row) }
        }
      }
    }
  }
}

// Whether two rows are the same thing, for a snapshot that's added by itself or as part of a rate.
pub spec fn is_counted_twice(dataset: Dataset, plan: Plan, a: Int, b: Int) -> Bool {
  any at, field in dataset.fields {
    (plan.method.top == at or plan.method.bottom == at)
      and field.role.kind == :snapshot
      and doubles.is_same_thing(dataset.fields, plan.date, field.role.level_of, a, b)
  }
}
