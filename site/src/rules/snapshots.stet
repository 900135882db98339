// Refuses a block that would add a snapshot over the wrong rows of one date. There are four ways
// that rows can be wrong, and they're checked in this order.
//
// 1. A snapshot is *repeated* for a category if it seems to have one value on all of its rows, as a
//    ward's population has for each offense. That's a guess about whole columns, which
//    table/repeats.stet makes and the editor can overrule, so it's checked with the plan.
//
// The others are about a *pair* of rows, which table/pairs.stet searches for. They're checked once
// it's known which rows a block uses.
//
// 2. Two rows are the *same thing* if they agree in all that she has said it's a level of.
// 3. Two rows are at *two times* if they differ in a column that she has called a time.
// 4. Two rows are a *double* if nothing shows that they're different things. That needs no setting,
//    and says the least about what's wrong, so it comes last.
//
// A snapshot *overlaps* if the whole table has a pair of the second or the fourth kind for it, as
// table/overlaps.stet finds. That refuses nothing, but the dictionary warns of it.
import ../table/datasets { Dataset }
import ../table/pairs
import ./figures { Figure }
import ./plan_rules
import ./plans { Plan }
import ./questions { Filter, Question }
import ./refusals { Refusal }
import ./snapshot_rules

// A repeated snapshot is safe where each figure has just one of the category's values.
pub fn check_repeats(dataset: Dataset, position: Size?, question: Question) fails Refusal {
  claim succeeds == snapshot_rules.keeps_repeats_apart(dataset, question, position)

  field = dataset.fields[position else return]
  for category in field.repeated_for() {
    is_kept_apart = question.category() == category and not question.has_shares()
      or question.filter is some(it) and it.column == category and keeps_one_value(dataset, it)
    if not is_kept_apart { fail Refusal.snapshot_repeated(field.name, category) }
  }
}

fn keeps_one_value(dataset: Dataset, filter: Filter) -> Bool {
  claim result == snapshot_rules.leaves_one_value(dataset, filter)

  if filter.mode == :keep and filter.values.size == 1 { return true }
  field = dataset.field(filter.column) else return true
  var kept: Text? = none
  for row, cell in field.cells {
    invariant if kept is some(value) {
      filter.keeps(value) and any done in 0..row {
        field.cells[done] == value and not dataset.total_lines.has(done)
      }
    }

    invariant every done in 0..row {
      if filter.keeps(field.cells[done]) and not dataset.total_lines.has(done) {
        kept == field.cells[done]
      }
    }

    if cell == kept or dataset.total_lines.has(row) or not filter.keeps(cell) { continue }
    if kept is not none { return false }
    kept = cell
  }

  true
}

pub fn check_pairs(dataset: Dataset, question: Question, plan: Plan, figures: [Figure])
    fails Refusal {
  proved require every figure in figures {
    every it in figure.readings { it.row < dataset.row_count }
  }

  claim if succeeds {
    snapshot_rules.adds_nothing_twice(dataset, question, plan, figures)
  }

  claim if fails { may_refuse_pair(dataset, plan) }

  check_levels_and_times(dataset, question, plan, figures)
  check_doubles(dataset, plan, figures)
}

// Whether `check_pairs` could fail for this plan. It takes no pass over the rows.
pub fn may_refuse_pair(dataset: Dataset, plan: Plan) -> Bool {
  has_level_or_time(dataset, plan) or snapshot_at_risk(dataset, plan) is not none
}

fn check_levels_and_times(dataset: Dataset, question: Question, plan: Plan, figures: [Figure])
    fails Refusal {
  claim if succeeds {
    snapshot_rules.never_adds(
      question,
      figures,
      (a, b) => snapshot_rules.is_counted_twice(dataset, plan, a, b),
    )
  }

  claim if succeeds and plan_rules.adds_snapshot(dataset, plan.method) {
    snapshot_rules.never_adds(
      question,
      figures,
      (a, b) => pairs.are_at_two_times(dataset.fields, plan.date, a, b),
    )
  }

  claim if fails refusal { snapshot_rules.names_level_or_time(dataset, plan, refusal) }
  claim if fails refusal { snapshot_rules.names_rows_added(question, figures, refusal) }

  if not has_level_or_time(dataset, plan) { return }
  if question.has_shares() {
    check_sum(dataset, plan, figures.flat_map(figure => figure.readings.map(it => Int(it.row))))
  } else {
    for figure in figures {
      check_sum(dataset, plan, figure.readings.map(it => Int(it.row)))
    }
  }
}

// Whether the editor has said anything that this plan's rows have to be searched for.
fn has_level_or_time(dataset: Dataset, plan: Plan) -> Bool {
  has_time = dataset.fields.any(field => field.role.is_called_time())
  has_level(dataset, plan.method.top)
    or has_level(dataset, plan.method.bottom)
    or has_time and plans.snapshot_in(dataset, plan.method) is not none
}

fn has_level(dataset: Dataset, position: Size?) -> Bool {
  role = dataset.fields[position else return false].role
  role.kind == :snapshot and not role.level_of.is_empty()
}

fn check_sum(dataset: Dataset, plan: Plan, rows: [Int]) fails Refusal {
  claim if succeeds {
    every a in rows {
      every b in rows { not snapshot_rules.is_counted_twice(dataset, plan, a, b) }
    }
  }

  claim if succeeds and plan_rules.adds_snapshot(dataset, plan.method) {
    every a in rows {
      every b in rows { not pairs.are_at_two_times(dataset.fields, plan.date, a, b) }
    }
  }

  claim if fails refusal {
    snapshot_rules.names_level_or_time(dataset, plan, refusal)
      and snapshot_rules.rows_named(refusal) is some((a, b))
      and rows.has(a)
      and rows.has(b)
  }

  check_level(dataset, plan, plan.method.top, rows)
  check_level(dataset, plan, plan.method.bottom, rows)

  // Only a Category divides a date, so the plan lets a time of another kind through.
  snapshot = plans.snapshot_in(dataset, plan.method) else return
  if pairs.find_two_times(dataset.fields, plan.date, rows) is some((at, row, other_row)) {
    fail Refusal.across_time(snapshot, dataset.fields[at].name, row, other_row)
  }
}

fn check_level(dataset: Dataset, plan: Plan, position: Size?, rows: [Int]) fails Refusal {
  field = dataset.fields[position else return]
  if field.role.kind != :snapshot { return }
  level_of = field.role.level_of
  if pairs.find_same_thing(dataset.fields, plan.date, level_of, rows) is some((row, other_row)) {
    fail Refusal.counted_twice(field.name, level_of, row, other_row)
  }
}

// The figures are searched together, since shares add them all up once more.
fn check_doubles(dataset: Dataset, plan: Plan, figures: [Figure]) fails Refusal {
  proved require every figure in figures {
    every it in figure.readings { it.row < dataset.row_count }
  }

  claim if succeeds and plan_rules.adds_snapshot(dataset, plan.method) {
    snapshot_rules.has_no_doubles(dataset, plan, figures)
  }

  claim if fails refusal { snapshot_rules.names_a_double(dataset, plan, refusal) }
  claim if fails refusal { snapshot_rules.names_rows_of(figures, refusal) }

  snapshot = snapshot_at_risk(dataset, plan) else return
  rows: List<Int> = figures.flat_map(figure => figure.readings.map(reading => reading.row))
  if pairs.find_double(dataset.fields, plan.date, rows) is some((row, other_row)) {
    fail Refusal.snapshot_doubled(snapshot, row, other_row)
  }
}

// The snapshot that a plan adds up, if there may be a double among its rows.
fn snapshot_at_risk(dataset: Dataset, plan: Plan) -> Text? {
  if dataset.free_of_doubles.has(plan.date) { return none }
  plans.snapshot_in(dataset, plan.method)
}
