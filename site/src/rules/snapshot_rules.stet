// Says which rows a block may add a snapshot over, in the words that snapshots.stet explains.
// Nothing here runs: it's what that file and its callers are proved against.
import ../table/datasets { Dataset }
import ../table/pairs
import ./figure_rules { uses_row }
import ./figures { Answer, Figure }
import ./plan_rules
import ./plans { Method, Plan }
import ./questions { Filter, Question }
import ./refusals { Refusal }
import ./row_rules

// A snapshot that's repeated for a category is used, by itself or in a rate, only for one
// value of that category at a time, unless the editor has said that it isn't repeated.
pub spec fn keeps_repeats_apart(dataset: Dataset, question: Question, position: Size?) -> Bool {
  at = position else return true
  field = dataset.fields.get(at) else return false
  if field.role.kind == :snapshot and not field.role.is_equal_by_chance {
    field.guessed_repeats.all(category => is_one_at_a_time(dataset, question, category))
  } else {
    true
  }
}

spec fn is_one_at_a_time(dataset: Dataset, question: Question, category: Text) -> Bool {
  question.filter is some(filter)
      and filter.column == category
      and leaves_one_value(dataset, filter)
    or question.shape is :ranking(it) and it.category == category and it.chart == :bars
}

// All the rows that it keeps agree in its column, total lines aside. A blank counts as a value.
pub spec fn leaves_one_value(dataset: Dataset, filter: Filter) -> Bool {
  field = dataset.field(filter.column) else return true
  every a, one in field.cells {
    every b, other in field.cells {
      if row_rules.is_kept(filter, one) and row_rules.is_kept(filter, other) {
        one == other or dataset.total_lines.has(a) or dataset.total_lines.has(b)
      }
    }
  }
}

// However many values a filter keeps, no figure or ring adds a snapshot over two of a category that
// it's repeated for.
pub spec fn filter_adds_no_repeats(dataset: Dataset, question: Question, given: Answer) -> Bool {
  filter = question.filter else return true
  if is_repeated_for(dataset, given.plan.method, filter.column) {
    never_adds(
      question,
      given.figures,
      (a, b) => dataset.field(filter.column) is some(it) and it.cells.get(a) != it.cells.get(b),
    )
  }
}

spec fn is_repeated_for(dataset: Dataset, method: Method, category: Text) -> Bool {
  any at, field in dataset.fields {
    (method.top == at or method.bottom == at)
      and field.role.kind == :snapshot
      and not field.role.is_equal_by_chance
      and field.guessed_repeats.has(category)
  }
}

// No figure or ring adds a snapshot over two rows that are the same thing, a double or at two
// times.
pub spec fn adds_nothing_twice(
  dataset: Dataset,
  question: Question,
  plan: Plan,
  compared: [Figure],
) -> Bool {
  never_adds(question, compared, (a, b) => is_counted_twice(dataset, plan, a, b))
    and if plan_rules.adds_snapshot(dataset, plan.method) {
      has_no_doubles(dataset, plan, compared)
        and never_adds(
          question,
          compared,
          (a, b) => pairs.are_at_two_times(dataset.fields, plan.date, a, b),
        )
    }
}

// Whether `is_wrong` is false of every two rows in one figure, or in the whole of shares.
pub spec fn never_adds(
  question: Question,
  figures: [Figure],
  is_wrong: fn(Int, Int) -> Bool,
) -> Bool {
  every at, one in figures {
    every other_at, other in figures {
      if at == other_at or question.has_shares() {
        every a in one.readings {
          every b in other.readings { not is_wrong(a.row, b.row) }
        }
      }
    }
  }
}

// Whether two rows are the same thing, for a snapshot that's added by itself or as part of a rate.
pub spec fn is_counted_twice(dataset: Dataset, plan: Plan, a: Int, b: Int) -> Bool {
  any at, field in dataset.fields {
    (plan.method.top == at or plan.method.bottom == at)
      and field.role.kind == :snapshot
      and pairs.is_same_thing(dataset.fields, plan.date, field.role.level_of, a, b)
  }
}

pub spec fn has_no_doubles(dataset: Dataset, plan: Plan, figures: [Figure]) -> Bool {
  every one in figures {
    every other in figures {
      every a in one.readings {
        every b in other.readings { not pairs.is_double(dataset.fields, plan.date, a.row, b.row) }
      }
    }
  }
}

// Nothing is counted twice because its row was repeated, or came again with only other dates and
// numbers.
pub spec fn counts_nothing_twice(dataset: Dataset, figure: Figure) -> Bool {
  every a in figure.readings {
    every b in figure.readings {
      if a.row != b.row and a.date == b.date {
        any field in dataset.fields {
          field.role.kind is :category | :other
            and not field.looks_like_time
            and field.cells.get(a.row) != field.cells.get(b.row)
        }
      }
    }
  }
}

// Whether it names two rows that are the same thing, or at two times, just as it says.
pub spec fn names_level_or_time(dataset: Dataset, plan: Plan, refusal: Refusal) -> Bool {
  match refusal {
    :counted_twice(_, _, a, b) => is_counted_twice(dataset, plan, a, b)
    :across_time(_, _, a, b) => plan_rules.adds_snapshot(dataset, plan.method)
      and pairs.are_at_two_times(dataset.fields, plan.date, a, b)
    else => false
  }
}

// Whether they would have been added together.
pub spec fn names_rows_added(question: Question, figures: [Figure], refusal: Refusal) -> Bool {
  pair = rows_named(refusal) else return false
  not never_adds(question, figures, (a, b) => (a, b) == pair)
}

pub spec fn rows_named(refusal: Refusal) -> (Int, Int)? {
  match refusal {
    :counted_twice(_, _, a, b) | :across_time(_, _, a, b) => (a, b)
    else => none
  }
}

pub spec fn names_a_double(dataset: Dataset, plan: Plan, refusal: Refusal) -> Bool {
  :snapshot_doubled(_, a, b) = refusal else return false
  plan_rules.adds_snapshot(dataset, plan.method)
    and 0 <= a < dataset.row_count
    and 0 <= b < dataset.row_count
    and pairs.is_double(dataset.fields, plan.date, a, b)
}

pub spec fn names_rows_of(figures: [Figure], refusal: Refusal) -> Bool {
  :snapshot_doubled(_, a, b) = refusal else return false
  uses_row(figures, a) and uses_row(figures, b)
}
