// Keeps the rows that a block adds together to what the editor has said of its snapshots.
import ../table/datasets { Dataset, Field }
import ../table/doubles
import ./figures { Figure }
import ./plans { Plan }
import ./questions { Question }

// Whether `is_wrong` is false of every two rows in one figure, or in the whole of shares.
pub spec fn never_adds(
  question: Question,
  figures: [Figure],
  is_wrong: fn(Int, Int) -> Bool,
) -> Bool {
  every at, one in figures {
    every other_at, other in figures {
      if at == other_at or question.has_shares() {
        every a in one.readings {
          every b in other.readings { not is_wrong(a.row, b.row) }
        }
      }
    }
  }
}

// Whether two rows are the same thing, for a snapshot that's added by itself or as part of a rate.
pub spec fn is_counted_twice(dataset: Dataset, plan: Plan, a: Int, b: Int) -> Bool {
  any at, field in dataset.fields {
    (plan.method.top == at or plan.method.bottom == at)
      and field.role.kind == :snapshot
      and doubles.is_same_thing(dataset.fields, plan.date, field.role.level_of, a, b)
  }
}
