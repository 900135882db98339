// Says when two rows of one date are plainly different things, so that a snapshot may be added over
// both. Any other pair is a double: it may be one thing, listed twice or at two times.
import ../table/datasets { Dataset, Field }

// `date` is the column that gave both rows the same date, however each of them spells it. A
// Category that holds dates counts as a column of dates, and not as a Category.
pub spec fn are_plainly_different(dataset: Dataset, date: Size?, a: Int, b: Int) -> Bool {
  spec in_category = any field in dataset.fields {
    field.role.kind == :category and not field.holds_dates() and differ(field, a, b)
  }

  spec in_other = any field in dataset.fields { field.role.kind == :other and differ(field, a, b) }
  spec in_dates = any at, field in dataset.fields {
    date != at and field.holds_dates() and differ(field, a, b)
  }

  in_category or in_other and not in_dates
}

spec fn differ(field: Field, a: Int, b: Int) -> Bool { field.cells.get(a) != field.cells.get(b) }
