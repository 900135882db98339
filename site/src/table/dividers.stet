// Finds the times that divide a Date. Month divides Year if two rows of one year have different
// months, and Year then doesn't give a row's whole date.
import ./fields { Field }

// Only a Date or a Category counts. Rows that differ in a time of another kind, such as "Opened on"
// marked Other, are instead checked pair by pair, in pairs.stet.
pub fn for_snapshots(fields: [Field], date: Field, total_lines: Set<Int>) -> Text? {
  if date.role.kind != :date { return none }
  for other in fields {
    may_divide = other.role.kind is :date | :category and other.is_time()
    if may_divide and other.name != date.name and divides(other, date, total_lines) {
      return other.name
    }
  }

  none
}

// A period isn't checked pair by pair, so for that a time counts however it's marked. It's made of
// whole days, though, so it doesn't matter what divides a day.
pub fn for_periods(fields: [Field], date: Field, total_lines: Set<Int>) -> Text? {
  if date.role.kind != :date or date.grain == :day { return none }
  date.divider_for_snapshots
    else fields.first_where(
      it => it.role.kind is not :date | :category
        and it.is_time()
        and divides(it, date, total_lines)
    )?.name
}

// Whether two rows have the same `date` but differ in `other`.
fn divides(other: Field, date: Field, total_lines: Set<Int>) -> Bool {
  var first_rows = Map<Moment, Int>()
  for row, cell in other.cells {
    moment = date.date(row) else continue
    if total_lines.has(row) { continue }
    if other.cells[first_rows.get_or_insert(moment, row)] != cell { return true }
  }

  false
}
