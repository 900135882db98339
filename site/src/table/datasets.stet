// A table's fields, with what can be found only by looking at them together.
import time
import ./dividers
import ./fields { Field, read_field }
import ./overlaps
import ./pairs
import ./repeats
import ./roles { Role }
import ./tables { Column, Table }
import ./totals

// `total_lines` are the rows that add up other rows, such as a spreadsheet's last line.
pub type Dataset {
  pub readonly row_count: Size,
  pub readonly fields: List<Field>,
  pub readonly total_lines: Set<Int>,
  // The month that the page's year starts in.
  pub readonly year_start: time.Month,
  // The roles of the columns that earlier tables had, and this one hasn't.
  pub readonly absent: Map<Text, Role>,
  // The ways of dating the rows under which the whole table is known to have no doubles. It saves
  // searching each block's rows again after every edit.
  pub readonly free_of_doubles: List<Size?>,
  // The snapshots that have two rows of one date which may be the same thing.
  pub readonly overlapping: Set<Text>,
}
  claim every date in @free_of_doubles {
    every a in 0..@row_count {
      every b in 0..@row_count { not pairs.is_double(@fields, date, a, b) }
    }
  }
  claim every field in @fields { totals.has_marked_rows(@total_lines, field) }

// Whether the editor has marked any of a row's values as a total.
pub spec fn Dataset.is_marked(self, row: Int) -> Bool {
  any field in @fields {
    field.cells.get(row) is some(cell) and field.role.totals.has(cell)
  }
}

pub fn Dataset.field(self, name: Str) -> read Field? { @fields.first_where(it => it.name == name) }
pub fn Dataset.has(self, name: Str) -> Bool { @fields.any(field => field.name == name) }

pub fn Dataset.names_of(self, kind: roles.Kind) -> List<Text> {
  @fields.filter_map(field => if field.role.kind == kind { field.name } else { none })
}

// The snapshots that a column's figures are made from: itself, or a rate's parts.
pub fn Dataset.snapshots_behind(self, name: Str) -> List<Text> {
  role = (@field(name) else return []).role
  parts: List<Text?> = if role.kind == :rate { [role.numerator, role.denominator] } else { [name] }
  @names_of(:snapshot).filter(snapshot => parts.has(snapshot))
}

// Whether any column is a time, whatever its kind.
pub fn Dataset.has_dates(self) -> Bool {
  claim if @fields.any(field => field.role.is_called_time()) { result }

  @fields.any(field => field.is_time())
}

// A column that has no role is read as Other.
pub fn read_dataset(table: Table, roles: Map<Text, Role>, year_start: time.Month = 1) -> Dataset {
  claim result.row_count == table.row_count and result.fields.size == table.columns.size
  claim every at, column in table.columns { is_read_from(result.fields[at], column, roles) }
  claim every name: Text {
    result.absent.get(name) == if result.has(name) { none } else { roles.get(name) }
  }

  var fields =
    table.columns.map(it => read_field(it, roles.get(it.name) else Role { kind: :other }))
  for at in 0..fields.size {
    fields[at].guessed_totals = totals.guess_values(fields[at], at == 0)
  }

  total_lines = totals.find_lines(fields, table.row_count)
  repeated = repeats.find_repeats(fields, total_lines)
  for at in 0..fields.size {
    fields[at].divider_for_snapshots = dividers.for_snapshots(fields, fields[at], total_lines)
    fields[at].divider_for_periods = dividers.for_periods(fields, fields[at], total_lines)
    fields[at].guessed_repeats = repeated[at]
  }

  rows = List.filled_by(table.row_count, row => row)
  datings = dates_for_snapshots(fields)
  free_of_doubles = datings.filter(date => pairs.find_double(fields, date, rows) is none)
  overlapping =
    overlaps.find_overlapping(fields, table.row_count, total_lines, datings, free_of_doubles)
  absent = roles.filter((name, _) => not fields.any(field => field.name == name))
  Dataset {
    row_count: table.row_count,
    fields,
    total_lines,
    year_start,
    absent,
    free_of_doubles,
    overlapping,
  }
}

// It has the column's cells, and all that the editor has said of them but their unit.
spec fn is_read_from(field: Field, column: Column, roles: Map<Text, Role>) -> Bool {
  field.name == column.name
    and field.cells == column.cells
    and (if roles.get(column.name) is some(role) { Role { ..field.role, unit: role.unit } == role })
}

// The positions of the columns that a snapshot can be dated by, or just none if there aren't any.
fn dates_for_snapshots(fields: [Field]) -> List<Size?> {
  if not fields.any(field => field.role.kind == :snapshot) { return [] }
  var dates = List<Size?>()
  for at, field in fields {
    if field.is_whole_date() { dates.push(at) }
  }

  if dates.is_empty() { [none] } else { dates }
}

// A category's different values, in the order that they first appear.
pub fn Dataset.values_of(self, field: Field) -> List<Text> {
  var values = Set<Text>()
  for row, cell in field.cells {
    if not cell.is_empty() and not @total_lines.has(row) { values.add(cell) }
  }

  values.keys()
}

// The dates in a column, ignoring total lines.
pub fn Dataset.dates_in(self, field: Field) -> List<Moment> {
  claim every date: Moment { result.has(date) == @has_date(field, date) }

  var found = List<Moment>()
  for row, date in field.dates {
    if date is some(it) and not @total_lines.has(row) { found.push(it) }
  }

  found
}

pub spec fn Dataset.has_date(self, field: Field, date: Moment) -> Bool {
  any row, it in field.dates { it == date and not @total_lines.has(row) }
}
