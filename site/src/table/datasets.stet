// A table whose cells have been read as the editor says they should be.
import time
import ./amounts { Amount }
import ./dates { Grain }
import ./doubles
import ./guesses
import ./overlaps
import ./repeats
import ./roles { Role }
import ./tables { Column, Table }

// A column and its role. Only a number has `amounts`, and only a date has `dates`.
pub data Field {
  name: Text,
  role: Role,
  cells: List<Text>,
  amounts: List<Amount?> = [],
  dates: List<Moment?> = [],
  grain: Grain = :day,
  // The builder's guess, whatever the editor has said. The rules go by `is_time`.
  looks_like_time: Bool = false,
  // For a Date, a time that divides it, as Month does Year, so that it can't date a snapshot.
  divider_for_snapshots: Text? = none,
  // For a Date, a time that divides it so that it can't have a period.
  divider_for_periods: Text? = none,
  // The categories that a snapshot's value seems to be copied across.
  repeated_for: List<Text> = [],
  // The values that the builder takes for totals, whatever the editor has said.
  guessed_totals: List<Text> = [],
}

pub fn Field.amount(self, row: Int) -> Amount? { try @amounts.get(row) }
pub fn Field.date(self, row: Int) -> Moment? { try @dates.get(row) }

// The values that make a row a total line.
pub fn Field.totals(self) -> List<Text> {
  decided = Set.of(@role.totals + @role.not_totals)
  @guessed_totals.filter(value => not decided.has(value)) + @role.totals
}

// Its role once the editor has made `values` its totals. A guess that she leaves alone isn't a
// mark.
pub fn Field.with_totals(self, values: [Text]) -> Role {
  (before, now) = (Set.of(@totals()), Set.of(values))
  Role {
    ..@role,
    totals: @role.totals.filter(it => now.has(it)) + values.filter(it => not before.has(it)),
    not_totals: Set.of(@role.not_totals + @guessed_totals).keys().filter(it => not now.has(it)),
  }
}

// Whether it says when a row applies. A Date does, and so may a column of any other kind.
pub fn Field.is_time(self) -> Bool { @role.kind == :date or (@role.is_time else @looks_like_time) }

// A column that she says isn't a time is a fact about each thing. Like a time, it can't show that
// two rows are different things.
pub fn Field.is_time_or_fact(self) -> Bool { @is_time() or @role.is_time == false }

// Whether it gives a row's whole date, so that a snapshot can be dated by it.
pub fn Field.is_whole_date(self) -> Bool { @role.kind == :date and @divider_for_snapshots is none }

// Whether a cell has something in it that isn't the number or the date that it should be.
pub fn Field.is_unreadable(self, row: Int) -> Bool {
  @role.kind is not :category | :other
    and not @cells[row].is_empty()
    and @amount(row) is none
    and @date(row) is none
}

// `total_lines` are the rows that add up other rows, such as a spreadsheet's last line.
pub type Dataset {
  pub readonly row_count: Size,
  pub readonly fields: List<Field>,
  pub readonly total_lines: Set<Int>,
  // The month that the page's year starts in.
  pub readonly year_start: time.Month,
  // The roles of the columns that earlier tables had, and this one hasn't.
  pub readonly absent: Map<Text, Role>,
  // The ways of dating the rows under which the whole table is known to have no doubles. It saves
  // searching each block's rows again after every edit.
  pub readonly free_of_doubles: List<Size?>,
  // The snapshots that have two rows of one date which may be the same thing.
  pub readonly overlapping: Set<Text>,
}
  claim every date in @free_of_doubles {
    every a in 0..@row_count {
      every b in 0..@row_count { not doubles.is_double(@fields, date, a, b) }
    }
  }
  claim every field in @fields { has_marked_rows(@total_lines, field) }

spec fn has_marked_rows(total_lines: Set<Int>, field: Field) -> Bool {
  every row, cell in field.cells {
    if field.role.totals.has(cell) { total_lines.has(row) }
  }
}

// Whether the editor has marked any of a row's values as a total.
pub spec fn Dataset.is_marked(self, row: Int) -> Bool {
  any field in @fields {
    field.cells.get(row) is some(cell) and field.role.totals.has(cell)
  }
}

pub fn Dataset.field(self, name: Str) -> read Field? { @fields.first_where(it => it.name == name) }
pub fn Dataset.has(self, name: Str) -> Bool { @fields.any(field => field.name == name) }

pub fn Dataset.names_of(self, kind: roles.Kind) -> List<Text> {
  @fields.filter_map(field => if field.role.kind == kind { field.name } else { none })
}

// The snapshots that a column's figures are made from: itself, or a rate's parts.
pub fn Dataset.snapshots_behind(self, name: Str) -> List<Text> {
  role = (@field(name) else return []).role
  parts: List<Text?> = if role.kind == :rate { [role.numerator, role.denominator] } else { [name] }
  @names_of(:snapshot).filter(snapshot => parts.has(snapshot))
}

// Whether any column is a time, whatever its kind.
pub fn Dataset.has_dates(self) -> Bool {
  claim if @fields.any(field => field.role.is_called_time()) { result }

  @fields.any(field => field.is_time())
}

// A column that has no role is read as Other.
pub fn read_dataset(table: Table, roles: Map<Text, Role>, year_start: time.Month = 1) -> Dataset {
  claim result.row_count == table.row_count and result.fields.size == table.columns.size
  claim every at, column in table.columns { is_read_from(result.fields[at], column, roles) }
  claim every name: Text {
    result.absent.get(name) == if result.has(name) { none } else { roles.get(name) }
  }

  var fields =
    table.columns.map(it => read_field(it, roles.get(it.name) else Role { kind: :other }))
  for at in 0..fields.size {
    fields[at].guessed_totals = guess_totals(fields[at], at == 0)
  }

  var total_lines = find_total_lines(fields)
  if find_unlabeled_sum(fields, table.row_count, total_lines) is some(row) { total_lines.add(row) }
  repeated = repeats.find_repeats(fields, total_lines)
  for at in 0..fields.size {
    fields[at].divider_for_snapshots = find_divider_for_snapshots(fields, fields[at], total_lines)
    fields[at].divider_for_periods = find_divider_for_periods(fields, fields[at], total_lines)
    fields[at].repeated_for = repeated[at]
  }

  rows = List.filled_by(table.row_count, row => row)
  datings = dates_for_snapshots(fields)
  free_of_doubles = datings.filter(date => doubles.find_double(fields, date, rows) is none)
  overlapping =
    overlaps.find_overlapping(fields, table.row_count, total_lines, datings, free_of_doubles)
  absent = roles.filter((name, _) => not fields.any(field => field.name == name))
  Dataset {
    row_count: table.row_count,
    fields,
    total_lines,
    year_start,
    absent,
    free_of_doubles,
    overlapping,
  }
}

// It has the column's cells, and all that the editor has said of them but their unit.
spec fn is_read_from(field: Field, column: Column, roles: Map<Text, Role>) -> Bool {
  field.name == column.name
    and field.cells == column.cells
    and (if roles.get(column.name) is some(role) { Role { ..field.role, unit: role.unit } == role })
}

// The positions of the columns that a snapshot can be dated by, or just none if there are no dates.
fn dates_for_snapshots(fields: [Field]) -> List<Size?> {
  if not fields.any(field => field.role.kind == :snapshot) { return [] }
  var dates = List<Size?>()
  for at, field in fields {
    if field.is_whole_date() { dates.push(at) }
  }

  if dates.is_empty() { [none] } else { dates }
}

fn read_field(column: Column, role: Role) -> Field {
  var field = Field { name: column.name, role, cells: column.cells }
  field.looks_like_time = guesses.looks_like_time(column, role.kind)
  match role.kind {
    :count | :snapshot | :rate => {
      field.amounts = List.filled_by(column.cells.size, row => column.amount(row))

      // A sign that was saved for an earlier table mustn't be put on this one's money.
      if amounts.is_currency_sign(role.unit) { field.role.unit = column.currency else role.unit }
    }
    :date => (field.grain, field.dates) = read_dates(column.cells, role.is_day_first)
    :category | :other => {}
  }

  field
}

// A column's dates have to be of one length. A lone "2026" among months isn't January.
fn read_dates(cells: [Text], is_day_first: Bool) -> (Grain, List<Moment?>) {
  stamps = cells.map(cell => dates.read_date(cell, is_day_first))
  grain = Grain.all.max_by(it => stamps.count(stamp => stamp?.grain == it)) else Grain.day
  moments = stamps.map(stamp => if stamp?.grain == grain { stamp?.start } else { none })
  (if grain == :day and are_months(moments) { :month } else { grain }, moments)
}

// Data portals often write a month as midnight on its first day.
fn are_months(moments: [Moment?]) -> Bool {
  known = Set.of(moments.filter_map(it => it)).keys()
  known.size > 2 and known.all(it => it == time.date(it).year_month().first_day().start_of_day())
}

// A second column of dates that's marked Other, such as "Opened on", is no divider. Rows that
// differ in it are instead checked pair by pair, in doubles.stet.
fn find_divider_for_snapshots(fields: [Field], date: Field, total_lines: Set<Int>) -> Text? {
  if date.role.kind != :date { return none }
  for other in fields {
    may_divide = other.role.kind is :date | :category and other.is_time()
    if may_divide and other.name != date.name and divides(other, date, total_lines) {
      return other.name
    }
  }

  none
}

// A period isn't checked pair by pair, so for that a time counts however it's marked.
fn find_divider_for_periods(fields: [Field], date: Field, total_lines: Set<Int>) -> Text? {
  if date.role.kind != :date or date.grain == :day { return none }
  date.divider_for_snapshots
    else fields.first_where(
      it => it.role.kind is not :date | :category
        and it.is_time()
        and divides(it, date, total_lines)
    )?.name
}

// Whether two rows have the same `date` but differ in `other`.
fn divides(other: Field, date: Field, total_lines: Set<Int>) -> Bool {
  var first_rows = Map<Moment, Int>()
  for row, cell in other.cells {
    moment = date.date(row) else continue
    if total_lines.has(row) { continue }
    if other.cells[first_rows.get_or_insert(moment, row)] != cell { return true }
  }

  false
}

fn find_total_lines(fields: [Field]) -> Set<Int> {
  claim every field in fields { has_marked_rows(result, field) }

  var rows = Set<Int>()
  for at, field in fields {
    invariant every done in fields[..at] { has_marked_rows(rows, done) }

    totals = Set.of(field.totals())
    if totals.is_empty() { continue }
    for row, cell in field.cells {
      if totals.has(cell) { rows.add(row) }
    }
  }

  rows
}

// A spreadsheet's last line may add up the others without saying so. Under a row that has no label
// either, it's likelier to be one more row.
fn find_unlabeled_sum(fields: [Field], row_count: Size, total_lines: Set<Int>) -> Int? {
  last = row_count - 1
  if last < 1 or has_label(fields, last) or not has_label(fields, last - 1) { return none }
  for field in fields {
    if field.role.kind is not :count | :snapshot { continue }
    amount = field.amount(last) else continue
    others = List
      .filled_by(last, row => row)
      .filter_map(row => if total_lines.has(row) { none } else { field.amount(row) })
    if amount != 0 and others.size >= 2 and others.sum() == amount { return last }
  }

  none
}

fn has_label(fields: [Field], row: Int) -> Bool {
  fields.any(it => it.role.kind is :date | :category | :other and not it.cells[row].is_empty())
}

fn guess_totals(field: Field, is_first: Bool) -> List<Text> {
  // A spreadsheet puts the word in its first column, whatever that is.
  if not is_first and field.role.kind is not :category | :date { return [] }

  // Where every row says "Total", there are no other rows for them to add up.
  if field.cells.all(cell => is_total_word(cell)) { return [] }
  values = Set.of(field.cells)
  values.keys().filter(value => is_total_word(value) or is_subtotal(value, values))
}

// "North Total" is a subtotal only if the column has a "North", since it could be a name.
fn is_subtotal(cell: Str, values: Set<Text>) -> Bool {
  (group, some(word)) = cell.cut_last(' ') else return false
  is_total_word(word) and values.has(group)
}

fn is_total_word(cell: Str) -> Bool {
  if cell.size > 16 { return false }
  lower = cell.lower_ascii()
  word = lower.strip_prefix("grand ") else lower[..]
  (word.strip_suffix(":") else word) is "total" | "totals" | "subtotal" | "sub-total"
}

// A category's different values, in the order that they first appear.
pub fn Dataset.values_of(self, field: Field) -> List<Text> {
  var values = Set<Text>()
  for row, cell in field.cells {
    if not cell.is_empty() and not @total_lines.has(row) { values.add(cell) }
  }

  values.keys()
}

// The dates in a column, ignoring total lines.
pub fn Dataset.dates_in(self, field: Field) -> List<Moment> {
  claim every date: Moment { result.has(date) == @has_date(field, date) }

  var found = List<Moment>()
  for row, date in field.dates {
    if date is some(it) and not @total_lines.has(row) { found.push(it) }
  }

  found
}

pub spec fn Dataset.has_date(self, field: Field, date: Moment) -> Bool {
  any row, it in field.dates { it == date and not @total_lines.has(row) }
}
