// Turns pasted text into a table of named columns. It doesn't know yet what any of them means.
import csv
import unicode
import ./amounts { Amount }
import ./dittos

// The browser keeps about 5 MB for a site, and the table has to fit there with the page.
pub const max_bytes = 3_000_000
pub const max_columns = 100

// A short line is filled out with blanks, so a table's bytes don't limit its cells.
const max_cells = 3_000_000

pub data Column { name: Text, cells: List<Text>, currency: Text? }

// A cell in another currency than its column's is unreadable.
pub fn Column.amount(self, row: Int) -> Amount? {
  cell = @cells[row]
  if @currency is some(own) and amounts.currency_sign(cell) is some(sign) and sign != own {
    return none
  }

  amounts.read_amount(cell)
}

pub data Table { row_count: Size, columns: List<Column> }
  where columns.all(column => column.cells.size == row_count)

pub fn Table.names(self) -> List<Text> { @columns.map(column => column.name) }
pub fn Table.column(self, name: Str) -> read Column? { @columns.first_where(it => it.name == name) }

pub type Unreadable =
  | empty
  | no_rows
  | too_large
  | too_many_columns
  | too_many_cells
  | repeated_name(Text)
  | extra_cells(line: Int)
  | malformed(line: Int, reason: Text)

pub fn Unreadable.message(self) -> Text {
  match self {
    :empty => "There's no table here yet."
    :no_rows => "This is only one line. A table needs a line of column names, and rows under it."
    :too_large => "This table is over 3 MB, which is more than the browser can keep."
    :too_many_columns => "This table has more than {max_columns} columns."
    :too_many_cells => "This table has more than {max_cells.with_commas()} cells, counting its rows times its columns."
    :repeated_name(name) => "Two columns are called “{name}”. Give each a name of its own."
    :extra_cells(line) => "Line {line} has more cells than there are column names."
    :malformed(line, reason) => "Line {line} can't be read: {reason}."
  }
}

// Reads CSV, or the tab-separated text that a spreadsheet copies. The first line names the columns.
pub fn read_table(text: Str) -> Table fails Unreadable {
  claim if succeeds { result.row_count * result.columns.size <= 3_000_000 }

  if text.size > max_bytes { fail Unreadable.too_large }
  rows = read_rows(text) catch error {
    fail Unreadable.malformed(error.line, "{error.kind.message()}")
  }

  header = rows.first() else fail Unreadable.empty
  if rows.size == 1 { fail Unreadable.no_rows }
  width = header.cells.size
  if width > max_columns { fail Unreadable.too_many_columns }

  // An extra cell usually means that a comma has split a value, and moved the rest along.
  if rows.first_where(row => row.has_cells_past(width)) is some(row) {
    fail Unreadable.extra_cells(row.line)
  }

  // This comes before the short lines are filled out, which is what takes the memory.
  positions = positions_in_use(rows, width)
  if (rows.size - 1) * positions.size > max_cells { fail Unreadable.too_many_cells }
  Table { row_count: rows.size - 1, columns: columns_of(header.cells, rows[1..], positions) }
}

pub type Attempt = read(Table) | refused(Unreadable)

pub fn try_reading(text: Str) -> Attempt {
  :read(read_table(text) catch problem { return :refused(problem) })
}

data Row { line: Int, cells: List<Text> }

fn Row.has_cells_past(self, width: Size) -> Bool {
  @cells[min(width, @cells.size)..].any(cell => not cell.is_empty())
}

// A spreadsheet's copy is split at its tabs, whatever commas its cells have. For any other text,
// such as CSV or uneven lines of tabs, the separator is guessed.
fn read_rows(text: Str) -> List<Row> {
  read_copy(text) else split_rows(text, csv.guess_separator(text), :allow_bare).rows
}

// A spreadsheet quotes a cell that has two lines, but may leave the quotes in its other cells as
// they are. Two of those then look like the ends of one long cell, which would swallow the rows
// between them. So there are three ways to read its quotes.
fn read_copy(text: Str) -> List<Row>? {
  if not text.has('\t') { return none }

  // Ditto marks are looked for first, since two in one column swallow a row and still leave a grid.
  with_dittos = split_with_dittos(text)

  // With no ditto mark, the quotes are around cells if that gives a grid.
  if with_dittos is none and read_grid(text, :allow_bare) is some(rows) { return rows }

  // If the lines are a grid as they stand, no quotes join two of them, or two of their cells. This
  // leaves the quotes on every cell, so it gives way to a reading that has joined nothing either.
  if read_grid(text, :off) is some(lines) {
    gives_way = with_dittos is some(it) and not it.has_joined_cells and it.rows.size == lines.size
    if not gives_way { return lines }
  }

  // Otherwise each quote is judged by itself, which allows for short lines and cells of two lines.
  (try with_dittos).rows
}

// It's none unless this is a table of tabs that has a ditto mark.
fn split_with_dittos(text: Str) -> Split? {
  split = split_rows(try dittos.escape(text, max_columns), '\t', :allow_bare)
  if has_tabbed_names(split.rows) or csv.guess_separator(text) == '\t' { split } else { none }
}

// It's none unless every row has as many cells as the headings, and no cell has a tab in it.
fn read_grid(text: Str, quotes: csv.QuoteMode) -> List<Row>? {
  split = split_rows(text, '\t', quotes) catch _ { return none }
  if split.has_joined_cells or not has_tabbed_names(split.rows) { return none }
  if split.rows.all(row => row.cells.size == split.rows[0].cells.size) { split.rows } else { none }
}

// A CSV file whose lines are padded with tabs hasn't.
fn has_tabbed_names(rows: [Row]) -> Bool {
  names = (rows.first() else return false).cells
  names[1..].any(name => not name.is_empty())
    and not names.any(name => name.ends_with(",") or name.ends_with(";"))
}

// A cell that has a tab in it may be what lay between two stray quotes.
data Split { rows: List<Row> = [], has_joined_cells: Bool = false }

// A line with nothing in any cell isn't a row.
fn split_rows(text: Str, separator: csv.Separator, quotes: csv.QuoteMode) -> Split {
  leniency = csv.Leniency { quotes, trim_around_quotes: separator != '\t' }
  repaired = csv.repair(text, separator, leniency)
  var reader = csv.reader(repaired, separator), split = Split {}
  while reader.next() {
    if reader.row.any(cell => cell.has('\t')) { split.has_joined_cells = true }
    row = Row { line: reader.line, cells: reader.row.map(cell => Text(unicode.trim(cell))) }
    if row.has_cells_past(0) { split.rows.push(row) }
  }

  split
}

// A position with neither a name nor any cells isn't a column.
fn positions_in_use(rows: [Row], width: Size) -> List<Int> {
  var is_used = List.filled(width, false)
  for row in rows {
    for at, cell in row.cells.first_items(width) {
      if not cell.is_empty() { is_used[at] = true }
    }
  }

  List.filled_by(width, at => at).filter(at => is_used[at])
}

fn columns_of(headings: [Text], rows: [Row], positions: [Int]) -> List<Column> {
  var columns = List<Column>()
  for at in positions {
    heading = headings[at]
    cells = rows.map(row => Text(row.cells.get(at) else ""))

    // A heading that was wrapped in its spreadsheet is still the same column.
    name = if heading.is_empty() { "Column {at + 1}" } else { heading.words().list().join(" ") }
    if columns.any(column => column.name == name) { fail Unreadable.repeated_name(name) }
    columns.push(Column { name, currency: amounts.currency_of(cells), cells })
  }

  columns
}
