// Tells the ditto marks in a table of tabs from the quotes around its cells.
import unicode

const cell_ends = ascii_set("\t\r\n")
const line_ends = ascii_set("\r\n")

// The text with each quote that isn't around a cell written as CSV has it. It's none if there's no
// ditto mark, since nothing then shows that its quotes were left as they are. No line is taken to
// have room for more than `max_columns` cells.
pub fn escape(text: Str, max_columns: Int) -> Text? {
  if not text.has('"') { return none }
  var rest = text.trim_prefix("\u{feff}"), escaped = "", has_ditto = false
  var width: Int? = none, column = 0
  while not rest.is_empty() {
    cell = quoted_cell(rest, width.map(it => it - column))
    written = cell else rest.cut_in(cell_ends).0
    if cell is none and written.has('"') {
      escaped.add("\"{written.replace("\"", "\"\"")}\"")
      if unicode.trim(written) == "\"" { has_ditto = true }
    } else {
      escaped.add(written)
    }

    ending = rest[written.size..].first_bytes(1)
    escaped.add(ending)
    rest = rest[written.size + ending.size..]
    if ending != "\t" and column > 0 { width = width else min(column + 1, max_columns) }
    column = if ending == "\t" { column + 1 } else { 0 }
  }

  if has_ditto { escaped } else { none }
}

// The quoted cell that `text` starts with, unless one of its ends is a ditto mark. Its line has
// `room` for this many more cells, or it's the line of headings.
fn quoted_cell(text: Str, room: Int?) -> Str? {
  close = try closing_quote(text)
  (cell, inside, after) = (text[..=close], text[1..close], text[close + 1..])
  if not after.cut_in(cell_ends).0.is_empty() { return none }

  // These are the three cases that README.md gives, under “Ditto marks”.
  is_cell = match count_lone_ends(inside) {
    2 => false
    1 => fits_its_line(inside, after, room)
    else => true
  }

  if is_cell { cell } else { none }
}

// How many of the two quotes around this text are alone, with nothing beside them up to the next
// tab or line break.
fn count_lone_ends(inside: Str) -> Int {
  [first, .., last] = inside.split_in(cell_ends) else return 0
  [first, last].count(it => unicode.trim(it).is_empty())
}

// A cell may start or end with a line break or a tab, which leaves one of its quotes alone. This
// says whether the length of its line allows for such a cell.
fn fits_its_line(inside: Str, after: Str, room: Int?) -> Bool {
  has_break = inside.find_in(line_ends) is not none
  if has_break and inside.has('\t') { return false }

  // The headings have no length to go by, but they're often wrapped.
  free = room else return has_break
  if free <= 0 { return false }

  // A cell with a line break joins two lines, which mustn't come out too long. One with a tab joins
  // two cells, which mustn't leave their line too short.
  needed = 1 + after.cut_in(line_ends).0.count("\t")
  if has_break { needed <= free } else { needed >= free }
}

// Inside a quoted cell, a quote is written twice.
fn closing_quote(text: Str) -> Int? {
  if not text.starts_with("\"") { return none }
  var at = 1
  loop {
    at += try text[at..].find('"')
    if text.get(at + 1) != '"' { return at }
    at += 2
  }
}
