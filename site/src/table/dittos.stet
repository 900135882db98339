// Tells the ditto marks in a table of tabs from the quotes around its cells. A spreadsheet quotes a
// cell that has two lines, but may leave the quotes in its other cells as they are. Two ditto marks
// then look like the ends of one long cell.
import unicode
import ./tables { max_columns }

const cell_ends = ascii_set("\t\r\n")
const line_ends = ascii_set("\r\n")

// The text with each quote that isn't around a cell written as CSV has it. It's none if there's no
// ditto mark, since nothing then shows that its quotes were left as they are.
pub fn escape(text: Str) -> Text? {
  if not text.has('"') { return none }
  var rest = text.trim_prefix("\u{feff}"), escaped = "", has_ditto = false
  var width: Int? = none, column = 0
  while not rest.is_empty() {
    cell = quoted_cell(rest, width.map(it => it - column))
    written = cell else rest.cut_in(cell_ends).0
    if cell is none and written.has('"') {
      escaped.add("\"{written.replace("\"", "\"\"")}\"")
      if unicode.trim(written) == "\"" { has_ditto = true }
    } else {
      escaped.add(written)
    }

    ending = rest[written.size..].first_bytes(1)
    escaped.add(ending)
    rest = rest[written.size + ending.size..]
    if ending != "\t" and column > 0 { width = width else min(column + 1, max_columns) }
    column = if ending == "\t" { column + 1 } else { 0 }
  }

  if has_ditto { escaped } else { none }
}

// The quoted cell that `text` starts with, unless one of its ends is a ditto mark. Its line has
// `room` for this many more cells, or it's the line of headings.
fn quoted_cell(text: Str, room: Int?) -> Str? {
  close = try closing_quote(text)
  (cell, inside, after) = (text[..=close], text[1..close], text[close + 1..])
  if not after.cut_in(cell_ends).0.is_empty() { return none }

  // A quote is alone if nothing is beside it, up to the next tab or line break.
  [first, .., last] = inside.split_in(cell_ends) else return cell
  alone = [first, last].count(it => unicode.trim(it).is_empty())
  if alone == 0 { return cell }

  // A cell may start or end with a line break or a tab. To take its quote for a ditto mark would
  // shorten its line in the first case, and lengthen it in the second.
  (has_break, has_tab) = (inside.find_in(line_ends) is not none, inside.has('\t'))
  is_cell = match room {
    _ if alone == 2 or has_break and has_tab => false
    none => has_break
    some(..=0) => false
    some(cells) => {
      needed = 1 + after.cut_in(line_ends).0.count("\t")
      if has_break { needed <= cells } else { needed >= cells }
    }
  }

  if is_cell { cell } else { none }
}

// Inside a quoted cell, a quote is written twice.
fn closing_quote(text: Str) -> Int? {
  if not text.starts_with("\"") { return none }
  var at = 1
  loop {
    at += try text[at..].find('"')
    if text.get(at + 1) != '"' { return at }
    at += 2
  }
}
