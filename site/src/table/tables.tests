fn cells_of(text: Str) -> List<List<Text>> { read_table(text).columns.map(column => column.cells) }

test "commas, semicolons and tabs all separate cells" {
  gap = each(",", ";", "\t")
  text = "Ward{gap}Trees\r\nNorth{gap} 12 \r\nSouth{gap}7\r\n"
  expect read_table(text).names() == ["Ward", "Trees"]
  expect cells_of(text) == [["North", "South"], ["12", "7"]]
}

test "a quoted cell may hold a comma or a line break" {
  text = "Ward,\"Street\ntrees\"\n\"Hill, North\",\"1,200\""
  expect read_table(text).names() == ["Ward", "Street trees"]
  expect cells_of(text) == [["Hill, North"], ["1,200"]]
}

test "empty lines aren't rows, and a short row ends in blanks" {
  expect cells_of("Ward,Trees\n\nNorth\n,\nSouth,7,,\n") == [["North", "South"], ["", "7"]]
}

test "a column with no name is given one, unless it's empty" {
  expect read_table(",Trees,\nNorth,12,").names() == ["Column 1", "Trees"]
}

test "a table that could be misread is refused" {
  expect read_table(" \n") fails :empty
  expect read_table("Ward,Trees") fails :no_rows
  expect read_table("Ward,Trees,Trees\nNorth,1,2") fails :repeated_name("Trees")
  expect read_table("Ward,Trees\nNorth,12\nSouth,1,200") fails :extra_cells(3)
  expect read_table("Ward,Trees\n\"North,12") fails :malformed(2, _)
}

test "a table that's too large is refused" {
  expect read_table("a\n".repeat(max_bytes / 2 + 1)) fails :too_large
  expect read_table("a,".repeat(max_columns) + "a\n1,2") fails :too_many_columns
}

test "no text makes it panic" (text: Text) {
  _ = read_table(text) catch _ { return }
}

test "a table of exactly 3 MB, or of 100 columns, is read" {
  expect read_table("a\n1".pad_end(3_000_000)).row_count == 1
  expect read_table("a\n1".pad_end(3_000_001)) fails :too_large
  expect read_table("{List.filled_by(100, at => "c{at}").join(",")}\n1,2").columns.size == 100
}

test "cells that are copied from a spreadsheet aren't split at their commas" {
  text = "Ward, name\tCost, total\nHill, North\t1,200\nBay, South\t3,400"
  expect cells_of(text) == [["Hill, North", "Bay, South"], ["1,200", "3,400"]]
}

test "ditto marks that are copied from a spreadsheet don't swallow a row" {
  text = "Ward\tCrew\tTrees\nA\tBlue\t1\nB\t\"\t2\nC\t\"\t4"
  expect cells_of(text) == [["A", "B", "C"], ["Blue", "\"", "\""], ["1", "2", "4"]]
  expect read_table("Ward\tCrew\nA\tBlue\n\t\"\n\"\t").row_count == 3
}

const awkward_cells: List<Text> = [
  "North", "", "1,200", "Hill, North", "a, b, c", "a;b;c", "a|b|c",
  "\"", "12\"", "\"Big oak", "\"Big\" oak",
]

type Pick = Int where 0 <= it <= 10
type Width = Int where 2 <= it <= 4

// A spreadsheet may quote every cell, or leave the quotes in its cells as they are.
test "a spreadsheet's cells are read back as they were" (
  width: Width,
  heading: Pick,
  first: [Pick; 4],
  rest: List<[Pick; 4]>,
  is_quoted: Bool,
) {
  names = List.filled_by(width, at => "{awkward_cells[heading]}{at}")
  picks: List<[Pick; 4]> = [first] + rest
  rows = picks
    .map(row => row[..width].map(pick => awkward_cells[pick]))
    .filter(row => row.any(cell => not cell.is_empty()))
  if rows.is_empty() { return }

  lines = ([names] + rows).map(
    row => row
      .map(cell => if is_quoted { "\"{cell.replace("\"", "\"\"")}\"" } else { cell })
      .join("\t")
  )
  text = lines.join("\r\n")
  expect read_table(text).names() == names
  expect cells_of(text) == List.filled_by(width, at => rows.map(row => row[at]))
}

test "a quoted cell between tabs may still hold a line break or a tab" {
  note = each("Old\noak", "Old\toak")
  expect cells_of("Ward\tNote\nNorth\t\"{note}\"\nSouth\tElm")
    == [["North", "South"], [note, "Elm"]]
}

test "a CSV file may be padded with tabs" {
  text = each("ID,Ward,\tTrees\n7,North,\t12", "ID,Ward,Trees\t\n7,North,12\t")
  expect cells_of(text) == [["7"], ["North"], ["12"]]
}

fn short_lines(names: [Text], count: Int) -> Text { "{names.join(",")}{"\n1".repeat(count)}" }

test "100 columns can have 30,000 short lines, and no more" {
  set_time_limit(120s)
  names = List.filled_by(100, at => Text("c{at}"))
  expect read_table(short_lines(names, 30_000)).row_count == 30_000
  expect read_table(short_lines(names, 30_001)) fails :too_many_cells
}

test "empty columns with no name don't count toward the limit on cells" {
  names = List.filled_by(100, at => Text(if at == 0 { "Trees" } else { "" }))
  expect read_table(short_lines(names, 30_001)).names() == ["Trees"]
}

test "ditto marks lose no row beside a heading or a cell of two lines, or a short line" {
  rest = "South\t\"\t20\nEast\t\"\t40\nWest\tBolt\t80"
  (text, name, first) = each(
    ("Ward\tContractor\t\"Repairs\ndone\"\nNorth\tAcme\t10\n{rest}", "Repairs done", "Acme"),
    ("Ward\tContractor\tRepairs\nNorth\t\"Acme\nLtd\"\t10\n{rest}", "Repairs", "Acme\nLtd"),
    (
      "Ward\tContractor\tRepairs\tNotes\nNorth\tAcme\t10\ta\nSouth\t\"\t20\tb\nEast\t\"\t40\tc\nWest\tBolt\t80",
      "Repairs",
      "Acme",
    ),
  )

  expect read_table(text).names()[..3] == ["Ward", "Contractor", name]
  expect cells_of(text)[..3]
    == [["North", "South", "East", "West"], [first, "\"", "\"", "Bolt"], ["10", "20", "40", "80"]]
}

// What a cell holds, and how a spreadsheet's copy writes it.
table Copied   | cell: Str            | written: Str {
  ditto        | "\""                 | "\""
  spaced_ditto | "\""                 | " \" "
  plain        | "Acme"               | "Acme"
  blank        | ""                   | ""
  commas       | "Hill, North, 1,200" | "Hill, North, 1,200"
  nickname     | "\"Big\" oak"        | "\"Big\" oak"
  inches       | "12\""               | "12\""
  quoted       | "1,200"              | "\"1,200\""
  two_lines    | "Acme\nLtd"          | "\"Acme\nLtd\""
  inner_quotes | "\"A\"\n\""          | "\"\"\"A\"\"\n\"\"\""
  last_break   | "Acme"               | "\"Acme\n\""
  first_break  | "Acme"               | "\"\nAcme\""
}

type Length = Int where 1 <= it <= 4

test "a copy with a ditto mark is read back as it was, whatever its other cells and lines" (
  width: Width,
  wrapped: [Bool; 4],
  picks: List<([Copied; 4], Length)>,
  place: u8,
  has_short_lines: Bool,
) {
  var rows = picks.map(
    ((row, length)) => row[..if has_short_lines { min(length, width) } else { width }].list()
  )
  rows.insert(place % (rows.size + 1), List.filled(width, Copied.ditto))
  rows.retain(row => row.any(it => it != :blank))

  // README.md gives this limit: after a short line's ditto mark, 12" may be the end of its cell.
  if has_short_lines and rows.any(row => row[0] == :inches) { return }

  headings = List.filled_by(width, at => if wrapped[at] { "\"Name\n{at}\"" } else { "Name {at}" })
  lines = [headings.join("\t")] + rows.map(row => row.map(it => it.written).join("\t"))
  text = lines.join(each("\n", "\r\n", "\r"))
  expect read_table(text).names() == List.filled_by(width, at => "Name {at}")
  expect cells_of(text)
    == List.filled_by(width, at => rows.map(row => Text(row.get(at)?.cell else "")))
}

test "a quoted cell may start or end with a line break or a tab, beside ditto marks or not" {
  (note, crew) = (each("\nOak", "Oak\n", "\tOak", "Oak\t"), each("Blue", "\""))
  expect cells_of("Ward\tNote\tCrew\nA\t\"{note}\"\t{crew}\nB\tElm\t{crew}")
    == [["A", "B"], ["Oak", "Elm"], [crew, crew]]
}

test "a ditto mark doesn't close a cell that starts with a quote" {
  text = "Ward\tNote\t\"Street\ntrees\"\nA\t\"Big oak\t1\nB\t\"\t2"
  expect cells_of(text) == [["A", "B"], ["\"Big oak", "\""], ["1", "2"]]
  expect cells_of("Ward\t\"Crew\n\"\tBlue\nB\t\"") == [["\"", "B"], ["Blue", "\""]]
}

test "text with a lone quote that can be read in two ways is read as README.md says" {
  expect cells_of("A\tB\tC\nx\t\"\ny\n\"\t5") == [["x", "y", "\""], ["\"", "", "5"], ["", "", ""]]
  expect cells_of("A\tB\tC\nx\t\"\n12\"\t5") == [["x"], ["12"], ["5"]]
}

test "ditto marks don't hide an extra cell, and don't need a second heading" {
  expect read_table("Ward\t\"Crew\nname\"\nA\t\"\t7\nB\t\"") fails :extra_cells(3)
  expect read_table("Ward\t\t\nA\t\"\t1\nB\t\"\t2").row_count == 2
}

test "a byte-order mark doesn't hide the quote of a wrapped heading" {
  expect read_table("\u{feff}\"Ward\nname\"\tCrew\nA\t\"\nB\t\"").names() == ["Ward name", "Crew"]
}

test "a CSV file's quote isn't a ditto mark, though the file has a tab" {
  expect cells_of("Ward,Note\nA,\"Old\toak\n\"\nB,Elm") == [["A", "B"], ["Old\toak", "Elm"]]
}

type Piece = Int where 0 <= it <= 5

test "no run of quotes, tabs and line breaks makes it panic" (pieces: List<Piece>) {
  text = pieces.map(at => ["\"", "\t", "\n", "\r", " ", "é"][at]).join("")
  _ = read_table("A\tB\n{text}") catch _ { return }
}
