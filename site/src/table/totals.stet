// Finds a table's total lines, which are the rows that add up other rows. A row is one if it has a
// value that the builder takes for a total or that the editor has marked as one, or if it's a last
// row with no label that's the sum of the others.
import ./fields { Field }

pub fn find_lines(fields: [Field], row_count: Size) -> Set<Int> {
  claim every field in fields { has_marked_rows(result, field) }

  // The labeled ones come first, since they're no part of the sum.
  var lines = find_labeled_lines(fields)
  if find_unlabeled_sum(fields, row_count, lines) is some(row) { lines.add(row) }
  lines
}

pub spec fn has_marked_rows(total_lines: Set<Int>, field: Field) -> Bool {
  every row, cell in field.cells {
    if field.role.totals.has(cell) { total_lines.has(row) }
  }
}

fn find_labeled_lines(fields: [Field]) -> Set<Int> {
  claim every field in fields { has_marked_rows(result, field) }

  var rows = Set<Int>()
  for at, field in fields {
    invariant every done in fields[..at] { has_marked_rows(rows, done) }

    totals = Set.of(field.totals())
    if totals.is_empty() { continue }
    for row, cell in field.cells {
      if totals.has(cell) { rows.add(row) }
    }
  }

  rows
}

// A spreadsheet's last line may add up the others without saying so. Under a row that has no label
// either, it's likelier to be one more row.
fn find_unlabeled_sum(fields: [Field], row_count: Size, total_lines: Set<Int>) -> Int? {
  last = row_count - 1
  if last < 1 or has_label(fields, last) or not has_label(fields, last - 1) { return none }
  for field in fields {
    if field.role.kind is not :count | :snapshot { continue }
    amount = field.amount(last) else continue
    others = List
      .filled_by(last, row => row)
      .filter_map(row => if total_lines.has(row) { none } else { field.amount(row) })
    if amount != 0 and others.size >= 2 and others.sum() == amount { return last }
  }

  none
}

fn has_label(fields: [Field], row: Int) -> Bool {
  fields.any(it => it.role.kind is :date | :category | :other and not it.cells[row].is_empty())
}

// The values of a column that the builder takes for totals.
pub fn guess_values(field: Field, is_first: Bool) -> List<Text> {
  // A spreadsheet puts the word in its first column, whatever that is.
  if not is_first and field.role.kind is not :category | :date { return [] }

  // Where every row says "Total", there are no other rows for them to add up.
  if field.cells.all(cell => is_total_word(cell)) { return [] }
  values = Set.of(field.cells)
  values.keys().filter(value => is_total_word(value) or is_subtotal(value, values))
}

// "North Total" is a subtotal only if the column has a "North", since it could be a name.
fn is_subtotal(cell: Str, values: Set<Text>) -> Bool {
  (group, some(word)) = cell.cut_last(' ') else return false
  is_total_word(word) and values.has(group)
}

fn is_total_word(cell: Str) -> Bool {
  if cell.size > 16 { return false }
  lower = cell.lower_ascii()
  word = lower.strip_prefix("grand ") else lower[..]
  (word.strip_suffix(":") else word) is "total" | "totals" | "subtotal" | "sub-total"
}
