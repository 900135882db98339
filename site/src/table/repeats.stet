// Finds a snapshot that's been copied onto several rows. A table of crimes by ward and offense
// often has the ward's population on every offense's row, and to add those would count each person
// many times.
import ./datasets { Field }

// With fewer repeats than this, equal values may be chance.
const least_repeats = 2

// The categories whose rows all have the same value of `snapshot`, where every other category and
// date is the same.
pub fn find_repeats(fields: [Field], snapshot: Field, total_lines: Set<Int>) -> List<Text> {
  if snapshot.role.kind != :snapshot { return [] }
  labels = fields.filter(field => field.role.kind is :category | :date)
  labels.filter_map(it => {
    is_repeated = it.role.kind == :category
      and not it.looks_like_dates
      and repeats_across(it, labels, snapshot, total_lines)
    if is_repeated { it.name } else { none }
  })
}

fn repeats_across(
  category: Field,
  labels: [Field],
  snapshot: Field,
  total_lines: Set<Int>,
) -> Bool {
  var first_rows = Map<List<Text>, Int>(), repeats = 0
  for row, amount in snapshot.amounts {
    if amount is none or total_lines.has(row) { continue }
    others: List<Text> =
      labels.filter_map(it => if it.name == category.name { none } else { it.cells[row] })
    first = copy first_rows.get_or_insert(others, row)
    if snapshot.amount(first) != amount { return false }
    if category.cells[first] != category.cells[row] and amount != 0 { repeats += 1 }
  }

  repeats >= least_repeats
}
