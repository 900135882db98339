// Finds a snapshot that seems to be repeated for a category. A table of crimes by ward and offense
// often has the ward's population on every offense's row, and to add those would count each person
// many times. rules/snapshots.stet lists the other rows that it mustn't be added over.
import ./fields { Field }

// With fewer repeats than this, equal values may be chance.
const least_repeats = 2

// For each field that's a snapshot, the categories whose rows all have the same value of it, where
// every other category and date is the same.
pub fn find_repeats(fields: [Field], total_lines: Set<Int>) -> List<List<Text>> {
  var found = fields.map(_ => List<Text>())
  for category in fields {
    if category.role.kind != :category or category.is_time() { continue }
    var groups = Groups { labels: other_labels(fields, category) }
    for at, field in fields {
      if field.role.kind == :snapshot
          and repeats_across(category, edit groups, field, total_lines) {
        found[at].push(category.name)
      }
    }
  }

  found
}

fn other_labels(fields: [Field], category: Field) -> List<[Text]> {
  var labels = List<[Text]>()
  for field in fields {
    if field.role.kind is :category | :date and field.name != category.name {
      labels.push(field.cells[..])
    }
  }

  labels
}

// Numbers the groups of rows that have the same `labels`. That's the slow part of a search, so all
// the snapshots share it, and it goes only as far down the table as one of them has needed.
type Groups { labels: List<[Text]>, numbers: Map<List<Text>, Int> = Map(), of_rows: List<Int> = [] }

fn Groups.number_of(edit self, row: Int) -> Int {
  for next in @of_rows.size..=row {
    key: List<Text> = @labels.map(cells => cells[next])
    @of_rows.push(@numbers.get_or_insert(key, next))
  }

  @of_rows[row]
}

fn repeats_across(
  category: Field,
  edit groups: Groups,
  snapshot: Field,
  total_lines: Set<Int>,
) -> Bool {
  var first_rows = Map<Int, Int>(), repeats = 0
  for row, amount in snapshot.amounts {
    if amount is none or total_lines.has(row) { continue }
    first = copy first_rows.get_or_insert(groups.number_of(row), row)
    if snapshot.amount(first) != amount { return false }
    if category.cells[first] != category.cells[row] and amount != 0 { repeats += 1 }
  }

  repeats >= least_repeats
}
