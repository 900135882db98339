// Finds the snapshots that overlap, which is to have a double or the same thing anywhere in the
// table. rules/snapshots.stet refuses a block only for the rows that it uses, but a reader of the
// dictionary may add any of them.
import ./fields { Field }
import ./pairs

// The names of those snapshots. `dates` are the ways of dating the rows, and those in `free` are
// known to give no doubles.
pub fn find_overlapping(
  fields: [Field],
  row_count: Size,
  total_lines: Set<Int>,
  dates: [Size?],
  free: [Size?],
) -> Set<Text> {
  has_level = fields.any(it => it.role.kind == :snapshot and not it.role.level_of.is_empty())
  var found = Set<Text>()
  for date in dates.filter(it => has_level or not free.has(it)) {
    rows = List
      .filled_by(row_count, row => row)
      .filter(row => not total_lines.has(row) and fields.any(field => has_snapshot(field, row)))
    for group in rows_to_compare(fields, date, rows) {
      // This search is the slow part, so the snapshots share it.
      pair = if free.has(date) { none } else { pairs.find_double(fields, date, group) }
      for field in fields {
        if field.role.kind != :snapshot or found.has(field.name) { continue }
        if overlaps(fields, date, field, group, pair) { found.add(field.name) }
      }
    }
  }

  found
}

fn has_snapshot(field: Field, row: Int) -> Bool {
  field.role.kind == :snapshot and field.amount(row) is not none
}

// Where no column gives a row's whole date, a reader goes by all of its times together.
fn rows_to_compare(fields: [Field], date: Size?, rows: [Int]) -> List<List<Int>> {
  at = date else return by_times(fields, rows)
  partly_dated = rows.filter(
    row => fields[at].date(row) is none and fields.any(field => field.date(row) is not none)
  )
  [rows.filter(row => fields[at].date(row) is not none)] + by_times(fields, partly_dated)
}

fn by_times(fields: [Field], rows: [Int]) -> List<List<Int>> {
  rows.group_by(row => fields.filter_map(field => time_of(field, row))).values()
}

// Two spellings of one date are one time.
type Time = date(Moment) | text(Text)

fn time_of(field: Field, row: Int) -> Time? {
  if field.date(row) is some(moment) { return :date(moment) }
  if field.is_time() { :text(field.cells[row]) } else { none }
}

// `pair` is a double among `rows`, if they have one. A row with no value adds nothing.
fn overlaps(fields: [Field], date: Size?, snapshot: Field, rows: [Int], pair: (Int, Int)?) -> Bool {
  level_of = snapshot.role.level_of
  if pair is none and level_of.is_empty() { return false }
  if pair is some((a, b)) and has_snapshot(snapshot, a) and has_snapshot(snapshot, b) {
    return true
  }

  own = rows.filter(row => has_snapshot(snapshot, row))
  pairs.find_same_thing(fields, date, level_of, own) is not none
    or pair is not none and pairs.find_double(fields, date, own) is not none
}
