// Says when two rows of one date are plainly different things, so that a snapshot may be added over
// both. Any other pair is a double: it may be one thing, listed twice or at two times.
import ../table/datasets { Dataset, Field }
import ./readings { Reading }

// `date` is the column that gave both rows the same date, however each of them spells it. A
// Category that holds dates counts as a column of dates, and not as a Category.
pub spec fn are_plainly_different(dataset: Dataset, date: Size?, a: Int, b: Int) -> Bool {
  spec in_category = any field in dataset.fields {
    field.role.kind == :category and not field.holds_dates() and differ(field, a, b)
  }

  spec in_other = any field in dataset.fields { field.role.kind == :other and differ(field, a, b) }
  spec in_dates = any at, field in dataset.fields {
    date != at and field.holds_dates() and differ(field, a, b)
  }

  in_category or in_other and not in_dates
}

spec fn differ(field: Field, a: Int, b: Int) -> Bool { field.cells.get(a) != field.cells.get(b) }

// Finds a double among the rows that a block uses, and returns the two rows' positions.
pub fn find_double(dataset: Dataset, date: Size?, used: [Reading]) -> (Size, Size)? {
  categories = positions_of(dataset, it => it.role.kind == :category and not it.holds_dates())
  others = positions_of(dataset, it => it.role.kind == :other)
  dates = positions_of(dataset, it => it.holds_dates()).filter(at => date != at)

  // Rows with the same date and categories have to agree in every other column of dates, and no two
  // of them may agree in all the Other columns.
  var first_in_category = Map<(Moment?, List<Text>), Size>()
  var first_in_others = Map<(Size, List<Text>), Size>()
  for reading in used {
    row = reading.row
    first =
      copy first_in_category.get_or_insert((reading.date, cells_of(dataset, categories, row)), row)
    if cells_of(dataset, dates, first) != cells_of(dataset, dates, row) { return (first, row) }
    twin = copy first_in_others.get_or_insert((first, cells_of(dataset, others, row)), row)
    if twin != row { return (twin, row) }
  }

  none
}

fn positions_of(dataset: Dataset, is_wanted: fn(Field) -> Bool) -> List<Int> {
  List.filled_by(dataset.fields.size, at => at).filter(at => is_wanted(dataset.fields[at]))
}

fn cells_of(dataset: Dataset, positions: [Int], row: Size) -> List<Text> {
  positions.map(at => dataset.fields[at].cells[row])
}
