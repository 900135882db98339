// Finds two rows of one date that a snapshot mustn't be added over: a double, the same thing, or
// two times. rules/snapshots.stet says how those differ. The spec functions here define them.
//
// Here `date` is the position of the column that dates the rows, or none in a table with no dates.
import ./fields { Field }

// A double may be one thing, listed twice or at two times.
pub spec fn is_double(fields: [Field], date: Size?, a: Int, b: Int) -> Bool {
  a != b
    and date_of(fields, date, a) == date_of(fields, date, b)
    and not are_plainly_different(fields, date, a, b)
}

// Two spellings of one date are no difference. A Category that's a time or a fact doesn't count as
// a Category.
pub spec fn are_plainly_different(fields: [Field], date: Size?, a: Int, b: Int) -> Bool {
  spec in_category = any field in fields {
    field.role.kind == :category and not field.is_time_or_fact() and differ(field, a, b)
  }

  spec in_other = any field in fields { field.role.kind == :other and differ(field, a, b) }
  spec in_times = any at, field in fields {
    date != at and field.is_time_or_fact() and differ(field, a, b)
  }

  in_category or in_other and not in_times
}

// Whether two rows of one date agree in all the columns that a snapshot is a level of.
pub spec fn is_same_thing(fields: [Field], date: Size?, level_of: [Text], a: Int, b: Int) -> Bool {
  a != b
    and not level_of.is_empty()
    and date_of(fields, date, a) == date_of(fields, date, b)
    and every field in fields {
      if level_of.has(field.name) { not differ(field, a, b) }
    }
}

// Whether two rows of one date differ in a column that the editor has called a time.
pub spec fn are_at_two_times(fields: [Field], date: Size?, a: Int, b: Int) -> Bool {
  date_of(fields, date, a) == date_of(fields, date, b)
    and any field in fields { field.role.is_called_time() and differ(field, a, b) }
}

spec fn differ(field: Field, a: Int, b: Int) -> Bool { field.cells.get(a) != field.cells.get(b) }

// Returns two of `rows` that are a double, in the order that they're listed.
pub fn find_double(fields: [Field], date: Size?, rows: [Int]) -> (Int, Int)? {
  claim if result is some((a, b)) {
    rows.has(a) and rows.has(b) and is_double(fields, date, a, b)
  } else {
    every a in rows {
      every b in rows { not is_double(fields, date, a, b) }
    }
  }

  categories = positions_of(fields, it => it.role.kind == :category and not it.is_time_or_fact())
  others = positions_of(fields, it => it.role.kind == :other)
  times = positions_of(fields, it => it.is_time_or_fact()).filter(at => date != at)
  prove every a in rows {
    every b in rows {
      are_plainly_different(fields, date, a, b)
        == (differ_in(fields, categories, a, b)
          or differ_in(fields, others, a, b) and not differ_in(fields, times, a, b))
    }
  }

  // Rows with the same date and categories have to agree in every other time or fact, and no two of
  // them may agree in all the Other columns.
  var first_in_group = Map<(Moment?, List<Text?>), Int>()
  var first_in_others = Map<(Int, List<Text?>), Int>()
  for at, row in rows {
    invariant every key, it in first_in_group {
      rows[..at].has(it) and key == (date_of(fields, date, it), cells_of(fields, categories, it))
    }

    invariant every key, it in first_in_others {
      rows[..at].has(it)
        and key.1 == cells_of(fields, others, it)
        and first_in_group.get((date_of(fields, date, it), cells_of(fields, categories, it)))
          == key.0
    }

    invariant every done in rows[..at] {
      first_in_group.get((date_of(fields, date, done), cells_of(fields, categories, done)))
          is some(it)
        and cells_of(fields, times, it) == cells_of(fields, times, done)
        and first_in_others.get((it, cells_of(fields, others, done))) == done
    }

    group = (date_of(fields, date, row), cells_of(fields, categories, row))
    first = copy first_in_group.get_or_insert(group, row)
    if cells_of(fields, times, first) != cells_of(fields, times, row) {
      proof compare_cells(fields, categories, first, row)
      proof compare_cells(fields, times, first, row)
      return (first, row)
    }

    twin = copy first_in_others.get_or_insert((first, cells_of(fields, others, row)), row)
    if twin != row {
      proof compare_cells(fields, categories, twin, row)
      proof compare_cells(fields, others, twin, row)
      return (twin, row)
    }
  }

  prove every a in rows {
    every b in rows { not is_double(fields, date, a, b) }
  } by {
    compare_cells(fields, categories, a, b)
    compare_cells(fields, others, a, b)
    compare_cells(fields, times, a, b)
  }

  none
}

// Returns two of `rows` that are the same thing.
pub fn find_same_thing(fields: [Field], date: Size?, level_of: [Text], rows: [Int]) -> (Int, Int)? {
  claim if result is some((a, b)) {
    rows.has(a) and rows.has(b) and is_same_thing(fields, date, level_of, a, b)
  } else {
    every a in rows {
      every b in rows { not is_same_thing(fields, date, level_of, a, b) }
    }
  }

  if level_of.is_empty() { return none }
  columns = positions_of(fields, it => level_of.has(it.name))
  var first_rows = Map<(Moment?, List<Text?>), Int>()
  for at, row in rows {
    invariant every key, it in first_rows {
      rows[..at].has(it) and key == (date_of(fields, date, it), cells_of(fields, columns, it))
    }

    invariant every done in rows[..at] {
      first_rows.get((date_of(fields, date, done), cells_of(fields, columns, done))) == done
    }

    thing = (date_of(fields, date, row), cells_of(fields, columns, row))
    first = copy first_rows.get_or_insert(thing, row)
    if first != row {
      proof compare_cells(fields, columns, first, row)
      return (first, row)
    }
  }

  prove every a in rows {
    every b in rows { not is_same_thing(fields, date, level_of, a, b) }
  } by {
    compare_cells(fields, columns, a, b)
  }

  none
}

// Returns two of `rows` that are at two times, after the position of a column that says so.
pub fn find_two_times(fields: [Field], date: Size?, rows: [Int]) -> (Int, Int, Int)? {
  claim if result is some((_, a, b)) {
    rows.has(a) and rows.has(b) and are_at_two_times(fields, date, a, b)
  } else {
    every a in rows {
      every b in rows { not are_at_two_times(fields, date, a, b) }
    }
  }

  times = positions_of(fields, it => it.role.is_called_time())
  var first_rows = Map<Moment?, Int>()
  for at, row in rows {
    invariant every key, it in first_rows {
      rows[..at].has(it) and key == date_of(fields, date, it)
    }

    invariant every done in rows[..at] {
      first_rows.get(date_of(fields, date, done)) is some(it)
        and not differ_in(fields, times, it, done)
    }

    first = copy first_rows.get_or_insert(date_of(fields, date, row), row)
    if times.first_where(it => fields[it].cells.get(first) != fields[it].cells.get(row))
        is some(time) {
      return (time, first, row)
    }
  }

  none
}

spec fn differ_in(fields: [Field], positions: [Int], a: Int, b: Int) -> Bool {
  any at in positions { fields.get(at) is some(field) and differ(field, a, b) }
}

proof fn compare_cells(fields: [Field], positions: [Int], a: Int, b: Int) {
  claim differ_in(fields, positions, a, b)
    == (cells_of(fields, positions, a) != cells_of(fields, positions, b))
}

fn date_of(fields: [Field], date: Size?, row: Int) -> Moment? { fields.get(try date)?.date(row) }

fn positions_of(fields: [Field], is_wanted: fn(Field) -> Bool) -> List<Int> {
  List.filled_by(fields.size, at => at).filter(at => is_wanted(fields[at]))
}

fn cells_of(fields: [Field], positions: [Int], row: Int) -> List<Text?> {
  positions.map(at => fields.get(at)?.cells.get(row))
}
