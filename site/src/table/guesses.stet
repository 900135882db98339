// Suggests a role for each column, from its name and its cells. The editor has the last word.
import unicode
import ./amounts { Amount, read_amount }
import ./dates { read_date }
import ./hints { hints_at_time }
import ./roles { Kind, Per, Role }
import ./tables { Column, Table }

// A guess looks at no more than this many cells of a column.
const sample_size = 200

const date_words = "date year yr month quarter week day period time fy"
const numbering_words = "number no num # of"
const rate_words = "rate ratio percent percentage pct per share average avg mean median density"
const snapshot_words = """
  population pop residents inhabitants households open backlog balance stock inventory enrollment
  enrolment enrolled members cardholders headcount staff employees active capacity outstanding
  pending occupied vacant waiting level
  """
const id_words = "id code zip zipcode postcode phone latitude longitude lat lon lng"
const area_words = "ward district precinct zone beat route tract"

pub fn guess_role(table: Table, column: Column) -> Role {
  kind = guess_kind(column)
  var role = Role { kind, is_day_first: kind == :date and is_day_first(column) }
  if kind is :count | :rate { role = find_formula(table, column, kind == :rate) else role }
  role.unit = column.currency else ""
  role
}

// A role with the kind that the editor has picked, and a guess at what else that kind needs.
pub fn as_kind(table: Table, column: Column, role: Role, kind: Kind) -> Role {
  if kind == :rate and role.numerator is none and find_formula(table, column, true) is some(rate) {
    return Role {
      ..role,
      kind,
      numerator: rate.numerator,
      denominator: rate.denominator,
      per: rate.per,
    }
  }

  Role { ..role, kind, is_day_first: role.is_day_first or kind == :date and is_day_first(column) }
}

fn guess_kind(column: Column) -> Kind {
  cells = sample_of(column)
  are_numbers = mostly(cells, cell => read_amount(cell) is not none)
  is_time = is_numbered_time(column.name, cells)
  if (is_time or not are_numbers) and mostly(cells, cell => is_date(cell)) { return :date }
  if not are_numbers {
    is_mostly_unique = cells.size > 50 and Set.of(cells).size * 10 > cells.size * 9
    return if cells.is_empty() or is_mostly_unique { :other } else { :category }
  }

  words = words_of(column.name)
  if column.name.has('%') or cells.any(cell => cell.has('%')) { return :rate }
  if mentions(words, rate_words) { return :rate }
  if mentions(words, id_words) { return :other }
  if mentions(words, snapshot_words) { return :snapshot }
  if mentions(words, area_words) and words.size == 1 { return :category }
  if is_time { :category } else { :count }
}

// Whether a column seems to tell rows apart by time, even if its cells can't be read as dates. A
// wrong yes only stops a snapshot from being added, so this leans that way.
pub fn looks_like_time(column: Column, kind: Kind) -> Bool {
  cells = sample_of(column)
  if kind is :count | :snapshot | :rate {
    return is_numbered_time(column.name, cells)
      or is_time_marked_as_number(column) and column.cells.any(cell => cell != column.cells[0])
  }

  words = words_of(column.name)
  mentions(words, date_words)
    or not mentions(words, id_words) and mostly(cells, it => is_date(it) or hints_at_time(it))
}

// Whether a column that's marked as a count, a snapshot or a rate is a time all the same. If its
// cells are numbers, its name has to say nothing else: "Month number" will do, but not "Day
// passes".
fn is_time_marked_as_number(column: Column) -> Bool {
  if not mostly(sample_of(column), cell => read_amount(cell) is not none) {
    return looks_like_time(column, :other)
  }

  words = words_of(column.name)
  mentions(words, date_words)
    and words.all(word => mentions([word], "{date_words} {numbering_words}"))
}

// Numbers are a time only if their name says so, as with "Month" or "Fiscal year".
fn is_numbered_time(name: Str, cells: [Text]) -> Bool {
  words = words_of(name)
  mentions(words, date_words)
    and not mentions(words, rate_words)
    and (words.size == 1 or mostly(cells, cell => hints_at_time(cell)))
}

fn is_date(cell: Str) -> Bool {
  (read_date(cell, false) else read_date(cell, true)) is not none
}

fn is_day_first(column: Column) -> Bool {
  column.cells.any(cell => read_date(cell, false) is none and read_date(cell, true) is not none)
}

// Whether any of these dates depends on which comes first, the day or the month.
pub fn date_order_matters(cells: [Text]) -> Bool {
  cells.any(cell => read_date(cell, false) != read_date(cell, true))
}

// A column that may be part of a rate, with its amounts in the rows that are tried.
data Part { name: Text, amounts: List<Amount?> }

// A rate as its cell has it, and how far from that its exact value may be.
data WrittenRate { amount: Amount, leeway: Amount }

// Looks for two columns that give this one when they're divided.
fn find_formula(table: Table, column: Column, is_rate: Bool) -> Role? {
  // Whole numbers divide into each other too often for that alone to make one a rate.
  if not is_rate and not sample_of(column).any(cell => cell.has('.')) { return none }

  // A wide table has thousands of pairs to try, so their cells are read beforehand.
  rows = first_filled_rows(column, 20)
  rates = rows.map(row => read_rate(column, row))
  parts = table.columns.filter_map(it => {
    if it.name == column.name or guess_kind(it) is not :count | :snapshot { return none }
    Part { name: it.name, amounts: rows.map(row => it.amount(row)) }
  })

  for top in parts {
    for bottom in parts {
      if top.name == bottom.name { continue }
      per = Per.all.first_where(it => fits(rates, top, bottom, it)) else continue
      return Role { kind: :rate, numerator: top.name, denominator: bottom.name, per }
    }
  }

  none
}

fn first_filled_rows(column: Column, limit: Int) -> List<Int> {
  var rows = List<Int>()
  for row in 0..column.cells.size {
    if rows.size == limit { break }
    if (column.amount(row) else 0) != 0 { rows.push(row) }
  }

  rows
}

// One row may disagree, since a published table can have a slip in it.
fn fits(rates: [WrittenRate?], top: Part, bottom: Part, per: Per) -> Bool {
  var hits = 0, misses = 0
  for at, rate in rates {
    is_hit = agrees(rate, top.amounts[at], bottom.amounts[at], per) else continue
    if is_hit { hits += 1 } else { misses += 1 }
    if misses > 1 { return false }
  }

  hits > misses * 3
}

// Compares a rate's own cells with its parts. Returns how many rows agree, and how many could be
// compared, unless it isn't a rate or one of its columns is missing.
pub fn check_rate(table: Table, name: Str, role: Role) -> (Int, Int)? {
  if role.kind != :rate { return none }
  rate = try table.column(name)
  top = try table.column(try role.numerator)
  bottom = try table.column(try role.denominator)
  verdicts = List.filled_by(
    table.row_count,
    row => agrees(read_rate(rate, row), top.amount(row), bottom.amount(row), role.per),
  )
  (verdicts.count(it => it == true), verdicts.count(it => it is not none))
}

// Whether a rate's cell is its numerator over its denominator, to as many places as it's written
// with. It's none if the three can't be compared.
fn agrees(rate: WrittenRate?, numerator: Amount?, denominator: Amount?, per: Per) -> Bool? {
  (written, top, bottom) = (try rate, try numerator, try denominator)
  if bottom <= 0 { return none }
  exact = top * per.factor * amounts.one / bottom
  (exact - written.amount).abs() <= written.leeway
}

fn read_rate(column: Column, row: Int) -> WrittenRate? {
  WrittenRate { amount: try column.amount(row), leeway: half_of_last_place(column.cells[row]) + 1 }
}

fn half_of_last_place(cell: Str) -> Amount {
  decimals = (cell.cut('.').1 else "").bytes.count(byte => byte.is_digit())
  amounts.one / 10.pow(min(decimals, 6)) / 2
}

fn sample_of(column: Column) -> List<Text> {
  var sample = List<Text>()
  for cell in column.cells {
    if sample.size == sample_size { break }
    if not cell.is_empty() { sample.push(cell) }
  }

  sample
}

fn mostly(cells: [Text], is_such: fn(Str) -> Bool) -> Bool {
  cells.count(cell => is_such(cell)) * 3 >= cells.size * 2 and not cells.is_empty()
}

fn words_of(name: Str) -> List<Text> {
  var spaced = unicode.lower(name)
  for mark in ["_", "-", "(", ")", ".", "/"] { spaced = spaced.replace(mark, " ") }
  spaced.words().list().map(word => Text(word))
}

fn mentions(words: [Text], vocabulary: Str) -> Bool {
  vocabulary.words().list().any(known => words.any(word => word == known))
}
