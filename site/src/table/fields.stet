// One column, with its cells read as its role says they should be.
import time
import ./amounts { Amount }
import ./dates { Grain }
import ./guesses
import ./roles { Role }
import ./tables { Column }

// A column and its role. Only a number has `amounts`, and only a date has `dates`.
pub data Field {
  name: Text,
  role: Role,
  cells: List<Text>,
  amounts: List<Amount?> = [],
  dates: List<Moment?> = [],
  grain: Grain = :day,
  // The builder's guess, whatever the editor has said. The rules go by `is_time`.
  looks_like_time: Bool = false,
  // For a Date, a time that divides it, as Month does Year, so that it can't date a snapshot.
  divider_for_snapshots: Text? = none,
  // For a Date, a time that divides it so that it can't have a period.
  divider_for_periods: Text? = none,
  // The categories that a snapshot seems to be repeated for, whatever the editor has said.
  guessed_repeats: List<Text> = [],
  // The values that the builder takes for totals, whatever the editor has said.
  guessed_totals: List<Text> = [],
}

pub fn Field.amount(self, row: Int) -> Amount? { try @amounts.get(row) }
pub fn Field.date(self, row: Int) -> Moment? { try @dates.get(row) }

// The values that make a row a total line.
pub fn Field.totals(self) -> List<Text> {
  decided = Set.of(@role.totals + @role.not_totals)
  @guessed_totals.filter(value => not decided.has(value)) + @role.totals
}

// Its role once the editor has made `values` its totals. A guess that she leaves alone isn't a
// mark.
pub fn Field.with_totals(self, values: [Text]) -> Role {
  (before, now) = (Set.of(@totals()), Set.of(values))
  Role {
    ..@role,
    totals: @role.totals.filter(it => now.has(it)) + values.filter(it => not before.has(it)),
    not_totals: Set.of(@role.not_totals + @guessed_totals).keys().filter(it => not now.has(it)),
  }
}

// The categories that a snapshot is repeated for, unless she has said that it isn't.
pub fn Field.repeated_for(self) -> [Text] {
  if @role.kind == :snapshot and not @role.is_equal_by_chance { @guessed_repeats } else { [] }
}

// Whether it says when a row applies. A Date does, and so may a column of any other kind.
pub fn Field.is_time(self) -> Bool { @role.kind == :date or (@role.is_time else @looks_like_time) }

// A column that she says isn't a time is a fact about each thing. Like a time, it can't show that
// two rows are different things.
pub fn Field.is_time_or_fact(self) -> Bool { @is_time() or @role.is_time == false }

// Whether it gives a row's whole date, so that a snapshot can be dated by it.
pub fn Field.is_whole_date(self) -> Bool { @role.kind == :date and @divider_for_snapshots is none }

// Whether a cell has something in it that isn't the number or the date that it should be.
pub fn Field.is_unreadable(self, row: Int) -> Bool {
  @role.kind is not :category | :other
    and not @cells[row].is_empty()
    and @amount(row) is none
    and @date(row) is none
}

// Its totals, dividers and repeats depend on the rest of the table, so `read_dataset` finds those.
pub fn read_field(column: Column, role: Role) -> Field {
  var field = Field { name: column.name, role, cells: column.cells }
  field.looks_like_time = guesses.looks_like_time(column, role.kind)
  match role.kind {
    :count | :snapshot | :rate => {
      field.amounts = List.filled_by(column.cells.size, row => column.amount(row))

      // A sign that was saved for an earlier table mustn't be put on this one's money.
      if amounts.is_currency_sign(role.unit) { field.role.unit = column.currency else role.unit }
    }
    :date => (field.grain, field.dates) = read_dates(column.cells, role.is_day_first)
    :category | :other => {}
  }

  field
}

// A column's dates have to be of one length. A lone "2026" among months isn't January.
fn read_dates(cells: [Text], is_day_first: Bool) -> (Grain, List<Moment?>) {
  stamps = cells.map(cell => dates.read_date(cell, is_day_first))
  grain = Grain.all.max_by(it => stamps.count(stamp => stamp?.grain == it)) else Grain.day
  moments = stamps.map(stamp => if stamp?.grain == grain { stamp?.start } else { none })
  (if grain == :day and are_months(moments) { :month } else { grain }, moments)
}

// Data portals often write a month as midnight on its first day.
fn are_months(moments: [Moment?]) -> Bool {
  known = Set.of(moments.filter_map(it => it)).keys()
  known.size > 2 and known.all(it => it == time.date(it).year_month().first_day().start_of_day())
}
