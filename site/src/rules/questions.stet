// What a block asks of a table. A question names its columns, so it can be put to next month's
// table too.
import json { Json }
import ../table/dates { Grain }
import ./periods { Period }

pub table Summary | label: Str {
  total           | "Total"
  combined        | "Combined rate"
  latest          | "Latest date"
  average         | "Average"
}

pub table RankingChart | label: Str {
  bars                 | "Bars"
  shares               | "Shares of the whole"
}

pub table TrendChart | label: Str {
  line               | "Line"
  columns            | "Columns"
  running_total      | "Running total"
}

// How many places a ranking shows.
pub type Places = Int where 1 <= it <= 50

pub data Ranking {
  category: Text,
  chart: RankingChart = :bars,
  places: Places = 10,
  is_lowest_first: Bool = false,
}

pub data Trend { step: Grain, chart: TrendChart = :line }

pub type Shape = headline | ranking(Ranking) | trend(Trend)

// What a filter does with the rows that have one of its values.
pub table FilterMode | label: Str {
  keep               | "is"
  leave_out          | "is not"
}

// The values are in the order that they were chosen.
pub data Filter { column: Text, mode: FilterMode, values: Set<Text> } where values.size > 0

pub fn Filter.new(column: Str, values: [Text], mode: FilterMode = :keep) -> Filter {
  Filter { column, mode, values: Set.of(values) }
}

pub fn Filter.keeps(self, cell: Str) -> Bool { @values.has(cell) == (@mode == :keep) }

// The chosen values that none of these cells has.
pub fn Filter.missing_from(self, cells: [Text]) -> Set<Text> {
  claim every value: Text {
    result.has(value) == (@values.has(value) and not cells.has(value))
  }

  var missing = copy @values
  for cell in cells {
    if missing.is_empty() { break }
    missing.swap_remove(cell)
  }

  missing
}

// A filter as it was saved when it could only keep one value.
data FilterV1 { column: Text, value: Text }

// With no `measure`, it counts rows. `date` is none unless the question goes by dates, as
// it does if it has a `period`.
pub data Question {
  shape: Shape = :headline,
  measure: Text?,
  summary: Summary,
  date: Text? = none,
  filter: Filter? = none,
  period: Period? = none,
  // With the same dates a year earlier.
  is_compared: Bool = false,
}

pub fn Question.category(self) -> Text? {
  if @shape is :ranking(ranking) { ranking.category } else { none }
}

pub fn Question.step(self) -> Grain? {
  if @shape is :trend(trend) { trend.step } else { none }
}

pub fn Question.has_shares(self) -> Bool {
  @shape is :ranking(ranking) and ranking.chart == :shares
}

pub fn Question.has_running_total(self) -> Bool {
  @shape is :trend(trend) and trend.chart == :running_total
}

pub fn Question.is_total_of_rows(self) -> Bool { @measure is none and @summary == :total }

pub fn Question.follows_year(self) -> Bool { @period is some(:year_to_date | :last_full_year) }

pub fn Question.names(self, column: Str) -> Bool {
  @measure == column or @date == column or @category() == column or @filter?.column == column
}

pub Summary is Json
pub RankingChart is Json
pub TrendChart is Json
pub Ranking is Json
pub Trend is Json
pub Shape is Json
pub FilterMode is Json
pub FilterV1 is Json

pub Filter is Json {
  version = 2
  fn upgrade(take old: FilterV1) -> Filter { Filter(old.column, [old.value]) }
}

pub Question is Json
