// The reasons that a table can't answer a question, and how each is explained to the editor.
import ../table/dates { Grain }
import ../table/roles { Kind }
import ../table/settings { Setting }

pub type Refusal =
  | vanished(column: Text)
  | setting_lost(column: Text, setting: Setting)
  | wrong_kind(column: Text, needed: Kind)
  | not_a_number(column: Text, kind: Kind)
  | not_a_rate
  | rows_averaged
  | rate_added(rate: Text)
  | rate_averaged(rate: Text)
  | rate_lacks_parts(rate: Text)
  | unfit_part(rate: Text, part: Text)
  | snapshot_added(snapshot: Text)
  | snapshot_in_rate(rate: Text, snapshot: Text)
  | snapshot_repeated(snapshot: Text, category: Text)
  | snapshot_doubled(snapshot: Text, row: Int, other_row: Int)
  | counted_twice(snapshot: Text, level_of: List<Text>, row: Int, other_row: Int)
  | across_time(snapshot: Text, time: Text, row: Int, other_row: Int)
  | no_date
  | divided_date(snapshot: Text, date: Text, other: Text)
  | step_too_short(date: Text, grain: Grain)
  | no_readable_date(date: Text)
  | period_cuts(date: Text, grain: Grain)
  | period_of_divided(date: Text, other: Text)
  | shape_compared
  | long_period_compared
  | no_whole
  | negative_shares(column: Text)
  | nothing_accumulates

pub fn Refusal.explanation(self) -> Text {
  match self {
    :vanished(column) => "“{column}” is no longer in the table."
    :setting_lost(column, setting) => {
      harm = match setting {
        :totals => "its values showed which rows are totals"
        :time => "it's a time that no snapshot may be added across"
        :level(snapshot) => "“{snapshot}” is a level of it"
      }

      "“{column}” is no longer in the table, and {harm}. Reassign it, or clear that setting."
    }
    :wrong_kind(column, needed) => "“{column}” isn't marked as a {needed.name}."
    :not_a_number(column, :date) => "“{column}” holds dates, which can't be added or averaged."
    :not_a_number(column, _) => "“{column}” holds labels, which can't be added or averaged."
    :not_a_rate => "Only a rate has a numerator and a denominator to combine."
    :rows_averaged => "Each row counts as one, so the average would always be 1."
    :rate_added(rate) => "“{rate}” is a rate, and rates don't add up: 60% and 70% don't make 130%."
    :rate_averaged(_) => "An average of rates gives a row of 10 as much weight as a row of 10,000."
    :rate_lacks_parts(rate) =>
      "“{rate}” can't be combined until it has a numerator and a denominator, under Columns."
    :unfit_part(rate, part) => "“{rate}” is made from “{part}”, which isn't a count or a snapshot."
    :snapshot_added(snapshot) => "“{snapshot}” is a snapshot. Adding it across dates would count the same things again at each."
    :snapshot_in_rate(_, snapshot) => "This would add “{snapshot}”, a snapshot, across dates."
    :snapshot_repeated(snapshot, category) => "“{snapshot}” is repeated for each “{category}”, so adding it would count it several times. Keep only the rows of one “{category}”."
    :snapshot_doubled(snapshot, row, other_row) => "“{snapshot}” would be added over rows {row + 1} and {other_row + 1}, which may be the same thing counted twice. Mark the column that tells them apart as a Category, put the whole date in one column, or remove the repeated row."
    :counted_twice(snapshot, level_of, row, other_row) => {
      columns = level_of.map(name => "“{name}”").join(" and ")
      "“{snapshot}” is a level of {columns}, and would be counted twice, since rows {numbers_of(row, other_row)} have the same {columns}. Add a filter that keeps only one of them."
    }
    :across_time(snapshot, time, row, other_row) => "“{snapshot}” would be added across “{time}”, which is a time, since rows {numbers_of(row, other_row)} differ in it."
    :no_date => "This needs a column that's marked as a date."
    :divided_date(snapshot, date, other) =>
      "Rows with one “{date}” differ in “{other}”, so “{snapshot}” would be added across dates."
    :step_too_short(date, grain) => "“{date}” is only given to the {grain.noun}."
    :no_readable_date(date) => "“{date}” has no date to reckon a period from."
    :period_cuts(date, grain) =>
      "“{date}” is only given to the {grain.noun}, and this period would cut through one."
    :period_of_divided(date, other) => "Rows with one “{date}” differ in “{other}”, so “{date}” doesn't show which dates they cover. Put the whole date in one column, or say under Columns that “{other}” isn't a time."
    :shape_compared => "Only a headline or bars can be compared with a year earlier."
    :long_period_compared => "Only a period of at most 12 months can be compared with a year earlier, or the two would overlap."
    :no_whole => "Rates and averages aren't parts of a whole, so they have no shares."
    :negative_shares(column) => "“{column}” has negative values, which can't be shares of a whole."
    :nothing_accumulates => "Only the totals of a count build up from one date to the next."
  }
}

fn numbers_of(row: Int, other_row: Int) -> Text {
  "{min(row, other_row) + 1} and {max(row, other_row) + 1}"
}
