// What an editor says about each column. Everything that the builder allows follows from this.
import json { Json }

pub table Kind | label: Str | meaning: Str {
  category     | "Category" | "Names that rows can be grouped by"
  date         | "Date"     | "When each row applies"
  count        | "Count"    | "An amount that builds up, so that rows can be added"
  snapshot     | "Snapshot" | "A level on a date, such as a population"
  rate         | "Rate"     | "One column divided by another"
  other        | "Other"    | "Ids, notes and anything else that isn't summarized"
}

// What a rate is multiplied by.
pub table Per      | factor: Int | label: Str {
  one              | 1           | "a plain ratio"
  hundred          | 100         | "a percentage"
  thousand         | 1000        | "per 1,000"
  ten_thousand     | 10_000      | "per 10,000"
  hundred_thousand | 100_000     | "per 100,000"
}

// Fields that only one kind uses are kept for every kind, so that a wrong click doesn't lose them.
pub data Role {
  kind: Kind,
  // A currency sign, or a word.
  unit: Text = "",
  // For any kind but a date: whether she says that it's a time, or instead a fact about each thing.
  // With none, the builder's guess stands.
  is_time: Bool? = none,
  // For a date.
  is_day_first: Bool = false,
  // For a snapshot that looks as if it's repeated, but where each row really has its own value.
  is_equal_by_chance: Bool = false,
  // For a snapshot: the columns that together name the thing that it's a level of, if she has said.
  level_of: List<Text> = [],
  // For a rate.
  numerator: Text? = none,
  denominator: Text? = none,
  per: Per = :hundred,
  // The values that she has marked as totals, and the ones that the builder is wrong to take for
  // totals. These hold whatever the column's kind.
  totals: List<Text> = [],
  not_totals: List<Text> = [],
}

pub fn Role.is_called_time(self) -> Bool { @is_time == true and @kind != :date }

pub Kind is Json
pub Per is Json
pub Role is Json
