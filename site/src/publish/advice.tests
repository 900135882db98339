// Follows the dictionary's advice as a reader would, and checks it against the builder's refusals.
import random
import ../rules/questions { Question }
import ../samples { dataset_with_roles }
import ../table/datasets { Dataset }
import ../table/pairs
import ../table/roles { Kind, Role }
import ./dictionary
import ./reports

const names: List<Text> = ["Year", "Term", "Ward", "Offense", "Site ID"]

// The builder takes Term for a time if its cells are seasons or months, and not if they're rounds.
const terms: List<List<Text>> = [["Spring", "Fall"], ["2026-01", "2026-06"], ["First", "Second"]]

// In half of the tables each ward has one population, so that it may seem to be repeated.
fn draw_text(edit rng: random.Rng, has_year: Bool) -> Text {
  values: List<List<Text>> = [
    if has_year { ["2026", "2025", ""] } else { [""] },
    terms[rng.below(3)],
    ["North", "South", "Total"],
    ["Theft", "Fraud"],
    ["1", "2"],
  ]

  counts = values.map(own => 1 + rng.below(own.size))
  is_copied = rng.below(2) == 0
  var text = "{names.join(",")},Cases,Rate,Population"
  for row in 0..1 + rng.below(7) {
    cells = List.filled_by(names.size, at => values[at][rng.below(counts[at])])
    population = if is_copied { "{values[2].find(cells[2]) else 0}1" } else { "{row}1" }
    text.add("\n{cells.join(",")},1,1,{if rng.below(8) == 0 { "" } else { population }}")
  }

  text
}

fn draw_dataset(seed: u32) -> Dataset {
  var rng = random.new(seed)
  has_year = rng.below(4) > 0
  text = draw_text(edit rng, has_year)
  term = Role {
    kind: [Kind.category, :category, :date, :other][rng.below(4)],
    is_time: [none, none, some(true), some(false)][rng.below(4)],
  }

  population = Role {
    kind: :snapshot,
    level_of: if rng.below(4) == 0 { ["Ward"] } else { [] },
    is_equal_by_chance: rng.below(4) == 0,
  }

  dataset_with_roles(text.replace("Year", if has_year { "Year" } else { "Notes" }), [
    ("Year", Role { kind: :date }),
    ("Term", term),
    ("Ward", Role { kind: :category }),
    ("Offense", Role { kind: :category }),
    ("Site ID", Role { kind: :other }),
    ("Cases", Role { kind: :count }),
    ("Rate", Role { kind: :rate, numerator: "Cases", denominator: "Population" }),
    ("Population", population),
  ])
}

// What a reader takes from the advice on Population, or on its rate.
data Advice { text: Text, warns: Bool, never_across: List<Text> }

fn read_advice(dataset: Dataset, name: Str) -> Advice {
  text = dictionary.entry_for(dataset, dataset.field(name) else panic("it's drawn")).usage
  bans = text.split_text(". ").filter(it => it.contains(" across ") or it.starts_with("Repeated"))
  Advice {
    text,
    warns: text.contains("may be the same thing"),
    never_across: names.filter(column => bans.any(ban => ban.contains(column))),
  }
}

// Whether a reader would add two rows that he takes to have one date.
fn Advice.allows(self, dataset: Dataset, a: Int, b: Int) -> Bool {
  not @warns
    and dataset.fields.all(it => it.cells[a] == it.cells[b] or not @never_across.has(it.name))
}

// The sums of all of Population's rows: one for each way of dating them, with its Date's position.
fn sums_of(dataset: Dataset) -> List<(Size?, reports.Outcome)> {
  dates: List<Text?> = dataset.names_of(:date).map(name => some(name))
  (if dates.is_empty() { [none] } else { dates }).map(date => {
    question = Question { measure: "Population", summary: :average, date }
    at = dataset.fields.find_where(field => field.name == date)
    (at, reports.outcome_of(dataset, :question(question)))
  })
}

test "the advice on a snapshot or its rate rules out whatever the builder refuses" (seed: u32) {
  dataset = draw_dataset(seed)
  advice = read_advice(dataset, each("Population", "Rate"))
  for (_, outcome) in sums_of(dataset) {
    :broken(:refused(refusal)) = outcome else continue
    match refusal {
      :divided_date(_, _, column) | :snapshot_repeated(_, column) | :across_time(_, column, _, _) =>
        expect advice.never_across.has(column)
      :snapshot_doubled(_, _, _) | :counted_twice(_, _, _, _) => expect advice.warns
      else => expect refusal == :no_date and advice.never_across.has("Term")
    }
  }
}

// A refusal gives only its first reason, so this tries every pair.
test "a reader adds no two rows that may be the same thing" (seed: u32) {
  dataset = draw_dataset(seed)
  advice = read_advice(dataset, each("Population", "Rate"))
  population = dataset.fields.last() else panic("it's drawn")
  for (date, _) in sums_of(dataset) {
    rows = List
      .filled_by(dataset.row_count, row => row)
      .filter(
        row => population.amount(row) is not none
          and not dataset.total_lines.has(row)
          and (if date is some(at) { dataset.fields[at].date(row) is not none } else { true })
      )
    for a in rows {
      for b in rows.filter(b => b > a and advice.allows(dataset, a, b)) {
        expect pairs.find_double(dataset.fields, date, [a, b]) is none
        expect pairs.find_same_thing(dataset.fields, date, population.role.level_of, [a, b]) is none
      }
    }
  }
}

test "a snapshot is said to be addable just when the builder adds it" (seed: u32) {
  dataset = draw_dataset(seed)
  advice = read_advice(dataset, "Population")
  outcomes = sums_of(dataset).map(it => it.1)

  // A time that the advice names needn't stop the rest from being added, though it may hide a
  // reason that does.
  refusals = outcomes.filter_map(it => if it is :broken(:refused(why)) { why } else { none })
  is_added = refusals.all(it => it is :divided_date(_, _, _) | :across_time(_, _, _, _))
    and refusals.count(it => it is :divided_date(_, _, _)) < outcomes.size
  expect advice.text.contains("May be added") == (is_added and not advice.warns)
  if refusals.is_empty() { expect not advice.warns }
}
