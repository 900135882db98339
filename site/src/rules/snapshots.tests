// Checks that what the editor says of a snapshot refuses just the blocks that it should, and
// changes no other.
import ../samples { dataset_with_roles }
import ../table/roles { Role }
import ./figures { Answer }
import ./questions { Filter, Ranking, Shape, Summary, Trend }
import ./refusals { Refusal }

type Bit = Int where 0 <= it <= 1
data Line { year: Bit, labels: [Bit; 3], people: Bit? }
type Lines = List<Line> where 1 <= it.size <= 6

const label_names: List<Text> = ["Ward", "Offense", "Site"]

// Each row has an id, so that none is a double.
fn read_lines(lines: [Line], is_dated: Bool, said: [(Str, Role)], site: Str = "Site") -> Dataset {
  var text = "ID,Ward,Offense,{site},Staff,People,Rate{if is_dated { ",Year" } else { "" }}"
  for at, line in lines {
    people = if line.people is some(number) { "{number + 1}" } else { "" }
    year = if is_dated { ",202{line.year}" } else { "" }
    text.add("\n{at},{line.labels.map(it => "L{it}").join(",")},{at},{people},7{year}")
  }

  rate = Role { kind: :rate, numerator: "Staff", denominator: "People" }
  var known = [("Site", Role { kind: :other }), ("Rate", rate)].list()
  known.extend([("Staff", level_of([])), ("People", level_of([]))])
  dataset_with_roles(text, known + said)
}

fn level_of(names: [Text]) -> Role {
  Role { kind: :snapshot, is_equal_by_chance: true, level_of: names }
}

fn all_questions(is_dated: Bool) -> List<Question> {
  by_ward = Ranking { category: "Ward" }
  shapes = [
    Shape.headline,
    :trend(Trend { step: :year }),
    :ranking(by_ward),
    :ranking(Ranking { ..by_ward, places: 1 }),
    :ranking(Ranking { ..by_ward, chart: :shares }),
  ]

  date: Text? = if is_dated { "Year" } else { none }
  shapes.flat_map(shape => Summary.all.flat_map(summary => [
    Question { shape, measure: "People", summary, date },
    Question { shape, measure: "Rate", summary, date },
    Question { shape, measure: "Rate", summary, date, filter: Filter("Offense", ["L0"]) },
  ]))
}

// The pairs of rows that an answer adds together, each with the earlier row first.
fn pairs_in(question: Question, answer: Answer) -> List<(Int, Int)> {
  var sums = answer.figures.map(figure => figure.readings.map(it => Int(it.row)))
  if question.has_shares() { sums = [sums.flatten()] }
  sums.flat_map(rows => rows.flat_map(a => rows.filter(b => a < b).map(b => (a, b))))
}

fn is_answered(dataset: Dataset, question: Question) -> Bool {
  _ = figures.answer(dataset, question) catch _ { return false }
  true
}

test "a level refuses just the blocks that would add one thing twice" (
  lines: Lines,
  is_dated: Bool,
  of_people: [Bool; 3],
  of_staff: [Bool; 3],
) {
  levels = [("People", of_people), ("Staff", of_staff)].map(
    ((name, picks)) => (name, [0, 1, 2].filter(at => picks[at]))
  )
  plain = read_lines(lines, is_dated, [])
  dataset = read_lines(
    lines,
    is_dated,
    levels.map(((name, columns)) => (name, level_of(columns.map(at => label_names[at])))),
  )

  for question in all_questions(is_dated) {
    before = figures.answer(plain, question) catch _ {
      expect not is_answered(dataset, question)
      continue
    }

    var expected = List<Refusal>()
    for (name, columns) in levels {
      if columns.is_empty() or name == "Staff" and question.measure == "People" { continue }
      for (a, b) in pairs_in(question, before) {
        if is_dated and lines[a].year != lines[b].year { continue }
        if columns.all(at => lines[a].labels[at] == lines[b].labels[at]) {
          names = columns.map(at => label_names[at])
          expected.extend([:counted_twice(name, names, a, b), :counted_twice(name, names, b, a)])
        }
      }
    }

    after = figures.answer(dataset, question) catch refusal {
      expect expected.has(refusal)
      continue
    }

    expect expected == [] and after == before
  }
}

test "a column that's called a time is treated as a recognized one, and is never added across" (
  lines: Lines,
  is_dated: Bool,
  is_category: Bool,
) {
  role = Role { kind: if is_category { :category } else { :other } }
  dataset = read_lines(lines, is_dated, [("Site", Role { ..role, is_time: true })])
  recognized = read_lines(lines, is_dated, [("Day", role)], site: "Day")
  for question in all_questions(is_dated) {
    before = figures.answer(recognized, question) catch _ {
      expect not is_answered(dataset, question)
      continue
    }

    across = pairs_in(question, before).filter(
      ((a, b)) => lines[a].year == lines[b].year and lines[a].labels[2] != lines[b].labels[2]
    )
    expect is_answered(dataset, question) == across.is_empty()
    if across.is_empty() { expect figures.answer(dataset, question) == before }
  }
}

test "rows that differ in a fact are added just when another Category tells them apart" (
  lines: Lines,
  is_dated: Bool,
  kind: roles.Kind,
) {
  if kind == :date { return }
  dataset = read_lines(lines, is_dated, [("Day", Role { kind, is_time: false })], site: "Day")
  plain = read_lines(lines, is_dated, [])
  expect dataset.has_dates() == is_dated
  for question in all_questions(is_dated) {
    before = figures.answer(plain, question) catch _ {
      expect not is_answered(dataset, question)
      continue
    }

    used = before.figures.flat_map(figure => figure.readings.map(it => lines[it.row]))
    has_unclear_pair = used.any(
      a => used.any(
        b => (a.year == b.year or not is_dated)
          and a.labels[..2] == b.labels[..2]
          and a.labels[2] != b.labels[2]
      )
    )
    expect is_answered(dataset, question) == not has_unclear_pair
    if not has_unclear_pair { expect figures.answer(dataset, question) == before }
  }
}
