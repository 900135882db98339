// Checks which blocks are refused against a plain model, on small tables full of similar rows.
import ../samples { dataset_of, dataset_with_roles }
import ./roles { Kind, Role }
import ../rules/figures
import ../rules/questions { Filter, Question, Ranking, Shape, Trend }
import ../rules/refusals { Refusal }

type Bit = Int where 0 <= it <= 1
data Line { month: Bit, ward: Bit, site: Bit, opened: Bit, visits: Bit, people: Bit? }
type Lines = List<Line> where 1 <= it.size <= 8

fn Line.text(self) -> Text {
  people = if @people is some(number) { "{number}" } else { "" }
  "2026-0{@month + 1},W{@ward},{@site},199{@opened}-05-04,{@visits},{people}"
}

fn is_double(a: Line, b: Line, is_ward_a_category: Bool) -> Bool {
  if a.month != b.month or is_ward_a_category and a.ward != b.ward { return false }
  a.opened != b.opened or a.ward == b.ward and a.site == b.site
}

// `is_used` picks out the lines that the question should use.
fn expect_verdict(lines: [Line], ward_kind: Kind, question: Question, is_used: fn(Line) -> Bool) {
  text = "Month,Ward,Site ID,Opened on,Visits,People\n{lines.map(it => it.text()).join("\n")}"
  dataset = dataset_with_roles(text, [
    ("Ward", Role { kind: ward_kind }),
    ("Opened on", Role { kind: :other }),
    ("Visits", Role { kind: :count }),
    // The guess that a value was copied across wards has its own refusal, and its own tests.
    ("People", Role { kind: :snapshot, is_equal_by_chance: true }),
  ])

  var expected = List<Refusal>()
  for later, b in lines {
    for earlier, a in lines[..later] {
      if is_used(a) and is_used(b) and is_double(a, b, ward_kind == :category) {
        expected.push(:snapshot_doubled("People", earlier, later))
      }
    }
  }

  given = figures.answer(dataset, question) catch refusal {
    expect expected.has(refusal)
    return
  }

  expect expected == [] and given.used_count() == lines.count(it => is_used(it))
}

test "a block is refused just when two of its rows are a double" (lines: Lines) {
  latest = Question { measure: "People", summary: :latest, date: "Month" }
  average = Question { ..latest, summary: :average }
  by_month = Question { ..latest, shape: :trend(Trend { step: :month }) }
  last = lines.filter(it => it.people is not none).map(it => it.month).max()
  for kind in [Kind.category, :other] {
    expect_verdict(lines, kind, latest, it => it.people is not none and it.month == last)
    expect_verdict(lines, kind, average, it => it.people is not none)
    expect_verdict(lines, kind, by_month, it => it.people is not none)
  }

  ranked = Question { ..average, shape: :ranking(Ranking { category: "Ward" }) }
  expect_verdict(lines, :category, ranked, it => it.people is not none)
  filtered = Question { ..average, filter: Filter("Ward", ["W1"]) }
  expect_verdict(lines, :category, filtered, it => it.people is not none and it.ward == 1)
}

test "a date is the same however it's spelled" {
  text = "Month,Shelter ID,Capacity\n2026-03,11,40\nMarch 2026,12,25"
  question = Question { measure: "Capacity", summary: :latest, date: "Month" }
  expect figures.answer(dataset_of(text), question).used_count() == 2
  expect figures.answer(dataset_of(text.replace("12", "11")), question) fails :snapshot_doubled(
    "Capacity",
    0,
    1,
  )
}

test "an id doesn't tell rows apart if a column of dates differs, however that's marked" (
  kind: Kind,
) {
  (name, first, second) = each(
    ("Month", "Jan", "Feb"),
    ("Month", "1", "2"),
    ("Month Number", "1", "2"),
    ("week_of_year", "14", "15"),
    ("Counted", "2026-01-31", "2026-02-28"),
  )

  text =
    "Row ID,Year,{name},Branch,Cardholders\n1,2026,{first},Central,5\n2,2026,{second},Central,6"
  question = Question { measure: "Cardholders", summary: :latest, date: "Year" }
  expected: Refusal = if kind is :category | :date {
    :divided_date("Cardholders", "Year", name)
  } else {
    :snapshot_doubled("Cardholders", 0, 1)
  }

  expect figures.answer(dataset_of(text, [(name, kind)]), question) fails refusal
    and refusal == expected
}

test "a count isn't taken for dates just for a word in its name, or for being near 2000" {
  text = "Month,Shelter ID,Day passes,Visits,Capacity\n2026-03,11,1,1990,40\n2026-03,12,2,2010,25"
  question = Question { measure: "Capacity", summary: :latest, date: "Month" }
  expect figures.answer(dataset_of(text), question).used_count() == 2
}
