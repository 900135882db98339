// Checks headlines, rankings and trends against a plain model, from the text that's pasted to the
// points that are drawn. The model is written from README.md, and shares no code with the builder.
import random
import time
import ./reports { Report }
import ./series { Series }
import ../rules/figures { Fraction }
import ../rules/periods { Period }
import ../rules/questions { Filter, Question, Ranking, Shape, Summary, Trend }
import ../rules/readings { Omission }
import ../samples { dataset_with_roles }
import ../table/roles { Role }

// In order of time. Some share a day, a month, a quarter or a year, and March has no rows. `stamp`
// is the date as YYYYMMDD.
table Day       | cell: Str          | stamp: Int | day: Str      | month: Str | quarter: Str | year: Str {
  old_february  | "2023-02-28"       | 20230228   | "28 Feb 2023" | "Feb 2023" | "Q1 2023"    | "2023"
  old_december  | "2023-12-30"       | 20231230   | "30 Dec 2023" | "Dec 2023" | "Q4 2023"    | "2023"
  leap_january  | "2024-01-31"       | 20240131   | "31 Jan 2024" | "Jan 2024" | "Q1 2024"    | "2024"
  leap_eve      | "2024-02-28"       | 20240228   | "28 Feb 2024" | "Feb 2024" | "Q1 2024"    | "2024"
  leap_day      | "2024-02-29 12:00" | 20240229   | "29 Feb 2024" | "Feb 2024" | "Q1 2024"    | "2024"
  leap_december | "2024-12-31"       | 20241231   | "31 Dec 2024" | "Dec 2024" | "Q4 2024"    | "2024"
  last_january  | "2025-01-05 17:00" | 20250105   | "5 Jan 2025"  | "Jan 2025" | "Q1 2025"    | "2025"
  last_february | "2025-02-10"       | 20250210   | "10 Feb 2025" | "Feb 2025" | "Q1 2025"    | "2025"
  month_end     | "2025-02-28"       | 20250228   | "28 Feb 2025" | "Feb 2025" | "Q1 2025"    | "2025"
  last_april    | "2025-04-01 23:59" | 20250401   | "1 Apr 2025"  | "Apr 2025" | "Q2 2025"    | "2025"
  day_after     | "2025-04-02"       | 20250402   | "2 Apr 2025"  | "Apr 2025" | "Q2 2025"    | "2025"
  december      | "2025-12-31"       | 20251231   | "31 Dec 2025" | "Dec 2025" | "Q4 2025"    | "2025"
  morning       | "2026-01-05 09:00" | 20260105   | "5 Jan 2026"  | "Jan 2026" | "Q1 2026"    | "2026"
  evening       | "2026-01-05 17:00" | 20260105   | "5 Jan 2026"  | "Jan 2026" | "Q1 2026"    | "2026"
  january       | "1/20/2026"        | 20260120   | "20 Jan 2026" | "Jan 2026" | "Q1 2026"    | "2026"
  february      | "2026-02-10"       | 20260210   | "10 Feb 2026" | "Feb 2026" | "Q1 2026"    | "2026"
  april         | "2026-04-01"       | 20260401   | "1 Apr 2026"  | "Apr 2026" | "Q2 2026"    | "2026"
}

fn month_of(stamp: Int) -> Int { stamp / 100 % 100 }

fn is_month_end(stamp: Int) -> Bool {
  february = if stamp / 10_000 % 4 == 0 { 29 } else { 28 }
  stamp % 100 == [31, february, 31, 30, 31, 30, 31, 31, 30, 31, 30, 31][month_of(stamp) - 1]
}

fn month_before(stamp: Int) -> Int {
  if month_of(stamp) == 1 { stamp - 10_000 + 1100 } else { stamp - 100 }
}

// The first and last stamps of a period, found by stepping back from the table's date. Day 99 ends
// any month.
fn stamps_of(period: Period, latest: Int, year_start: Int) -> (Int, Int) {
  var last = if is_month_end(latest) { latest / 100 * 100 + 99 } else { latest }
  while period == :last_full_year
      and not (last % 100 == 99 and month_of(last) % 12 + 1 == year_start) {
    last = month_before(last) / 100 * 100 + 99
  }

  var first = last / 100 * 100 + 1
  if period is :last_months(count) {
    for _ in 1..count { first = month_before(first) }
  } else {
    while month_of(first) != year_start { first = month_before(first) }
  }

  (first, last)
}

type Cell<T> = filled(T) | blank | junk

fn Cell.value<T: Copy>(self) -> T? {
  if self is :filled(it) { it } else { none }
}

fn Cell.text(self, write: fn(T) -> Text) -> Text {
  match self {
    :filled(it) => write(it)
    :blank => ""
    :junk => "n/a"
  }
}

fn Cell.fault(self, column: Str) -> Omission? {
  match self {
    :filled(_) => none
    :blank => :blank(column)
    :junk => :unreadable(column)
  }
}

// `number` counts from 1, and is the line's id too, so that no two lines with a date are a double.
// Only `fixed` can be negative.
data Line {
  number: Int,
  has_id: Bool = true,
  day: Cell<Day>,
  ward: Text,
  shift: Text,
  asked: Cell<Int>,
  fixed: Cell<Int>,
  people: Cell<Int>,
}

// Generated lists are too short to fill a ring, so a table is drawn from a seed. Its first line has
// a date and a ward, so that the builder can tell what those columns hold.
fn draw_lines(seed: u32, has_period: Bool) -> List<Line> {
  var rng = random.new(seed), lines = List<Line>()
  (ward_count, day_count, least) = (1 + rng.below(12), 1 + rng.below(6), -rng.below(2))
  days = if has_period { draw_years(edit rng) } else { Day.all.last_items(day_count).list() }
  for number in 1..=1 + rng.below(30) {
    day = days[days.size - 1 - rng.below(days.size)]
    ward = Text("W{Char(u8('a' + rng.below(ward_count)))}")
    lines.push(Line {
      number,
      day: if number == 1 { :filled(day) } else { spoil(day, rng.below(12)) },
      ward: if number == 1 { ward } else { ["", "Total"].get(rng.below(15)) else ward },
      shift: ["", "Day", "Day", "Day", "Night"][rng.below(5)],
      asked: spoil(rng.below(4), rng.below(12)),
      fixed: spoil(least + rng.below(4), rng.below(12)),
      people: spoil(rng.below(4), rng.below(12)),
    })
  }

  lines
}

// Ends half of the tables with a line or two that may add up the rest, and may have one label.
fn draw_ending(seed: u32, take lines: List<Line>, totals: [Text]) -> List<Line> {
  var rng = random.new(Int(seed) + 2)
  for _ in 0..[0, 0, 0, 1, 1, 2][rng.below(6)] {
    counted = lines.filter(line => not totals.has(line.ward))
    amounts = List.filled_by(3, at => {
      sum = counted.sum(line => line.amounts()[at].value() else 0)
      spoil(sum + rng.below(2), rng.below(6))
    })

    label = rng.below(12)
    lines.push(Line {
      number: lines.size + 1,
      has_id: label == 0,
      day: if label == 1 { :junk } else { :blank },
      ward: if label == 2 { "Wa" } else { "" },
      shift: "",
      asked: amounts[0],
      fixed: amounts[1],
      people: amounts[2],
    })
  }

  lines
}

fn Line.amounts(self) -> List<Cell<Int>> { [@asked, @fixed, @people] }
fn Line.has_label(self) -> Bool { @has_id or @day is not :blank or @ward != "" or @shift != "" }

// The number of the last line, if it's a total line though nothing in it says so.
fn unlabeled_sum(lines: [Line], totals: [Text]) -> Int? {
  [.., above, last] = lines else return none
  if last.has_label() or not above.has_label() { return none }
  others = lines.filter(line => line.number != last.number and not totals.has(line.ward))
  for at, cell in last.amounts() {
    numbers = others.filter_map(line => line.amounts()[at].value())
    if numbers.size >= 2 and numbers.sum() != 0 and cell.value() == numbers.sum() {
      return last.number
    }
  }

  none
}

// The days of a few months of the year, up to some day, so that two years often have the same ones.
fn draw_years(edit rng: random.Rng) -> List<Day> {
  last = Day.all[rng.below(Day.all.size)]
  months = [last, Day.all[rng.below(Day.all.size)]].map(day => month_of(day.stamp))
  Day.all.filter(day => Int(day) <= Int(last) and months.has(month_of(day.stamp)))
}

fn spoil<T>(take value: T, luck: Int) -> Cell<T> {
  match luck {
    0 => :blank
    1 => :junk
    else => :filled(value)
  }
}

// The rates' own cells are wrong, since they mustn't be used.
fn Line.text(self) -> Text {
  numbers = @amounts().map(cell => cell.text(it => "{it}")).join(",")
  id = if @has_id { "{@number}" } else { "" }
  "{@day.text(it => Text(it.cell))},{@ward},{@shift},{numbers},7%,7,{id}"
}

// What can be measured, and the summaries that README.md's table gives it.
table Measure | column: Text? | allowed: List<Summary> {
  rows        | none          | [:total, :latest]
  asked       | "Asked"       | [:total, :latest, :average]
  fixed       | "Fixed"       | [:total, :latest, :average]
  people      | "People"      | [:latest, :average]
  fixed_rate  | "Fixed rate"  | [:combined, :latest]
  per_person  | "Per 1000"    | [:latest]
}

// A filter by ward or by shift. `values` may have some that no line has.
data Sieve { is_by_ward: Bool, is_not: Bool, values: List<Text> }

fn draw_sieve(seed: u32) -> Sieve {
  var rng = random.new(Int(seed) + 1)
  (is_by_ward, is_not) = (rng.below(2) == 0, rng.below(2) == 0)
  offered: List<Text> = if is_by_ward {
    ["Wa", "Wb", "Wc", "Wd", "We", "Total"]
  } else {
    ["Day", "Day", "Night", "Dusk"]
  }

  values = List.filled_by(1 + rng.below(4), _ => offered[rng.below(offered.size)])
  Sieve { is_by_ward, is_not, values }
}

fn Sieve.stops(self, line: Line) -> Bool {
  cell = if @is_by_ward { line.ward } else { line.shift }
  if @is_not { @values.any(it => it == cell) } else { @values.all(it => it != cell) }
}

fn Sieve.filter(self) -> Filter {
  column = if @is_by_ward { "Ward" } else { "Shift" }
  Filter(column, @values, mode: if @is_not { :leave_out } else { :keep })
}

// `totals` are the wards that count as total lines, once the editor has had her say, and
// `stamps` the ends of the period.
data Ask {
  measure: Measure,
  summary: Summary,
  shape: Shape,
  sieve: Sieve?,
  totals: List<Text>,
  unlabeled_sum: Int?,
  stamps: (Int, Int)?,
  is_compared: Bool,
}

fn Ask.is_allowed(self, lines: [Line]) -> Bool {
  is_sum = @measure is not :fixed_rate | :per_person and @summary != :average
  has_negatives = @measure == :fixed and lines.any(line => (line.fixed.value() else 0) < 0)
  suits_chart = match @shape {
    :ranking(ranking) if ranking.chart == :shares => is_sum and not has_negatives
    :trend(trend) if trend.chart == :running_total => @summary == :total
    else => true
  }

  can_compare = (@shape == :headline or @shape is :ranking(it) and it.chart == :bars)
    and @stamps is some((first, last))
    and last - first < 10_000
  @measure.allowed.has(@summary) and suits_chart and (can_compare or not @is_compared)
}

// The label of the point that a line belongs to.
fn Ask.label(self, line: Line) -> Text? {
  match @shape {
    :headline => ""
    :ranking(_) => line.ward
    :trend(trend) => {
      day = try line.day.value()
      [day.day, day.month, day.quarter, day.year][Int(trend.step)]
    }
  }
}

// Why a line can't be used, going by that line alone.
fn Ask.objection(self, line: Line) -> Omission? {
  if @totals.has(line.ward) or @unlabeled_sum == line.number { return :total_line }
  if @stamps is some((first, last)) and line.day.value() is some(day) {
    if not first <= day.stamp <= last { return :outside_period }
  }

  if @sieve is some(sieve) and sieve.stops(line) { return :filtered_out }
  is_dated =
    @shape is :trend(_) or @summary == :latest or @measure == :people or @stamps is not none
  if is_dated and line.day.fault("Day") is some(fault) { return fault }
  if @shape is :ranking(_) and line.ward == "" { return :blank("Ward") }
  match @measure {
    :rows => none
    :asked => line.asked.fault("Asked")
    :fixed => line.fixed.fault("Fixed")
    :people => line.people.fault("People")
    :fixed_rate => line.fixed.fault("Fixed") else line.asked.fault("Asked")
    :per_person => line.asked.fault("Asked") else line.people.fault("People")
  }
}

fn Ask.omission(self, lines: [Line], line: Line) -> Omission? {
  own = @objection(line)
  if @summary != :latest or own is some(:total_line | :outside_period | :filtered_out) {
    return own
  }

  day = line.day.value() else return own
  has_later = lines.any(other => {
    is_rival = @shape is not :trend(_) or @label(other) == @label(line)
    is_rival and @objection(other) is none and other.day.value() is some(it) and Int(it) > Int(day)
  })

  if has_later { :earlier_date } else { own }
}

// A point's exact value is `top` over `bottom`, and it has none unless `bottom` is positive.
data Mark { label: Text, top: Int, bottom: Int }

fn Ask.mark(self, label: Str, own: [Line]) -> Mark {
  asked = own.sum(line => line.asked.value() else 0)
  fixed = own.sum(line => line.fixed.value() else 0)
  people = own.sum(line => line.people.value() else 0)
  days = Day.all.count(day => own.any(line => line.day.value() == day))
  (top, bottom) = match @measure {
    :rows => (own.size, 1)
    :asked => (asked, if @summary == :average { own.size } else { 1 })
    :fixed => (fixed, if @summary == :average { own.size } else { 1 })
    :people => (people, if @summary == :average { days } else { 1 })
    :fixed_rate => (100 * fixed, asked)
    :per_person => (1000 * asked, people)
  }

  Mark { label, top, bottom }
}

// The marks in the order that they're shown, before any are added together.
fn Ask.marks(self, used: [Line]) -> List<Mark> {
  by_time = used.sorted_by(line => Int(line.day.value() else Day.december))
  labels = Set.of(by_time.filter_map(line => @label(line))).keys()
  var marks = labels.map(label => @mark(label, used.filter(line => @label(line) == label)))
  :ranking(ranking) = @shape else return marks
  sign = if ranking.chart == :bars and ranking.is_lowest_first { -1 } else { 1 }
  marks.sort_with((a, b) => {
    lead = sign * (a.top * b.bottom - b.top * a.bottom)
    if (a.bottom > 0) != (b.bottom > 0) { return a.bottom > 0 }
    if a.bottom > 0 and lead != 0 { lead > 0 } else { a.label < b.label }
  })

  if ranking.chart == :bars { marks.truncate(ranking.places) }
  marks
}

fn Ask.points(self, marks: [Mark]) -> List<Mark> {
  match @shape {
    :trend(trend) if trend.chart == :running_total =>
      List.filled_by(marks.size, at => Mark { ..marks[at], top: marks[..=at].sum(it => it.top) })
    :ranking(ranking) if ranking.chart == :shares and marks.size > 7 => {
      rest = marks[6..]
      marks[..6] + [Mark { label: "{rest.size} others", top: rest.sum(it => it.top), bottom: 1 }]
    }
    else => marks
  }
}

fn Ask.year_earlier(self) -> Ask {
  Ask { ..self, stamps: @stamps.map(((first, last)) => (first - 10_000, last - 10_000)) }
}

// The months of the year that decide whether the point with this label can be compared.
fn Ask.months(self, lines: [Line], label: Str) -> List<Int> {
  counted = lines.filter(line => if @measure == :rows and @summary == :total {
    @objection(line) is not some(:total_line | :outside_period)
  } else {
    @omission(lines, line) is none and @label(line) == label
  })

  Set.of(counted.filter_map(line => line.day.value()).map(day => month_of(day.stamp)))
    .keys()
    .sorted()
}

// The mark that this one is compared with, unless it stands alone.
fn Ask.earlier_mark(self, lines: [Line], mark: Mark) -> Mark? {
  before = @year_earlier()
  own = lines.filter(line => before.omission(lines, line) is none and @label(line) == mark.label)
  earlier = before.mark(mark.label, own)
  has_same_months = @months(lines, mark.label) == before.months(lines, mark.label)
  if has_same_months and mark.bottom > 0 and earlier.bottom > 0 { earlier } else { none }
}

fn is_equal(value: Fraction?, top: Int, bottom: Int) -> Bool {
  if value is some(it) { bottom > 0 and it.top * bottom == it.bottom * top } else { bottom <= 0 }
}

fn expect_points(given: Series, wanted: [Mark], has_shares: Bool) {
  expect given.points.map(point => point.label) == wanted.map(mark => mark.label)
  for at, mark in wanted {
    point = given.points[at]
    expect is_equal(point.value, mark.top, mark.bottom)
    if has_shares {
      expect is_equal(given.share(point), 100 * mark.top, wanted.sum(it => it.top))
    }
  }
}

fn expect_rows(report: Report, reasons: [Omission?]) {
  var stated: List<Omission?> = reasons.map(_ => none)
  for rows in report.omitted {
    for number in rows.numbers { stated[number - 1] = rows.omission }
  }

  used = reasons.count(reason => reason is none)
  expect stated == reasons
  expect report.tally().starts_with("Used {used} of {reasons.size} row")
  expect report.tally().cut_text("Omitted ").1?.words().list()[0].trim_chars(ascii_set(".:"))
    == "{reasons.size - used}"
}

fn expect_outcome(outcome: reports.Outcome, lines: [Line], ask: Ask) {
  expect (outcome is :broken(:refused(_))) == not ask.is_allowed(lines)
  if not ask.is_allowed(lines) { return }

  marks = ask.marks(lines.filter(line => ask.omission(lines, line) is none))
  expect (outcome is :shown(_)) == marks.any(mark => mark.bottom > 0)
  :shown(report) = outcome else return
  :chart(_, series) = report.body else panic("a question is drawn as a chart")
  expect_points(series, ask.points(marks), ask.shape is :ranking(it) and it.chart == :shares)
  reasons: List<Omission?> = lines.map(line => {
    is_shown = marks.any(mark => mark.label == ask.label(line))
    ask.omission(lines, line) else if is_shown { none } else { :outranked }
  })

  expect (report.changes is not none) == ask.is_compared
  if ask.is_compared {
    expect_comparison(report, lines, ask, marks, reasons)
  } else {
    expect_rows(report, reasons)
  }
}

// `own_reasons` are what would be said of each line with no comparison.
fn expect_comparison(
  report: Report,
  lines: [Line],
  ask: Ask,
  marks: [Mark],
  own_reasons: [Omission?],
) {
  changes = report.changes else panic("it's compared")
  earlier = marks.map(mark => ask.earlier_mark(lines, mark))
  expect changes.all.size == marks.size
  for at, change in changes.all {
    past = earlier[at] else {
      expect change.earlier is none and change.text.starts_with("Not compared")
      continue
    }

    expect is_equal(change.earlier, past.top, past.bottom)
    lead = marks[at].top * past.bottom - past.top * marks[at].bottom
    expect change.text.starts_with(["Down ", "Unchanged ", "Up "][lead.clamp(-1, 1) + 1])
    expect change.text.contains("%)")
      == (lead != 0 and past.top > 0 and ask.measure is not :fixed_rate | :per_person)
  }

  reasons: List<Omission?> = lines.map(line => {
    own = own_reasons[line.number - 1]
    if own != :outside_period { return own }
    is_compared = earlier.any(it => it?.label == ask.label(line))
    ask.year_earlier().omission(lines, line) else if is_compared { none } else { :not_compared }
  })

  expect_rows(report, reasons)
  expect changes.numbers.sorted() == lines
    .map(it => it.number)
    .filter(it => reasons[it - 1] is none and own_reasons[it - 1] is not none)
}

// The wards that she marks, those that she unmarks, and the totals that this leaves.
const verdicts_on_totals: List<(List<Text>, List<Text>, List<Text>)> = [
  ([], [], ["Total"]),
  (["Wb"], [], ["Total", "Wb"]),
  ([], ["Total"], []),
  (["Wa", "Wc"], ["Total"], ["Wa", "Wc"]),
]

// Asks for every summary of every measure, in this shape.
fn expect_agreement(
  seed: u32,
  shape: Shape,
  is_filtered: Bool,
  period: Period? = none,
  year_start: time.Month = 1,
  is_compared: Bool = false,
) {
  (marked, unmarked, totals) = verdicts_on_totals[seed % 4]
  lines = draw_ending(seed, draw_lines(seed, period is not none), totals)
  header = "Day,Ward,Shift,Asked,Fixed,People,Fixed rate,Per 1000,Site ID"
  dataset = dataset_with_roles(
    "{header}\n{lines.map(line => line.text()).join("\n")}",
    [
      ("Day", Role { kind: :date }),
      ("Ward", Role { kind: :category, totals: marked, not_totals: unmarked }),
      ("Shift", Role { kind: :category }),
      ("Asked", Role { kind: :count }),
      ("Fixed", Role { kind: :count }),
      ("People", Role { kind: :snapshot, is_equal_by_chance: true }),
      ("Fixed rate", Role { kind: :rate, numerator: "Fixed", denominator: "Asked" }),
      ("Per 1000", Role { kind: :rate, numerator: "Asked", denominator: "People", per: :thousand }),
      ("Site ID", Role { kind: :other }),
    ],
    year_start: year_start,
  )

  latest = lines.filter(it => not totals.has(it.ward)).filter_map(it => it.day.value()?.stamp).max()
  stamps = period.map(it => stamps_of(it, latest else 20260101, year_start))

  sieve: Sieve? = if is_filtered { draw_sieve(seed) } else { none }
  for measure in Measure.all {
    for summary in Summary.all {
      question = Question {
        shape,
        measure: measure.column,
        summary,
        date: "Day",
        filter: sieve?.filter(),
        period,
        is_compared,
      }

      outcome = reports.outcome_of(dataset, :question(question))
      if period is not none and latest is none {
        expect outcome is :broken(:refused(_))
      } else {
        expect_outcome(outcome, lines, Ask {
          measure,
          summary,
          shape,
          sieve,
          totals,
          unlabeled_sum: unlabeled_sum(lines, totals),
          stamps,
          is_compared,
        })
      }
    }
  }
}

test "headlines agree with the model" (seed: u32, is_filtered: Bool) {
  expect_agreement(seed, :headline, is_filtered)
}

test "trends agree with the model" (seed: u32, trend: Trend, is_filtered: Bool) {
  expect_agreement(seed, :trend(trend), is_filtered)
}

test "bars agree with the model" (seed: u32, is_lowest_first: Bool, is_filtered: Bool) {
  ranking = Ranking { category: "Ward", places: 1 + seed % 5, is_lowest_first }
  expect_agreement(seed, :ranking(ranking), is_filtered)
}

test "shares agree with the model" (seed: u32, is_lowest_first: Bool, is_filtered: Bool) {
  ranking = Ranking { category: "Ward", chart: :shares, places: 2, is_lowest_first }
  expect_agreement(seed, :ranking(ranking), is_filtered)
}

fn by_ward(take shape: Shape) -> Shape {
  if edit shape is :ranking(ranking) { ranking.category = "Ward" }
  shape
}

test "blocks with a period agree with the model" (
  seed: u32,
  shape: Shape,
  is_filtered: Bool,
  period: Period,
  year_start: time.Month,
) {
  expect_agreement(seed, by_ward(shape), is_filtered, period: period, year_start: year_start)
}

test "comparisons agree with the model" (
  seed: u32,
  is_ranking: Bool,
  is_filtered: Bool,
  months: time.Month,
  year_start: time.Month,
) {
  bars = Ranking { category: "Ward", places: 1 + seed % 5, is_lowest_first: seed % 7 < 3 }
  shape: Shape = if is_ranking { :ranking(bars) } else { :headline }
  period = [Period.last_months(months), :year_to_date, :last_full_year][seed % 3]
  expect_agreement(
    seed,
    shape,
    is_filtered,
    period: period,
    year_start: year_start,
    is_compared: true,
  )
}

test "the model refuses the same comparisons" (seed: u32, shape: Shape, period: Period?) {
  expect_agreement(seed, by_ward(shape), false, period: period, is_compared: true)
}
