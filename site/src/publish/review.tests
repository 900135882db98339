import json
import time
import ../rules/periods { Period }
import ../rules/questions {
  Filter, FilterMode, Question, Ranking, Shape, Summary, Trend, TrendChart,
}
import ../samples { fifteen_months, three_wards, wards }
import ../table/dates { Grain }
import ../table/roles { Role }

const march = "{wards}\n2026-03,North,10,9,90%,1250,8.0\n2026-03,South,50,25,50%,4600,10.9"

// A page with one block, and the table that it shows.
data Desk { draft: Draft, table: Table }

fn Desk.new(text: Str, question: Question, caption: Str = "") -> Desk {
  table = tables.read_table(text)
  var draft = Draft.start(table)
  draft.add(:question(question))
  draft.blocks[0].caption = caption
  Desk { draft, table }
}

fn Desk.paste(edit self, text: Str) {
  next = tables.read_table(text)
  @draft = move_to(@draft, @table, next)
  @table = next
}

fn Desk.status(self) -> Status {
  block = @draft.blocks[0]
  status_of(block, reports.outcome_of(datasets.read_dataset(@table, @draft.roles), block.content))
}

// The status that it would have once these tables had been pasted in turn.
fn Desk.status_after(take self, pasted: [Text]) -> Status {
  for text in pasted { @paste(text) }
  @status()
}

fn wards_desk(shape: Shape, measure: Str, summary: Summary) -> Desk {
  Desk(wards, Question { shape, measure, summary, date: "Month" })
}

test "an ordinary new month needs no attention" {
  shape =
    each(Shape.headline, :ranking(Ranking { category: "Ward" }), :trend(Trend { step: :month }))
  expect wards_desk(shape, "Requests", :total).status_after([march]) == :ready
  expect wards_desk(shape, "Population", :latest).status_after([march]) == :ready
}

test "a new gap is noticed, even after a second paste, until a table mends it" {
  desk = wards_desk(:headline, "Population", :latest)
  faulty = march.replace("1250", "soon")
  notice = Status.to_check(["More rows can't be used than before: 1 with Population unreadable."])
  expect desk.status_after([faulty]) == notice
  expect desk.status_after([faulty, faulty]) == notice
  expect desk.status_after([faulty, march]) == :ready
}

test "a table of only the new month is noticed" {
  alone = "{wards.lines()[0]}\n2026-03,North,10,9,90%,1250,8.0"
  expect wards_desk(:headline, "Requests", :total).status_after([alone])
    == :to_check(["It uses 1 row, down from 6.", "It has gone from 400 to 10."])
}

test "a headline is noticed once it moves by more than a quarter" {
  desk = wards_desk(:headline, "Requests", :total)
  expect desk.status_after([wards.replace("170,", "270,")]) == :ready
  expect desk.status_after([wards.replace("170,", "271,")])
    == :to_check(["It has gone from 400 to 501."])
}

test "a ranking's new leader and new names are noticed" {
  desk = wards_desk(:ranking(Ranking { category: "Ward" }), "Requests", :total)
  expect desk.status_after([wards.replace("South", "Bay")]) == :to_check([
    "Bay is now first, in place of South.",
    "Newly shown: Bay.",
    "No longer shown: South.",
  ])
}

test "a revised figure is noticed, but a quarter that fills up isn't" {
  monthly = wards_desk(:trend(Trend { step: :month }), "Requests", :total)
  expect monthly.status_after([march.replace("170,85", "175,85")])
    == :to_check(["Feb 2026 has been revised from 200 to 205."])
  quarterly = Shape.trend(Trend { step: :quarter })
  expect wards_desk(quarterly, "Requests", :total).status_after([march]) == :ready
  expect wards_desk(quarterly, "Population", :latest).status_after([march]) == :ready
}

test "a caption is to be checked if the figures under it have changed" {
  var desk = wards_desk(:headline, "Requests", :total)
  desk.draft.blocks[0].caption = "Four hundred in all."
  expect desk.status_after([wards]) == :ready
  expect desk.status_after([march]) is :to_check([_])
}

test "a title is to be checked if the figures under it have changed" {
  var desk = wards_desk(:headline, "Requests", :total)
  desk.draft.blocks[0].title = "Four hundred requests"
  expect desk.status_after([march])
    == :to_check(["The figures have changed since you wrote its title. Is that still true?"])
}

test "a negative headline is judged by its size" {
  question = Question { measure: "Requests", summary: :total, date: "Month" }
  desk = Desk(wards.replace("170,", "-630,"), question)
  expect desk.status_after([wards.replace("170,", "-730,")]) == :ready
}

test "a month that drops off a trend is noticed, though as many rows are used" {
  monthly = wards_desk(:trend(Trend { step: :month }), "Requests", :total)
  expect monthly.status_after([wards.replace("2025-12", "2026-03")])
    == :to_check(["No longer shown: Dec 2025."])
}

test "a block stays broken for as long as its column is missing" {
  desk = wards_desk(:headline, "Population", :latest)
  renamed = march.replace("Population", "Residents")
  expect desk.status_after([renamed, renamed]) == :broken(:refused(:vanished("Population")))
  expect desk.status_after([renamed, march]) == :ready
}

test "the largest rate that a table can hold is compared with the next month's" {
  set_time_limit(120s)
  line = "\n999999999999999,0"
  header = "Cases,People,Rate\n0,0.000001"
  text = header + line.repeat((tables.max_bytes - header.size) / line.size)
  var desk = Desk(text, Question { measure: "Rate", summary: :combined })
  desk.draft.roles["Rate"] = Role {
    kind: :rate,
    numerator: "Cases",
    denominator: "People",
    per: :hundred_thousand,
  }

  expect desk.status_after(["{header}\n1,0"]) == :to_check([
    "It uses 2 rows, down from 166,666.",
    "It has gone from 16,666,499,999,999,983,333,500,000,000,000 to 100,000,000,000.",
  ])
}

const trees_by_month = Question {
  shape: :trend(Trend { step: :month }),
  measure: "Trees",
  summary: :total,
  date: "Day",
}

test "a revision to the last month is noticed in a table of days" {
  november = "Day,Trees\n2026-10-31,1\n2026-11-01,5\n2026-11-30,5"
  expect Desk(november, trees_by_month)
      .status_after(["{november.replace("01,5", "01,500")}\n2026-12-31,4"])
    == :to_check(["Nov 2026 has been revised from 10 to 505."])
}

type DayOfWinter = Int where 0 <= it < 90

test "a trend is flagged just when a month's figure changes and it has no later day" (
  first: DayOfWinter,
  rest: List<DayOfWinter>,
  revised: u8?,
  added: List<DayOfWinter>,
) {
  days = ([first] + rest).sorted()
  later = added.map(gap => days[days.size - 1] + 1 + gap)
  changed = revised.map(at => at % days.size)
  before = days.map(day => "\n{winter_day(day)},1").join("")
  after = List.filled_by(
    days.size,
    at => "\n{winter_day(days[at])},{if changed == at { 9 } else { 1 }}",
  ) + later.map(day => "\n{winter_day(day)},1")

  is_revised =
    changed is some(at) and later.all(day => winter_day(day).month != winter_day(days[at]).month)
  status = Desk("Day,Trees{before}", trees_by_month).status_after(["Day,Trees{after.join("")}"])
  expect (status is :to_check(_)) == is_revised
}

fn winter_day(number: Int) -> time.Date { time.Date.from_day_number(20_454 + number) }

table Trees | cell: Str {
  usual     | "100"
  more      | "110"
  far_more  | "1000"
  missing   | ""
}

fn Trees.text(self) -> Text { "Ward,Trees\nNorth,{@cell}" }

const all_trees = Question { measure: "Trees", summary: :total }

test "a caption that was written for a flagged figure is to be checked when that's corrected" {
  var desk = Desk(Trees.usual.text(), all_trees)
  desk.paste(Trees.far_more.text())
  desk.draft.blocks[0].caption = "A thousand trees."
  desk.paste(Trees.more.text())
  expect desk.status()
    == :to_check(["The figures have changed since you wrote its caption. Is that still true?"])
}

type Own = title | caption
type Move = paste(Trees) | write(Own) | empty(Own) | approve | reopen

fn Desk.write(edit self, own: Own, text: Text) {
  if own == :title { @draft.blocks[0].title = text } else { @draft.blocks[0].caption = text }
}

test "a title or a caption is ready only under the figure that it was written or approved for" (
  moves: List<Move>,
  starts_with: List<Own>,
) {
  var desk = Desk(Trees.usual.text(), all_trees)
  var current = Trees.usual
  var written_for = Map<Own, Trees>()
  for at, move in starts_with.map(own => Move.write(own)) + moves {
    match move {
      :paste(trees) => {
        desk.paste(trees.text())
        current = trees
      }
      :write(own) if desk.status() is not :broken(_) => {
        desk.write(own, "Words {at}")
        written_for[own] = current
      }
      :empty(own) => {
        desk.write(own, " ".repeat(at % 2))
        written_for.swap_remove(own)
      }
      :approve if desk.status() is :to_check(_) => {
        clear_flags(edit desk.draft.blocks[0])
        for _, edit trees in written_for { trees = current }
      }
      :reopen => desk.draft = json.decode<Draft>(json.encode(desk.draft))
      else => {}
    }

    if desk.status() is :broken(_) { continue }
    for own in Own.all {
      is_asked = desk.status() is :to_check(notices) and notices.any(it => it.contains(own.name))
      expect is_asked == (written_for.get(own) is some(trees) and trees != current)
    }
  }
}

fn requests_over(period: Period, step: Grain, chart: TrendChart) -> Question {
  Question {
    shape: :trend(Trend { step, chart }),
    measure: "Requests",
    summary: :total,
    date: "Month",
    period,
  }
}

fn sixteen_months() -> Text {
  "{fifteen_months()}\n2026-04,North,20,18,90.0%,1100\n2026-04,South,30,24,80.0%,4100"
}

test "a trend isn't flagged for what its period's move alone did" (step: Grain, chart: TrendChart) {
  if step == :day { return }
  question = requests_over(:last_months(each(1, 3, 4, 12)), step, chart)
  expect Desk(fifteen_months(), question).status_after([sixteen_months()]) == :ready
}

test "a revision is flagged though the period has moved, even after a second paste" {
  revised = sixteen_months().replace("2026-02,North,20", "2026-02,North,22")
  texts = List.filled(each(1, 2), revised)
  expect Desk(fifteen_months(), requests_over(:last_months(3), :month, :columns))
      .status_after(texts)
    == :to_check(["Feb 2026 has been revised from 45 to 47."])
  expect Desk(fifteen_months(), requests_over(:last_months(3), :month, :running_total))
      .status_after(texts)
    == :to_check(["Feb 2026 has been revised from 45 to 47, along with 1 other point."])
  expect Desk(fifteen_months(), requests_over(:last_months(3), :quarter, :columns))
      .status_after(texts)
    == :to_check(["Q1 2026 has been revised from 90 to 92."])
}

test "a point that the table has lost is flagged if it's still in the period" {
  lost = sixteen_months().replace("2026-02,", "2025-12,")
  expect Desk(fifteen_months(), requests_over(:last_months(3), :month, :line)).status_after([lost])
    == :to_check(["It uses 4 rows, down from 6.", "No longer shown: Feb 2026."])
}

test "a period that moves back with an older table has only lost its last point" {
  question = requests_over(:last_months(3), each(Grain.month, Grain.quarter), :running_total)
  expect Desk(sixteen_months(), question).status_after([fifteen_months()]) is :to_check([notice])
    and notice.starts_with("No longer shown: ")
}

test "the other flags stay when a period moves" {
  (december, _) = fifteen_months().cut_text("\n2026-01")
  desk = Desk(december, requests_over(:year_to_date, :month, :line))
  expect desk.status_after([fifteen_months()]) == :to_check(["It uses 6 rows, down from 24."])
  question = requests_over(:last_months(3), :month, :line)
  expect Desk(fifteen_months(), question, caption: "Flat.").status_after([sixteen_months()])
    == :to_check(["The figures have changed since you wrote its caption. Is that still true?"])
}

type Few = Int where 1 <= it <= 14

// Months are counted from January 2025, and each has a row.
fn monthly_table(count: Int, revised: Int?) -> Text {
  lines = List.filled_by(count, at => {
    requests = 10 + at * at + if revised == at { 1 } else { 0 }
    "\n{2025 + at / 12}-{(at % 12 + 1).zero_pad(2)},{requests}"
  })

  "Month,Requests{lines.join("")}"
}

test "a trend whose period has moved is flagged just when a month that it still shows is revised" (
  months: Few,
  extra: Few,
  added: Few,
  revised: u8?,
  step: Grain,
  chart: TrendChart,
  is_average: Bool,
) {
  if step == :day or is_average and chart == :running_total { return }
  count = months + extra
  changed = revised.map(at => at % count)
  question = Question {
    ..requests_over(:last_months(months), step, chart),
    summary: if is_average { :average } else { :total },
  }

  // A last point that's filling up may change, as it may with no period.
  is_revised =
    changed is some(at) and at >= count + added - months and at / step.months != count / step.months
  desk = Desk(monthly_table(count, none), question)
  status = desk.status_after([monthly_table(count + added, changed)])
  expect (status is :to_check(_)) == is_revised
}

test "a changed comparison counts as changed figures, but only under her own words" {
  shape = each(Shape.headline, :ranking(Ranking { category: "Ward" }))
  question = Question {
    shape,
    measure: "Requests",
    summary: :total,
    date: "Month",
    period: :year_to_date,
    is_compared: true,
  }

  revised = [fifteen_months().replace("2025-02,North,10", "2025-02,North,90")]
  expect Desk(fifteen_months(), question).status_after(revised) == :ready
  expect Desk(fifteen_months(), question, caption: "Up on last year.").status_after(revised)
    == :to_check(["The figures have changed since you wrote its caption. Is that still true?"])
  expect Desk(fifteen_months(), question, caption: "Up.").status_after([fifteen_months()]) == :ready
}

fn requests_where(filter: Filter) -> Question {
  Question { measure: "Requests", summary: :total, filter }
}

fn lost(value: Str) -> Text {
  "The filter's “{value}” is no longer in the table. It may have been respelled."
}

test "a chosen value that the table loses is flagged, though no figure changes" {
  question = requests_where(Filter("Ward", ["East"], mode: :leave_out))
  gone = three_wards.lines().filter(line => not line.contains("East")).join("\n")
  desk = Desk(three_wards, question)
  expect desk.status_after([gone]) == :to_check([lost("East")])
  expect desk.status_after([gone, gone]) == :to_check([lost("East")])
  expect desk.status_after([gone, three_wards]) == :ready
  expect Desk(gone, question).status_after([gone]) == :ready
}

test "every lost value is named, unless the block is broken anyway" {
  capitals = [three_wards.replace("East", "EAST").replace("North", "NORTH")]
  expect Desk(three_wards, requests_where(Filter("Ward", ["North", "South", "East"])))
        .status_after(capitals)
      is :to_check([.., notice])
    and notice.starts_with("The filter's “North” and “East” are no longer in the table.")
  expect Desk(three_wards, requests_where(Filter("Ward", ["North", "East"]))).status_after(capitals)
    is :broken(:no_rows(_))
}

test "a block that a respelling mends is flagged, and is compared with the table after that" {
  question = Question {
    ..requests_where(Filter("Ward", ["North", "South", "East"], mode: :leave_out)),
    shape: :ranking(Ranking { category: "Ward" }),
  }

  respelled = three_wards.replace("East", "Eastside")
  desk = Desk(three_wards, question)
  expect desk.status() is :broken(_)
  expect desk.status_after([respelled]) == :to_check([lost("East")])
  expect desk.status_after([respelled, respelled.replace("55,11", ",11")]) == :to_check([
    "More rows can't be used than before: 1 with Requests blank, 1 with Ward blank.",
    lost("East"),
  ])
}

type Ward = north | south | east
type Step = paste(List<Ward>) | approve

// A blank ward keeps each table from being empty.
fn table_with(present: [Ward]) -> Text {
  "Ward,Requests\n,1{present.map(ward => "\n{ward.name},1").join("")}"
}

test "a flag names just the chosen values that have gone since the block was last approved" (
  steps: List<Step>,
  mode: FilterMode,
) {
  chosen = [Ward.north, :east]
  var present: List<Ward> = [:north, :south], seen = List<Ward>()
  var desk =
    Desk(table_with(present), requests_where(Filter("Ward", ["north", "east"], mode: mode)))
  for step in steps {
    match step {
      :paste(next) => {
        desk.paste(table_with(next))
        seen.extend(present)
        present = next
      }
      :approve => {
        clear_flags(edit desk.draft.blocks[0])
        seen.clear()
      }
    }

    status = desk.status()
    expect (status is :broken(_)) == (mode == :keep and not chosen.any(it => present.has(it)))
    if status is :broken(_) { continue }
    for ward in Ward.all {
      is_named = status is :to_check(notices) and notices.any(it => it.contains("“{ward.name}”"))
      expect is_named == (chosen.has(ward) and seen.has(ward) and not present.has(ward))
    }
  }
}
