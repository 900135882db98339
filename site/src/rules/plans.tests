import ../samples { crimes, dataset_of, dataset_with_roles, wards }
import ../table/roles { Role }
import ./questions { Filter, Ranking, Shape, Trend }

fn ask(measure: Text?, summary: Summary, shape: Shape = :headline) -> Question {
  Question { shape, measure, summary, date: "Month" }
}

fn allowed(dataset: Dataset, measure: Text?) -> List<Summary> {
  Summary.all.filter(summary => refusal(dataset, ask(measure, summary)) is none)
}

test "each kind of column has its own summaries" {
  dataset = dataset_of(wards)
  expect allowed(dataset, "Requests") == [:total, :latest, :average]
  expect allowed(dataset, "Population") == [:latest, :average]
  expect allowed(dataset, "Fixed rate") == [:combined, :latest]
  expect allowed(dataset, "Requests per 1000") == [:latest]
  expect allowed(dataset, none) == [:total, :latest]
  expect allowed(dataset, "Ward") == [] and allowed(dataset, "Month") == []
}

test "a snapshot can be added in a table that has no dates" {
  dataset = dataset_of("Ward,Population\nNorth,1000\nSouth,4000")
  expect refusal(dataset, Question { measure: "Population", summary: :total }) is none
  expect refusal(dataset, Question { measure: "Population", summary: :latest }) == :no_date
}

test "calling the dates something else doesn't let a snapshot be added" (kind: Kind) {
  dataset = dataset_of(wards, [("Month", kind)])
  expect refusal(dataset, ask("Population", :total)) == :snapshot_added("Population")
}

test "a snapshot can't go by a year that has several months" {
  dataset = dataset_of("Year,Month,Population\n2026,2026-01,5\n2026,2026-02,6")
  by_month = ask("Population", each(Summary.latest, Summary.average))
  by_year = Question { ..by_month, date: "Year" }
  expect refusal(dataset, by_month) is none
  expect refusal(dataset, by_year) == :divided_date("Population", "Year", "Month")
}

test "a repeated snapshot is added only where its copies are kept apart" {
  dataset = dataset_of(crimes)
  latest = ask("Population", :latest)
  by_offense = Ranking { category: "Offense" }
  shares = Question { ..latest, shape: :ranking(Ranking { ..by_offense, chart: :shares }) }
  repeated = Refusal.snapshot_repeated("Population", "Offense")
  expect refusal(dataset, latest) == repeated and refusal(dataset, shares) == repeated
  expect refusal(dataset, Question { ..latest, shape: :ranking(by_offense) }) is none
  expect refusal(dataset, Question { ..latest, filter: Filter("Offense", ["Theft"]) }) is none

  by_chance = Role { kind: :snapshot, is_equal_by_chance: true }
  expect refusal(dataset_with_roles(crimes, [("Population", by_chance)]), latest) is none
}

test "a rate isn't divided by a repeated snapshot" {
  rate = Role { kind: :rate, numerator: "Cases", denominator: "Population" }
  dataset = dataset_with_roles(crimes.replace("Population", "Population,Rate"), [("Rate", rate)])
  expect refusal(dataset, ask("Rate", :latest)) == :snapshot_repeated("Population", "Offense")
}

test "a rate needs parts that can be added" {
  question = ask("Fixed rate", :combined)
  expect refusal(dataset_of(wards, [("Fixed rate", :rate)]), question) is some(:rate_lacks_parts(_))
  expect refusal(dataset_of(wards, [("Fixed", :other)]), question) is some(:unfit_part(_, "Fixed"))
}

test "shares need a whole, with nothing negative in it" {
  shares = Shape.ranking(Ranking { category: "Ward", chart: :shares })
  dataset = dataset_of(wards)
  expect refusal(dataset, ask("Population", :latest, shares)) is none
  expect refusal(dataset, ask("Fixed rate", :combined, shares)) == :no_whole
  expect refusal(dataset, ask("Requests", :average, shares)) == :no_whole
  refunds = dataset_of("Month,Ward,Fees\n2026-01,North,5\n2026-01,South,-2")
  expect refusal(refunds, ask("Fees", :total, shares)) == :negative_shares("Fees")
}

test "only a count has a running total" {
  running = Shape.trend(Trend { step: :month, chart: :running_total })
  dataset = dataset_of(wards)
  expect refusal(dataset, ask("Requests", :total, running)) is none
  expect refusal(dataset, ask("Population", :latest, running)) == :nothing_accumulates
  expect refusal(dataset, ask("Fixed rate", :combined, running)) == :nothing_accumulates
}

test "months can't be shown as days" {
  daily = ask("Requests", :total, :trend(Trend { step: :day }))
  expect refusal(dataset_of(wards), daily) == :step_too_short("Month", :month)
}

test "a vanished column is named, wherever the question uses it" {
  total = ask("Requests", :total)
  question = each(
    ask("Gone", :total),
    Question { ..total, date: "Gone" },
    Question { ..total, shape: :ranking(Ranking { category: "Gone" }) },
    Question { ..total, filter: Filter("Gone", ["North"]) },
  )

  expect refusal(dataset_of(wards), question) == :vanished("Gone")
}

test "dates that are marked as a number stop a snapshot's total too, if there are several" {
  (name, first, second) = each(("Month Number", "1", "2"), ("Counted", "2026-01-31", "2026-02-28"))
  text = "{name},Ward,Population\n{first},North,1000\n{second},South,4000"
  total = Question { measure: "Population", summary: :total }
  expect refusal(dataset_of(text, [(name, :count)]), total) == :snapshot_added("Population")
  expect refusal(dataset_of(text.replace(second, first), [(name, :count)]), total) is none
}
