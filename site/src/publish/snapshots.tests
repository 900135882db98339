// What a block shows when a snapshot has several rows at one date.
import ../rules/questions { Filter, Question, Ranking, Shape, Summary, Trend }
import ../samples { cardholders, dataset_of, dataset_with_roles, doubled_ward, once_doubled_ward }
import ../table/roles { Kind, Role }
import ./helpers { outcome_text }

const by_branch = Shape.ranking(Ranking { category: "Branch" })
const by_year = Shape.trend(Trend { step: :year })
const latest_cardholders = Question { measure: "Cardholders", summary: :latest, date: "Year" }
const latest_population = Question { measure: "Population", summary: :latest, date: "Month" }

fn refusal_of(snapshot: Str, rows: Str) -> Text {
  "“{snapshot}” would be added over rows {rows}, which may be the same thing counted twice. "
    + "Mark the column that tells them apart as a Category, put the whole date in one column, "
    + "or remove the repeated row."
}

test "months that are marked Other aren't added up, even if each row has an id" {
  numbered = """
    Row ID,Year,Month,Branch,Cardholders
    1,2026,Jan,Central,5000
    2,2026,Feb,Central,5010
    3,2026,Mar,Central,5020
    """
  dataset = dataset_of(each(cardholders, numbered), [("Month", :other)])
  question = Question {
    ..latest_cardholders,
    shape: each(Shape.headline, by_branch, by_year),
    summary: each(Summary.latest, Summary.average),
  }

  expect outcome_text(dataset, question) == refusal_of("Cardholders", "1 and 2")
}

test "a count doesn't tell rows apart" {
  dataset =
    dataset_of("Year,Month Number,Branch,Cardholders\n2026,1,Central,5000\n2026,2,Central,5010")
  expect dataset.names_of(:count) == ["Month Number"]
  expect outcome_text(dataset, latest_cardholders) == refusal_of("Cardholders", "1 and 2")
}

test "a rate is refused for either of its parts, and a count is still added" {
  text = """
    Year,Month,Branch,Visits,Cardholders,Visits per 1000
    2026,Jan,Central,100,5000,20.0
    2026,Feb,Central,150,6000,25.0
    """
  rate = Question { ..latest_cardholders, measure: "Visits per 1000" }
  dataset = dataset_of(text, [("Month", :other)])
  expect outcome_text(dataset, rate) == refusal_of("Cardholders", "1 and 2")
  expect outcome_text(dataset, Question { measure: "Visits", summary: :total })
    == "250. Used 2 of 2 rows. Omitted 0."

  swapped = dataset_of(text, [("Month", :other), ("Visits", :snapshot), ("Cardholders", :count)])
  expect outcome_text(swapped, rate) == refusal_of("Visits", "1 and 2")
}

test "rows that differ in a second column of dates need a Category to tell them apart" {
  text = """
    Month,Branch,Opened on,Cardholders
    2026-03,Central,1998-05-04,5020
    2026-03,East,2011-09-12,900
    """
  question = Question { ..latest_cardholders, date: "Month" }
  expect outcome_text(dataset_of(text, [("Opened on", :other)]), question)
    == "5,920. Used 2 of 2 rows. Omitted 0."
  expect outcome_text(dataset_of(text, [("Opened on", :other), ("Branch", :other)]), question)
    == refusal_of("Cardholders", "1 and 2")
}

test "in a table with no dates, an id tells rows apart" {
  text = "Ward,Shelter ID,Capacity\nNorth,11,40\nNorth,12,25"
  total = Question { measure: "Capacity", summary: :total }
  expect outcome_text(dataset_of(text), total) == "65. Used 2 of 2 rows. Omitted 0."

  question = Question { ..total, summary: each(Summary.total, Summary.average) }
  expect outcome_text(dataset_of(text.replace("12", "11")), question)
    == refusal_of("Capacity", "1 and 2")
}

test "a repeated row isn't added twice, and doesn't matter outside the filter" {
  dataset = dataset_of(doubled_ward)
  expect outcome_text(dataset, latest_population) == refusal_of("Population", "3 and 4")
  south = Question { ..latest_population, filter: Filter("Ward", ["South"]) }
  expect outcome_text(dataset, south).starts_with("4,100. Used 1 of 5 rows.")
}

test "a repeated row matters only to the blocks that use its date" {
  dataset = dataset_of(once_doubled_ward)
  expect outcome_text(dataset, latest_population).starts_with("5,400. Used 2 of 7 rows.")
  question = each(
    Question { ..latest_population, summary: :average },
    Question { ..latest_population, shape: :trend(Trend { step: :month }) },
  )

  expect outcome_text(dataset, question) == refusal_of("Population", "3 and 4")
}

test "a repeated row doesn't matter outside the places that a ranking shows" {
  dataset = dataset_of(doubled_ward)
  first = Ranking { category: "Ward", places: 1 }
  expect outcome_text(dataset, Question { ..latest_population, shape: :ranking(first) })
    .starts_with("4,100. Used 1 of 5 rows.")

  wider = each(Ranking { ..first, places: 2 }, Ranking { ..first, chart: :shares })
  expect outcome_text(dataset, Question { ..latest_population, shape: :ranking(wider) })
    == refusal_of("Population", "3 and 4")
}

test "two months aren't added up when a spreadsheet writes them as 31-Jan-26" {
  text = "As of,Branch,Cardholders\n31-Jan-26,Central,5000\n28-Feb-26,Central,5010"
  dataset = dataset_of(text)
  expect outcome_text(dataset, Question { measure: "Cardholders", summary: :total })
    .starts_with("“Cardholders” is a snapshot.")
  expect outcome_text(dataset, Question { ..latest_cardholders, date: "As of" })
    == "5,010. Used 1 of 2 rows. Omitted 1 from an earlier date."
}

test "one branch's first round isn't added to another's second, however the round is marked" {
  text = "Year,Round,Branch,Cardholders\n2026,1,Central,5000\n2026,2,East,900"
  round = Role { kind: each(Kind.other, Kind.count, Kind.snapshot, Kind.rate), is_time: true }
  dataset = dataset_with_roles(text, [("Round", round)])
  expect outcome_text(dataset, latest_cardholders)
    == "“Cardholders” would be added across “Round”, which is a time, since rows 1 and 2 differ in it."
  expect outcome_text(dataset, Question { ..latest_cardholders, shape: by_branch })
    .starts_with("5,000 900.")
}
