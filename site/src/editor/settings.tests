// What the editor says under Columns about totals, levels and times, and what the page then shows.
import test_tabs { BrowserTab, css, open_tab }
import ../samples { cases, citywide, closures, rounds, routes, statutes }

with test_tabs

fn paste(tab: BrowserTab, text: Str, button: Str) {
  tab.click("Paste a table")
  tab.paste("Table text", text)
  tab.click(button)
}

// A first page about a table, with the editor back under Columns.
fn open_columns(text: Str) -> BrowserTab {
  tab = open_tab("/")
  paste(tab, text, "Start a new page")
  tab.click("Confirm all and build the page")
  tab.click("Columns")
  tab
}

fn pick(tab: BrowserTab, field: Str, option: Str) {
  tab.type(field, option)
  tab.click(css("[role=option]", text: option))
  tab.press("escape")
}

fn chips(tab: BrowserTab) -> List<Text> { tab.texts(css(".chip")).map(it => it.replace(" ×", "")) }

// A block's figures and its tally, or why it's broken.
fn shown(tab: BrowserTab, block: Str) -> Text {
  tab.click("Page")
  tab.click(block)
  tab.texts(css(".is-selected :is(.pb-number, .pb-bars li, .pb-tally, .broken h2 + p)")).join(" | ")
}

fn open_citywide() -> BrowserTab {
  tab = open_columns(citywide)
  pick(tab, "Totals in Ward", "Citywide")
  tab
}

test "a Citywide line that's marked as a total isn't added to its wards" {
  tab = open_citywide()
  expect chips(tab) == ["Citywide"]
  expect shown(tab, "Headline: Requests") == "220 | Used 4 of 6 rows. Omitted 2 total lines."
  expect shown(tab, "Ranking: Requests by ward").starts_with("South 150 | North 70 | Used 4 of 6")
  expect shown(tab, "Headline: Population").starts_with("5,200 | Used 2 of 6 rows.")
}

test "closures of the kind Total are counted once they're unmarked, until that's undone" {
  tab = open_columns(closures)
  expect chips(tab) == ["Total"]
  tab.click(css(".chip-remove"))
  expect shown(tab, "Headline: Days") == "20 | Used 3 of 3 rows. Omitted 0."
  tab.click("Undo")
  expect shown(tab, "Headline: Days") == "4 | Used 1 of 3 rows. Omitted 2 total lines."
  tab.click("Redo")
  tab.click("Ranking: Days by street")
  tab.type("Ranked by", "Closure")
  expect shown(tab, "Ranking: Days by closure").starts_with("Total 16 | Partial 4 | Used 3 of 3")
}

test "a value is found among thousands, even if it's part of hundreds of others" {
  set_time_limit(120s)
  lines = List.filled_by(3000, at => "Stop {3000 - at},1")
  tab = open_tab("/")
  paste(tab, "Stop,Trees\n{lines.join("\n")}", "Start a new page")
  tab.click("Stop is Category")
  tab.type("Totals in Stop", "stop 1")
  expect tab.count(css("[role=option]")) == 50 and tab.texts(css("[role=option]"))[0] == "Stop 1"
}

test "a total that the builder found among dates can be unmarked, and marked again" {
  tab = open_columns("Month,Trees\n2026-01,1\n2026-02,2\nTotal,3")
  tab.click(css(".chip-remove"))
  expect tab.is_visible("You've unmarked Total.")
  expect shown(tab, "Headline: Trees") == "6 | Used 3 of 3 rows. Omitted 0."
  tab.click("Columns")
  pick(tab, "Totals in Month", "Total")
  expect shown(tab, "Headline: Trees") == "3 | Used 2 of 3 rows. Omitted 1 total line."
}

fn filter(tab: BrowserTab, column: Str, value: Str) {
  tab.type("Only rows where", column)
  tab.type("Filter value", value)
}

const ward_twice = "“Population” is a level of “Ward”, and would be counted twice, since rows 1 and 2 have the same “Ward”. "
  + "Add a filter that keeps only one of them."

test "a ward's population isn't added once for each offense" {
  set_time_limit(120s)
  tab = open_columns(statutes)
  pick(tab, "What Population is a level of", "Ward")
  expect shown(tab, "Headline: Crimes") == "51 | Used 4 of 4 rows. Omitted 0."
  for (name, figure) in [("Population", "5,000"), ("Crimes per 1000", "6.00 per 1,000")] {
    expect shown(tab, "Headline: {name}") == ward_twice
    filter(tab, "Offense", "Theft")
    expect shown(tab, "Headline: {name} (Theft)").starts_with("{figure} | Used 2 of 4 rows.")
  }

  tab.click("Ranking: Crimes by ward")
  tab.type("Ranked by", "Offense")
  tab.type("Show", "Crimes per 1000")
  expect shown(tab, "Ranking: Crimes per 1000 by offense")
    .starts_with("Theft 6.00 | Assault 4.20 |")
  tab.type("Show", "Population")
  expect tab.is_disabled("Shares of the whole") and not tab.is_disabled("Bars")
}

test "a ward's population isn't added once for each case, unless it's a level of the case too" {
  set_time_limit(120s)
  tab = open_columns(cases)
  whole = "6,000 | Used 3 of 3 rows. Omitted 0."
  expect shown(tab, "Headline: Population") == whole
  for column in ["Case ID", "Ward"] {
    tab.click("Columns")
    pick(tab, "What Population is a level of", column)
    expect shown(tab, "Headline: Population") == whole
  }

  tab.click("Columns")
  tab.click(css(".chip:first-child .chip-remove"))
  expect chips(tab) == ["Ward"] and shown(tab, "Headline: Population") == ward_twice
  filter(tab, "Ward", "South")
  expect shown(tab, "Headline: Population (South)").starts_with("4,000 | Used 1 of 3 rows.")
}

test "cardholders aren't added across a round that's called a time, until that's taken back" {
  tab = open_columns(rounds)
  expect not tab.is_checked("Round is a time") and not tab.is_visible("Year is a time")
  tab.click("Round is a time")
  expect shown(tab, "Headline: Cardholders")
    == "Rows with one “Year” differ in “Round”, so “Cardholders” would be added across dates."
  tab.click("Columns")
  tab.click("Round is a time")
  expect shown(tab, "Headline: Cardholders") == "10,010 | Used 2 of 2 rows. Omitted 0."
}

test "households are added across a collection day that isn't a time" {
  tab = open_columns(routes)
  expect tab.is_checked("Collection day is a time")
  tab.click("Collection day is a time")
  tab.click("Page")
  tab.click("Add a headline")
  expect shown(tab, "Headline: Households") == "600 | Used 3 of 3 rows. Omitted 0."
  tab.click("Add a ranking")
  tab.type("Ranked by", "Collection day")
  expect shown(tab, "Ranking: Households by collection day")
    .starts_with("Monday 400 | Tuesday 200 |")
}

test "one branch's months aren't added, even if they're said not to be a time" {
  tab = open_columns(
    rounds.replace("Round", "Month").replace("First", "Jan").replace("Second", "Feb")
  )
  tab.click("Month is a time")
  tab.click("Page")
  tab.click("Headline: Rows")
  tab.type("Show", "Cardholders")
  expect shown(tab, "Headline: Cardholders")
    .starts_with("“Cardholders” would be added over rows 1 and 2,")
}
