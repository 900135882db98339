// What the editor says under Columns about totals, levels and times, and what the page then shows.
import test_tabs { BrowserTab, css, open_tab }
import ../samples { cases, citywide, closures, rounds, routes, statutes }
import ./old_drafts
import ./helpers {
  block_text, build_page, chips, filter_by, open_draft_file, pick, reload_with, save_draft_file,
  start_page, update_with,
}

with test_tabs

// A first page about a table, with the editor back under Columns.
fn open_columns(text: Str) -> BrowserTab {
  tab = build_page(text)
  tab.click("Columns")
  tab
}

// Goes to a block, and returns its figures and its tally, or why it's broken.
fn visit_block(tab: BrowserTab, block: Str) -> Text {
  tab.click("Page")
  tab.click(block)
  block_text(tab, ".pb-number, .pb-bars li, .pb-tally, .broken h2 + p")
}

fn open_citywide() -> BrowserTab {
  tab = open_columns(citywide)
  pick(tab, "Totals in Ward", "Citywide")
  tab
}

test "a Citywide line that's marked as a total isn't added to its wards" {
  tab = open_citywide()
  expect chips(tab) == ["Citywide"]
  expect visit_block(tab, "Headline: Requests") == "220 | Used 4 of 6 rows. Omitted 2 total lines."
  expect visit_block(tab, "Ranking: Requests by ward")
    .starts_with("South 150 | North 70 | Used 4 of 6")
  expect visit_block(tab, "Headline: Population").starts_with("5,200 | Used 2 of 6 rows.")
}

test "closures of the kind Total are counted once they're unmarked, until that's undone" {
  tab = open_columns(closures)
  expect chips(tab) == ["Total"]
  tab.click(css(".chip-remove"))
  expect visit_block(tab, "Headline: Days") == "20 | Used 3 of 3 rows. Omitted 0."
  tab.click("Undo")
  expect visit_block(tab, "Headline: Days") == "4 | Used 1 of 3 rows. Omitted 2 total lines."
  tab.click("Redo")
  tab.click("Ranking: Days by street")
  tab.type("Ranked by", "Closure")
  expect visit_block(tab, "Ranking: Days by closure")
    .starts_with("Total 16 | Partial 4 | Used 3 of 3")
}

test "a value is found among thousands, even if it's part of hundreds of others" {
  set_time_limit(120s)
  lines = List.filled_by(3000, at => "Stop {3000 - at},1")
  tab = start_page("Stop,Trees\n{lines.join("\n")}")
  tab.click("Stop is Category")
  tab.type("Totals in Stop", "stop 1")
  expect tab.count(css("[role=option]")) == 50 and tab.texts(css("[role=option]"))[0] == "Stop 1"
}

test "a total that the builder found among dates can be unmarked, and marked again" {
  tab = open_columns("Month,Trees\n2026-01,1\n2026-02,2\nTotal,3")
  tab.click(css(".chip-remove"))
  expect tab.is_visible("You've unmarked Total.")
  expect visit_block(tab, "Headline: Trees") == "6 | Used 3 of 3 rows. Omitted 0."
  tab.click("Columns")
  pick(tab, "Totals in Month", "Total")
  expect visit_block(tab, "Headline: Trees") == "3 | Used 2 of 3 rows. Omitted 1 total line."
}

const ward_twice = "“Population” is a level of “Ward”, and would be counted twice, since rows 1 and 2 have the same “Ward”. "
  + "Add a filter that keeps only one of them."

test "a ward's population isn't added once for each offense" {
  set_time_limit(120s)
  tab = open_columns(statutes)
  pick(tab, "What Population is a level of", "Ward")
  expect visit_block(tab, "Headline: Crimes") == "51 | Used 4 of 4 rows. Omitted 0."
  for (name, figure) in [("Population", "5,000"), ("Crimes per 1000", "6.00 per 1,000")] {
    expect visit_block(tab, "Headline: {name}") == ward_twice
    filter_by(tab, "Offense", ["Theft"])
    expect visit_block(tab, "Headline: {name} (Theft)").starts_with("{figure} | Used 2 of 4 rows.")
  }

  tab.click("Ranking: Crimes by ward")
  tab.type("Ranked by", "Offense")
  tab.type("Show", "Crimes per 1000")
  expect visit_block(tab, "Ranking: Crimes per 1000 by offense")
    .starts_with("Theft 6.00 | Assault 4.20 |")
  tab.type("Show", "Population")
  expect tab.is_disabled("Shares of the whole") and not tab.is_disabled("Bars")
}

test "a ward's population isn't added once for each case, unless it's a level of the case too" {
  set_time_limit(120s)
  tab = open_columns(cases)
  whole = "6,000 | Used 3 of 3 rows. Omitted 0."
  expect visit_block(tab, "Headline: Population") == whole
  for column in ["Case ID", "Ward"] {
    tab.click("Columns")
    pick(tab, "What Population is a level of", column)
    expect visit_block(tab, "Headline: Population") == whole
  }

  tab.click("Columns")
  tab.click(css(".chip:first-child .chip-remove"))
  expect chips(tab) == ["Ward"] and visit_block(tab, "Headline: Population") == ward_twice
  filter_by(tab, "Ward", ["South"])
  expect visit_block(tab, "Headline: Population (South)").starts_with("4,000 | Used 1 of 3 rows.")
}

test "cardholders aren't added across a round that's called a time, until that's taken back" {
  tab = open_columns(rounds)
  expect not tab.is_checked("Round is a time") and not tab.is_visible("Year is a time")
  tab.click("Round is a time")
  expect visit_block(tab, "Headline: Cardholders")
    == "Rows with one “Year” differ in “Round”, so “Cardholders” would be added across dates."
  tab.click("Columns")
  tab.click("Round is a time")
  expect visit_block(tab, "Headline: Cardholders") == "10,010 | Used 2 of 2 rows. Omitted 0."
}

test "households are added across a collection day that isn't a time" {
  tab = open_columns(routes)
  expect tab.is_checked("Collection day is a time")
  tab.click("Collection day is a time")
  tab.click("Page")
  tab.click("Add a headline")
  expect visit_block(tab, "Headline: Households") == "600 | Used 3 of 3 rows. Omitted 0."
  tab.click("Add a ranking")
  tab.type("Ranked by", "Collection day")
  expect visit_block(tab, "Ranking: Households by collection day")
    .starts_with("Monday 400 | Tuesday 200 |")
}

test "one branch's months aren't added, even if they're said not to be a time" {
  tab = open_columns(
    rounds.replace("Round", "Month").replace("First", "Jan").replace("Second", "Feb")
  )
  tab.click("Month is a time")
  tab.click("Page")
  tab.click("Headline: Rows")
  tab.type("Show", "Cardholders")
  expect visit_block(tab, "Headline: Cardholders")
    .starts_with("“Cardholders” would be added over rows 1 and 2,")
}

const march = "{citywide}\n2026-03,North,50,1200\n2026-03,South,90,4200\n2026-03,Citywide,140,5400"

test "a mark outlasts a reload and a new table, and goes with a draft" {
  set_time_limit(120s)
  tab = open_citywide()
  tab.reload()
  update_with(tab, march)
  expect visit_block(tab, "Headline: Requests") == "360 | Used 6 of 9 rows. Omitted 3 total lines."

  colleague = open_tab("/", browser: "colleague")
  open_draft_file(colleague, save_draft_file(tab))
  expect visit_block(colleague, "Headline: Requests").starts_with("360 | Used 6 of 9 rows.")
}

test "when a column of totals is renamed, every block is broken until it's reassigned" {
  set_time_limit(120s)
  tab = open_citywide()
  update_with(tab, march.replace("Ward", "District"))
  expect tab.count(css(".pb-block")) == 0 and tab.count(css(".broken")) == 6
  tab.click("Export")
  expect tab.is_visible("The page isn't ready to export") and tab.downloads().is_empty()
  tab.click("Close")
  expect tab.is_disabled("Add a headline") and tab.texts(css(".adders small")).size == 1

  tab.click("Reassign Ward")
  expect visit_block(tab, "Headline: Requests").starts_with("360 | Used 6 of 9 rows.")
  expect visit_block(tab, "Headline: Population").starts_with("5,400 | Used 2 of 9 rows.")
  expect tab.count(css(".broken")) == 0 and tab.count(css(".vanished")) == 0
}

test "a level or a time whose column has gone breaks a snapshot's blocks, until it's cleared" {
  set_time_limit(120s)
  tab = open_columns(
    "Year,Ward,Round,Crimes,Population\n2026,North,First,1,1000\n2026,South,First,2,4000"
  )
  is_level = each(true, false)
  if is_level {
    pick(tab, "What Population is a level of", "Round")
  } else {
    tab.click("Round is a time")
  }

  update_with(tab, "Year,Ward,Crimes,Population\n2026,North,1,1000\n2026,South,2,4000")
  expect visit_block(tab, "Headline: Crimes").starts_with("3 |")
  expect visit_block(tab, "Headline: Population")
    .starts_with("“Round” is no longer in the table, and ")
  tab.click(
    if is_level { "Clear: “Population” is a level of “Round”" } else { "Clear: “Round” is a time" }
  )
  expect visit_block(tab, "Headline: Population").starts_with("5,000 |")
}

test "an unmarked value whose column has gone breaks nothing, but isn't dropped silently" {
  set_time_limit(120s)
  tab = open_columns(closures)
  tab.click(css(".chip-remove"))
  tab.click("Page")
  tab.click("Dictionary: Dictionary")
  tab.click("Remove block")
  update_with(tab, closures.replace("Closure", "Extent").replace("Total", "Full"))
  tab.click("Columns")
  tab.click("Confirm all")
  expect tab.count(css(".broken")) == 0 and tab.count(css(".count-badge")) == 0
  expect tab.has_text(css(".vanished"), "“Closure” has values that aren't totals: Total")
  tab.type("Replacement for Closure", "Extent")
  tab.click("Reassign Closure")
  expect tab.count(css(".attention")) == 0
  update_with(tab, closures.replace("Closure", "Extent"))
  expect visit_block(tab, "Headline: Days") == "20 | Used 3 of 3 rows. Omitted 0."
}

test "a page from before there were settings opens with none set" {
  tab = open_tab("/")
  reload_with(tab, old_drafts.before_settings)
  tab.click("Columns")
  expect chips(tab) == ["Total"] and not tab.is_checked("Ward is a time")
  expect tab.count(css(".setting small")) == 0 and tab.count(css(".banner")) == 0
}

test "a total that has no chip, among many, is found by typing and can be unmarked" {
  lines = List.filled_by(60, at => "S{at},1\nS{at} Total,1")
  tab = start_page("Stop,Trees\n{lines.join("\n")}")
  tab.click("Stop is Category")
  expect chips(tab).size == 50 and tab.is_visible("And 10 more. Type to find one.")
  tab.type("Totals in Stop", "S0 Total")
  tab.click(css("[role=option]", text: "Remove S0 Total"))
  tab.press("escape")
  tab.click("Confirm all and build the page")
  expect visit_block(tab, "Headline: Trees") == "61 | Used 61 of 120 rows. Omitted 59 total lines."
}

test "a mark can make the last row the sum of the others" {
  tab = open_columns("Ward,Requests\nNorth,10\nSouth,20\nCitywide,30\n,30")
  expect visit_block(tab, "Headline: Requests") == "90 | Used 4 of 4 rows. Omitted 0."
  tab.click("Columns")
  pick(tab, "Totals in Ward", "Citywide")
  tally = "Used 2 of 4 rows. Omitted 2 total lines."
  expect visit_block(tab, "Headline: Requests") == "30 | {tally}"
  expect tab.texts(css(".pb-tally")) == List<Text>.filled(4, tally)
  expect visit_block(tab, "Dictionary: Dictionary") == tally
}
