// What the editor sees when a snapshot has rows that aren't plainly different things.
import test_tabs { BrowserTab, css }
import ../samples { cardholders, doubled_ward, once_doubled_ward }
import ./helpers {
  advice, block_parts, block_text, build_page, filter_by, open_block, pick, refused_choices,
  start_page, update_with, why_broken,
}

with test_tabs

// A page about January, which is then updated with `next`.
fn open_population(next: Str) -> BrowserTab {
  tab = open_block(doubled_ward.lines()[..3].join("\n"), "Headline: Population")
  expect block_parts(tab, ".pb-number") == ["5,000"]
  update_with(tab, next)
  tab.click("Headline: Population")
  tab
}

test "a new page leaves out a snapshot whose months are marked Other, and no block can show it" {
  tab = start_page(cardholders)
  tab.click("Month is Other")
  tab.click("Confirm all and build the page")
  expect tab.texts(css(".pb-block h2"))
    == ["Rows", "Rows by year", "Rows by branch", "What's in the table"]
  expect tab.count(css(".broken")) == 0

  for block in ["Headline: Rows", "Trend: Rows by year", "Ranking: Rows by branch"] {
    tab.click(block)
    tab.type("Show", "Cardholders")
    expect why_broken(tab).starts_with("“Cardholders” would be added over rows 1 and 2,")
    expect refused_choices(tab)[..3] == ["Total", "Latest date", "Average"]
    expect not tab.screen().contains("15,030")
  }
}

test "a repeated row breaks a headline and stops the export, until it's filtered out" {
  tab = open_population(doubled_ward)
  expect why_broken(tab).starts_with("“Population” would be added over rows 3 and 4,")
  tab.click("Export")
  expect tab.is_visible("The page isn't ready to export") and tab.downloads().is_empty()
  tab.click("Close")

  filter_by(tab, "Ward", ["South"])
  expect block_parts(tab, ".pb-number") == ["4,100"] and refused_choices(tab) == ["Total"]
  expect tab.has_text(css(".is-selected .pb-tally"), "Used 1 of 5 rows.")
}

test "a repeated row at an earlier date refuses the average and the trend, but not the latest" {
  tab = open_population(once_doubled_ward)
  expect block_parts(tab, ".pb-number") == ["5,400"]
  expect refused_choices(tab) == ["Total", "Average"] and tab.is_disabled("Average")
  expect tab.texts(css(".choice.is-refused small"))[1].contains("over rows 3 and 4,")
  tab.click("Trend: Population by month")
  expect why_broken(tab).contains("over rows 3 and 4,")
}

test "a repeated row is refused for its level, once it has one" {
  tab = open_block(
    "Month,Ward,Population\n2026-01,North,1000\n2026-01,North,1000\n2026-01,South,4000",
    "Headline: Rows",
  )
  tab.type("Show", "Population")
  expect why_broken(tab)
    == "“Population” would be added over rows 1 and 2, which may be the same thing counted twice. "
      + "Mark the column that tells them apart as a Category, put the whole date in one column, "
      + "or remove the repeated row."

  tab.click("Columns")
  pick(tab, "What Population is a level of", "Ward")
  tab.click("Page")
  expect why_broken(tab)
    == "“Population” is a level of “Ward”, and would be counted twice, "
      + "since rows 1 and 2 have the same “Ward”. Add a filter that keeps only one of them."
  expect advice(tab)[2]
    == "Never add it across dates. "
      + "Rows of one date may be the same thing, so don't add Population over them. "
      + "Count Population only once for each Ward."
}

test "a rate is advised on its snapshot's copies, until she says that they aren't copies" {
  tab = build_page("""
    Month,Ward,Offense,Cases,Population,Cases per 1000
    2026-01,North,Theft,1,1000,1.00
    2026-01,North,Fraud,2,1000,2.00
    2026-01,South,Theft,3,4000,0.75
    2026-01,South,Fraud,6,4000,1.50
    """)
  formula =
    "Never add or average it. Combine it as Cases ÷ Population (per 1,000), one date at a time."
  expect advice(tab)[5] == "{formula} Never add Population across Offense."

  tab.click("Columns")
  tab.click("It isn't repeated: each row has its own value, and they happen to be equal")
  tab.click("Page")
  expect advice(tab)[4..]
    == ["May be added within one date, or averaged. Never add it across dates.", formula]
  tab.click("Headline: Cases")
  tab.type("Show", "Cases per 1000")
  expect block_text(tab, ".pb-number") == "1.20 per 1,000"
}
