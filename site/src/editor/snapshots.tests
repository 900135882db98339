// What the editor sees when a snapshot has rows that aren't plainly different things.
import test_tabs { BrowserTab, css }
import ../samples { cardholders, doubled_ward, once_doubled_ward }
import ./helpers {
  block_parts, filter_by, open_block, refused_choices, start_page, update_with, why_broken,
}

with test_tabs

// A page about January, which is then updated with `next`.
fn open_population(next: Str) -> BrowserTab {
  tab = open_block(doubled_ward.lines()[..3].join("\n"), "Headline: Population")
  expect block_parts(tab, ".pb-number") == ["5,000"]
  update_with(tab, next)
  tab.click("Headline: Population")
  tab
}

test "a new page leaves out a snapshot whose months are marked Other, and no block can show it" {
  tab = start_page(cardholders)
  tab.click("Month is Other")
  tab.click("Confirm all and build the page")
  expect tab.texts(css(".pb-block h2"))
    == ["Rows", "Rows by year", "Rows by branch", "What's in the table"]
  expect tab.count(css(".broken")) == 0

  for block in ["Headline: Rows", "Trend: Rows by year", "Ranking: Rows by branch"] {
    tab.click(block)
    tab.type("Show", "Cardholders")
    expect why_broken(tab).starts_with("“Cardholders” would be added over rows 1 and 2,")
    expect refused_choices(tab)[..3] == ["Total", "Latest date", "Average"]
    expect not tab.screen().contains("15,030")
  }
}

test "a repeated row breaks a headline and stops the export, until it's filtered out" {
  tab = open_population(doubled_ward)
  expect why_broken(tab).starts_with("“Population” would be added over rows 3 and 4,")
  tab.click("Export")
  expect tab.is_visible("The page isn't ready to export") and tab.downloads().is_empty()
  tab.click("Close")

  filter_by(tab, "Ward", ["South"])
  expect block_parts(tab, ".pb-number") == ["4,100"] and refused_choices(tab) == ["Total"]
  expect tab.has_text(css(".is-selected .pb-tally"), "Used 1 of 5 rows.")
}

test "a repeated row at an earlier date refuses the average and the trend, but not the latest" {
  tab = open_population(once_doubled_ward)
  expect block_parts(tab, ".pb-number") == ["5,400"]
  expect refused_choices(tab) == ["Total", "Average"] and tab.is_disabled("Average")
  expect tab.texts(css(".choice.is-refused small"))[1].contains("over rows 3 and 4,")
  tab.click("Trend: Population by month")
  expect why_broken(tab).contains("over rows 3 and 4,")
}
