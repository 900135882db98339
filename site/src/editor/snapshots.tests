// What the editor sees when a snapshot has rows that aren't plainly different things.
import test_tabs { BrowserTab, css, open_tab }
import ../samples { cardholders, doubled_ward, once_doubled_ward }
import ./filter_fields { filter_by }

with test_tabs

fn paste(tab: BrowserTab, text: Str, button: Str) {
  tab.click("Paste a table")
  tab.paste("Table text", text)
  tab.click(button)
}

fn refused(tab: BrowserTab) -> List<Text> { tab.texts(css(".choice.is-refused b")) }

fn why_broken(tab: BrowserTab) -> Text { tab.texts(css(".is-selected .broken h2 + p")).join("") }

// A page about January, which is then updated with `next`.
fn open_population(next: Str) -> BrowserTab {
  tab = open_tab("/")
  paste(tab, doubled_ward.lines()[..3].join("\n"), "Start a new page")
  tab.click("Confirm all and build the page")
  tab.click("Headline: Population")
  expect tab.texts(css(".is-selected .pb-number")) == ["5,000"]
  paste(tab, next, "Update this page")
  tab.click("Headline: Population")
  tab
}

test "a new page leaves out a snapshot whose months are marked Other, and no block can show it" {
  tab = open_tab("/")
  paste(tab, cardholders, "Start a new page")
  tab.click("Month is Other")
  tab.click("Confirm all and build the page")
  expect tab.texts(css(".pb-block h2"))
    == ["Rows", "Rows by year", "Rows by branch", "What's in the table"]
  expect tab.count(css(".broken")) == 0

  for block in ["Headline: Rows", "Trend: Rows by year", "Ranking: Rows by branch"] {
    tab.click(block)
    tab.type("Show", "Cardholders")
    expect why_broken(tab).starts_with("“Cardholders” would be added over rows 1 and 2,")
    expect refused(tab)[..3] == ["Total", "Latest date", "Average"]
    expect not tab.screen().contains("15,030")
  }
}

test "a repeated row breaks a headline and stops the export, until it's filtered out" {
  tab = open_population(doubled_ward)
  expect why_broken(tab).starts_with("“Population” would be added over rows 3 and 4,")
  tab.click("Export")
  expect tab.is_visible("The page isn't ready to export") and tab.downloads().is_empty()
  tab.click("Close")

  filter_by(tab, "Ward", ["South"])
  expect tab.texts(css(".is-selected .pb-number")) == ["4,100"] and refused(tab) == ["Total"]
  expect tab.has_text(css(".is-selected .pb-tally"), "Used 1 of 5 rows.")
}

test "a repeated row at an earlier date refuses the average and the trend, but not the latest" {
  tab = open_population(once_doubled_ward)
  expect tab.texts(css(".is-selected .pb-number")) == ["5,400"]
  expect refused(tab) == ["Total", "Average"] and tab.is_disabled("Average")
  expect tab.texts(css(".choice.is-refused small"))[1].contains("over rows 3 and 4,")
  tab.click("Trend: Population by month")
  expect why_broken(tab).contains("over rows 3 and 4,")
}
