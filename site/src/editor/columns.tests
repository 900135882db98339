import test_tabs { css }
import ../samples { crimes }
import ./helpers { block_parts, open_example_at, start_page }

with test_tabs

test "the example's kinds and formulas are shown" {
  tab = open_example_at("Columns")
  expect tab.texts(css(".column-card [aria-pressed=true]"))
    == ["Date", "Category", "Count", "Count", "Rate", "Snapshot", "Snapshot", "Rate"]
  expect tab.value("Denominator of Requests per 1000") == "Population"
  expect tab.texts(css(".agreement"))[0].contains("in 65 of the 65 rows")
}

test "a rate's wrong part is shown up by the table's own figures" {
  tab = open_example_at("Columns")
  tab.type("Denominator of On-time rate", "Population")
  expect tab.texts(css(".agreement.warning"))[0].contains("in 0 of the 65 rows")
}

test "calling a count a snapshot stops the blocks that add it across dates" {
  tab = open_example_at("Columns")
  tab.click("Requests is Snapshot")
  tab.click("Page")
  expect tab.texts(css(".broken h2"))
    == ["Requests", "On-time rate", "Requests by month", "On-time rate by district"]
  tab.click("Headline: Requests")
  tab.click("Latest date")
  expect block_parts(tab, ".pb-number") == ["1,501"]
}

test "a wrong click on a rate doesn't lose its parts" {
  tab = open_example_at("Columns")
  tab.click("On-time rate is Count")
  expect tab.is_visible("These are written as percentages, which can't be added. Is this a rate?")
  tab.click("On-time rate is Rate")
  expect tab.value("Numerator of On-time rate") == "Fixed on time"
}

test "without a date, a trend isn't offered and a snapshot still isn't added" {
  tab = open_example_at("Columns")
  tab.click("Month is Category")
  tab.click("Page")
  expect tab.is_disabled("Add a trend") and tab.is_visible("A trend needs a column of dates.")
  tab.click("Headline: Population")
  expect tab.is_disabled("Total") and tab.count(css(".is-selected .broken")) == 1
}

test "a population that's repeated for each offense is shown only through a filter" {
  tab = start_page(crimes)
  expect tab.is_visible("Repeated for each Offense. Never add it across those, or across dates.")
  tab.click("Confirm all and build the page")
  tab.click("Headline: Cases")
  tab.type("Show", "Population")
  expect tab.has_text(css(".broken"), "is repeated for each “Offense”")
  tab.type("Only rows where", "Offense")
  expect block_parts(tab, ".pb-number") == ["5,000"]
}

test "a description and a unit reach the page" {
  tab = open_example_at("Columns")
  tab.type("Description of Month", "When it was reported.")
  tab.type("Unit of Population", "people")
  tab.click("Page")
  expect tab.texts(css(".pb-description"))[0] == "When it was reported."
  expect tab.texts(css(".pb-number"))[2] == "264,471 people"
}
