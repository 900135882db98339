import test_tabs { BrowserTab, css, open_tab }
import ../samples { fifteen_months, quarters }

with test_tabs

const april = "2026-04,North,20,18,90.0%,1100\n2026-04,South,30,24,80.0%,4100"

fn paste(tab: BrowserTab, text: Str, button: Str) {
  tab.click("Paste a table")
  tab.paste("Table text", text)
  tab.click(button)
}

// A first page about a table, with one of its blocks selected.
fn open_block(text: Str, block: Str) -> BrowserTab {
  tab = open_tab("/")
  paste(tab, text, "Start a new page")
  tab.click("Confirm all and build the page")
  tab.click(block)
  tab
}

fn shown(tab: BrowserTab, selector: Str) -> Text {
  tab.texts(css(".is-selected :is({selector})")).join(" | ")
}

fn set_months(tab: BrowserTab, count: Str) {
  tab.type("Number of months", count)
  tab.press("tab")
}

test "a headline is limited to each period, and names it" {
  tab = open_block(fifteen_months(), "Headline: Requests")
  expect tab.is_checked("All dates") and shown(tab, ".pb-number") == "615"
  tab.click("Last N months")
  expect shown(tab, ".pb-scope, .pb-number, .pb-tally")
    == "Last 12 months: Apr 2025 to Mar 2026 | 495 | Used 24 of 30 rows. Omitted 6 outside the period."
  set_months(tab, "2")
  expect shown(tab, ".pb-scope, .pb-number") == "Last 2 months: Feb 2026 to Mar 2026 | 90"
  for count in ["0", "121", "many"] {
    set_months(tab, count)
    expect shown(tab, ".pb-number") == "90"
  }

  tab.click("Year to date")
  expect shown(tab, ".pb-number") == "135" and tab.value("Dated by") == "Month"
  tab.click("Last full year")
  expect shown(tab, ".pb-number") == "480"
  tab.click("All dates")
  expect shown(tab, ".pb-number") == "615" and not tab.is_visible("Dated by")
}

test "the year's start is the whole page's, and is undone and kept like a period" {
  tab = open_block(fifteen_months(), "Headline: Requests")
  tab.click("Last full year")
  tab.click("Title and introduction")
  tab.type("The page's year starts in", "July")
  tab.reload()
  tab.click("Headline: Requests")
  expect shown(tab, ".pb-number, .pb-footnote")
    == "240 | The table starts in Jan 2025, after this period begins."
  tab.click("Year to date")
  expect shown(tab, ".pb-number") == "375"
  tab.type("The page's year starts in", "January")
  expect shown(tab, ".pb-number") == "135"
  tab.click("Undo")
  expect shown(tab, ".pb-number") == "375"
  tab.click("Undo")
  expect shown(tab, ".pb-number") == "240"
}

test "a period that would cut a quarter is refused with the reason" {
  tab = open_block(quarters, "Headline: Spending")
  tab.click("Last N months")
  set_months(tab, "4")
  expect shown(tab, ".broken h2 + p").contains("would cut through one")
  set_months(tab, "6")
  expect shown(tab, ".pb-number") == "280"
  tab.click("Title and introduction")
  tab.type("The page's year starts in", "February")
  tab.click("Headline: Spending")
  expect tab.texts(css(".periods .is-refused b")) == ["Year to date", "Last full year"]
}

test "a period carries over with the year's start, and outlasts its column" {
  tab = open_block(fifteen_months(), "Headline: Requests")
  tab.click("Year to date")
  tab.type("The page's year starts in", "July")
  paste(tab, "{fifteen_months()}\n{april}".replace("Month", "Period"), "Update this page")
  tab.click("Headline: Requests")
  expect shown(tab, ".broken h2 + p") == "“Month” is no longer in the table."
  expect tab.is_checked("Year to date")
  tab.click("Reassign Month")
  expect shown(tab, ".pb-number, .notice") == "425"
}

test "changing the year's start neither raises a flag nor clears one" {
  tab = open_block(fifteen_months(), "Headline: Requests")
  tab.click("Year to date")
  paste(tab, "{fifteen_months()}\n{april}", "Update this page")
  tab.click("Headline: Requests")
  tab.type("The page's year starts in", "July")
  expect shown(tab, ".notice li") == "It has gone from 135 to 425."
  tab.click("Requests looks right")

  paste(tab, "{fifteen_months()}\n{april}\n{april.replace("-04", "-05")}", "Update this page")
  tab.click("Headline: Requests")
  tab.type("The page's year starts in", "May")
  expect shown(tab, ".pb-number, .notice") == "50"
}

test "a draft from before there were periods covers all dates" {
  tab = open_tab("/")
  source = `"Month,Trees\n2025-01,1\n2026-01,2"`
  roles = `{"Month":{"kind":"date"},"Trees":{"kind":"count"}}`
  block = `{"id":1,"content":{"question":{"measure":"Trees","summary":"total"}}}`
  tab.store(
    :local,
    "work",
    `{"source":` + source + `,"draft":{"roles":` + roles + `,"blocks":[` + block + "]}}",
  )
  tab.reload()
  tab.click("Headline: Trees")
  expect tab.is_checked("All dates") and shown(tab, ".pb-number") == "3"
  tab.click("Year to date")
  expect shown(tab, ".pb-scope") == "Year to date: Jan 2026"
}
