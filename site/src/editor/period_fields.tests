import test_tabs { BrowserTab, css, open_tab }
import ../samples { fifteen_months, quarters, visits }
import ./old_drafts
import ./helpers {
  block_parts, block_text, build_page, filter_by, open_block, open_draft_file, reload_with,
  save_draft_file, update_with, why_broken,
}

with test_tabs

const compare = "Compare with a year earlier"
const april = "2026-04,North,20,18,90.0%,1100\n2026-04,South,30,24,80.0%,4100"

fn set_months(tab: BrowserTab, count: Str) {
  tab.type("Number of months", count)
  tab.press("tab")
}

test "a headline is limited to each period, and names it" {
  tab = open_block(fifteen_months(), "Headline: Requests")
  expect tab.is_checked("All dates") and block_text(tab, ".pb-number") == "615"
  tab.click("Last N months")
  expect block_text(tab, ".pb-scope, .pb-number, .pb-tally")
    == "Last 12 months: Apr 2025 to Mar 2026 | 495 | Used 24 of 30 rows. Omitted 6 outside the period."
  set_months(tab, "2")
  expect block_text(tab, ".pb-scope, .pb-number") == "Last 2 months: Feb 2026 to Mar 2026 | 90"
  for count in ["0", "121", "many"] {
    set_months(tab, count)
    expect block_text(tab, ".pb-number") == "90"
  }

  tab.click("Year to date")
  expect block_text(tab, ".pb-number") == "135" and tab.value("Dated by") == "Month"
  tab.click("Last full year")
  expect block_text(tab, ".pb-number") == "480"
  tab.click("All dates")
  expect block_text(tab, ".pb-number") == "615" and not tab.is_visible("Dated by")
}

test "the year's start is the whole page's, and is undone and kept like a period" {
  tab = open_block(fifteen_months(), "Headline: Requests")
  tab.click("Last full year")
  tab.click("Title and introduction")
  tab.type("The page's year starts in", "July")
  tab.reload()
  tab.click("Headline: Requests")
  expect block_text(tab, ".pb-number, .pb-footnote")
    == "240 | The table starts in Jan 2025, after this period begins."
  tab.click("Year to date")
  expect block_text(tab, ".pb-number") == "375"
  tab.type("The page's year starts in", "January")
  expect block_text(tab, ".pb-number") == "135"
  tab.click("Undo")
  expect block_text(tab, ".pb-number") == "375"
  tab.click("Undo")
  expect block_text(tab, ".pb-number") == "240"
}

test "a period that would cut a quarter is refused with the reason" {
  tab = open_block(quarters, "Headline: Spending")
  tab.click("Last N months")
  set_months(tab, "4")
  expect why_broken(tab).contains("would cut through one")
  set_months(tab, "6")
  expect block_text(tab, ".pb-number") == "280"
  tab.click("Title and introduction")
  tab.type("The page's year starts in", "February")
  tab.click("Headline: Spending")
  expect tab.texts(css(".periods .is-refused b")) == ["Year to date", "Last full year"]
}

test "a period carries over with the year's start, and outlasts its column" {
  tab = open_block(fifteen_months(), "Headline: Requests")
  tab.click("Year to date")
  tab.type("The page's year starts in", "July")
  update_with(tab, "{fifteen_months()}\n{april}".replace("Month", "Period"))
  tab.click("Headline: Requests")
  expect why_broken(tab) == "“Month” is no longer in the table."
  expect tab.is_checked("Year to date")
  tab.click("Reassign Month")
  expect block_text(tab, ".pb-number, .notice") == "425"
}

test "a new start of the year keeps a flagged block's baseline, and raises no flag on a ready one" {
  tab = open_block(fifteen_months(), "Headline: Requests")
  tab.click("Year to date")
  update_with(tab, "{fifteen_months()}\n{april}")
  tab.click("Headline: Requests")
  tab.type("The page's year starts in", "July")
  expect block_text(tab, ".notice li") == "It has gone from 135 to 425."
  tab.click("Requests looks right")

  update_with(tab, "{fifteen_months()}\n{april}\n{april.replace("-04", "-05")}")
  tab.click("Headline: Requests")
  tab.type("The page's year starts in", "May")
  expect block_text(tab, ".pb-number, .notice") == "50"
}

test "a flagged block is still compared with its old figure when the year's start changes" {
  text = "Month,Ward,Requests\n2026-01,North,100\n2026-02,North,100\n2026-02,East,5"
  tab = open_block(text, "Headline: Requests")
  tab.click("Year to date")
  filter_by(tab, "Ward", ["East"])
  tab.type("Is or is not", "is not")
  expect block_text(tab, ".pb-number") == "200"

  update_with(tab, text.replace("East", "Eastside"))
  tab.click("Headline: Requests (not East)")
  lost = "The filter's “East” is no longer in the table. It may have been respelled."
  expect block_parts(tab, ".notice li, .pb-number") == [lost, "205"]
  tab.type("The page's year starts in", "February")
  expect block_parts(tab, ".notice li, .pb-number") == ["It has gone from 200 to 105.", lost, "105"]
}

test "a flag goes if the year's new start brings its figure back within bounds" {
  text = "Month,Requests\n2026-01,100\n2026-02,100"
  tab = open_block(text, "Headline: Requests")
  tab.click("Year to date")
  update_with(tab, "{text.replace("01,100", "01,900")}\n2026-03,100")
  tab.click("Headline: Requests")
  expect block_text(tab, ".notice li") == "It has gone from 200 to 1,100."
  tab.type("The page's year starts in", "February")
  expect block_text(tab, ".notice, .pb-number") == "200"
}

test "a draft from before there were periods covers all dates" {
  tab = open_tab("/")
  reload_with(tab, old_drafts.before_periods)
  tab.click("Headline: Trees")
  expect tab.is_checked("All dates") and block_text(tab, ".pb-number") == "3"
  tab.click("Year to date")
  expect block_text(tab, ".pb-scope") == "Year to date: Jan 2026"
}

fn open_compared(text: Str, block: Str) -> BrowserTab {
  tab = open_block(text, block)
  tab.click("Year to date")
  tab.click(compare)
  tab
}

fn why_not_compared(tab: BrowserTab) -> Text {
  expect tab.is_disabled(compare) and not tab.is_checked(compare)
  tab.texts(css(".comparison small")).join("")
}

test "a comparison is shown, undone and kept" {
  tab = open_compared(fifteen_months(), "Headline: Requests")
  tab.click("Undo")
  expect block_text(tab, ".pb-number, .pb-change") == "135"
  tab.click("Redo")
  tab.reload()
  tab.click("Headline: Requests")
  expect block_text(tab, ".pb-number, .pb-change")
    == "135 | Up 15 (12.5%) from 120 for Jan 2025 to Mar 2025"
  expect tab.texts(css(".account h3, .account li"))[..2]
    == ["12 of 30 rows used", "6 of them for the comparison"]
}

test "all dates, 13 months, shares and trends can't be compared" {
  tab = open_compared(fifteen_months(), "Ranking: Requests by ward")
  expect tab.is_disabled("Shares of the whole")
  tab.click("Last N months")
  expect tab.is_checked(compare)
  set_months(tab, "13")
  expect why_not_compared(tab).contains("at most 12 months")
    and block_text(tab, ".pb-amount") == "375 | 160"
  tab.click("All dates")
  expect why_not_compared(tab).contains("at most 12 months")
  tab.click("Year to date")
  tab.click("Shares of the whole")
  expect why_not_compared(tab).starts_with("Only a headline or bars")
  tab.click("Trend: Requests by month")
  tab.click("Year to date")
  expect why_not_compared(tab).starts_with("Only a headline or bars")
}

test "a repeated row refuses a comparison, and turning that off mends the block" {
  tab = open_compared(fifteen_months(), "Headline: Population")
  update_with(tab, "{fifteen_months()}\n2025-03,North,10,5,50.0%,1000")
  tab.click("Headline: Population")
  expect why_broken(tab).contains("rows 5 and 31")
  tab.click(compare)
  expect block_text(tab, ".pb-number") == "5,200"
    and why_not_compared(tab).contains("rows 5 and 31")
}

test "the table tells a comparison's rows from the block's own" {
  tab = open_compared(visits, "Headline: Visits")
  tab.click("See the rows")
  expect tab.texts(css("tbody .badge"))
    == List<Text>.filled(3, "Used for the comparison")
      + ["Omitted: outside the period", "Used", "Used", "Omitted: Date blank"]
}

test "the exported page has the comparisons that the preview has, even one that wasn't made" {
  tab = open_compared(fifteen_months(), "Ranking: Requests by ward")
  tab.click("Headline: Requests")
  tab.click("Last N months")
  tab.click(compare)
  tab.click("Export")
  expect tab.texts(css(".pb-change")) == [
    "Not compared: that would use rows from Apr 2025, but none from Apr 2024.",
    "Down 15 (16.7%) from 90",
    "Up 30 (100.0%) from 30",
  ]
  page = tab.downloads()[0].text()
  for words in tab.texts(css(".pb-scope, .pb-change, .pb-tally")) {
    expect page.contains(">{words}<")
  }

  tab.resize(360, 740)
  expect not tab.overflows_horizontally(css("html"))
}

// A compared headline, and columns and a running total for the last 3 months, after a reload.
fn open_monthly_page() -> BrowserTab {
  tab = build_page(fifteen_months())
  for block in [
    "Headline: On-time rate",
    "Headline: Population",
    "Ranking: Requests by ward",
    "Dictionary: Dictionary",
  ] {
    tab.click(block)
    tab.click("Remove block")
  }

  tab.click("Headline: Requests")
  tab.click("Year to date")
  tab.click(compare)
  tab.click("Trend: Requests by month")
  tab.click("Last N months")
  set_months(tab, "3")
  tab.click("Add a trend")
  tab.type("Show", "Requests")
  tab.click("Running total")
  tab.click("Last N months")
  set_months(tab, "3")
  tab.reload()
  tab
}

// Each block's dates, figures and notices.
fn page_words(tab: BrowserTab) -> Text {
  for at in 2..=3 { tab.click(css(".pickable:nth-child({at}) summary")) }
  tab.texts(css(".pb-scope, .pb-number, .pb-change, .pb-values b, .notice li")).join(" | ")
}

const page_in_april = "It has gone from 135 to 185. | Year to date: Jan 2026 to Apr 2026 | 185 | "
  + "Up 25 (15.6%) from 160 for Jan 2025 to Apr 2025 | "
  + "Last 3 months: Feb 2026 to Apr 2026 | 45 | 45 | 50 | "
  + "Last 3 months: Feb 2026 to Apr 2026 | 45 | 90 | 140"

test "next month the periods move, and only a large change or a revision is flagged" {
  set_time_limit(120s)
  tab = open_monthly_page()
  expect page_words(tab)
    .ends_with("45 | 45 | 45 | Last 3 months: Jan 2026 to Mar 2026 | 45 | 90 | 135")
  next = "{fifteen_months()}\n{april}"
  update_with(tab, next)
  expect page_words(tab) == page_in_april
  tab.click("Undo")
  update_with(tab, next.replace("2026-02,North,20", "2026-02,North,22"))
  expect tab.texts(css(".notice li")).count(it => it.starts_with("Feb 2026 has been revised")) == 2
}

test "a draft file keeps its periods and comparisons, through a column that's renamed" {
  set_time_limit(120s)
  first = open_monthly_page()
  update_with(first, "{fifteen_months()}\n{april}".replace("Month", "Period"))
  tab = open_tab("/", browser: "colleague")
  open_draft_file(tab, save_draft_file(first))
  expect tab.count(css(".broken")) == 3
  tab.click("Reassign Month")
  expect page_words(tab) == page_in_april
}
