import test_tabs { BrowserTab, css, open_tab }
import ../samples { crimes, three_wards }
import ./helpers {
  block_text, chips, filter_by, open_block, open_draft_file, pick, reload_with, save_draft_file,
  start_page, update_with, why_broken,
}
import ./old_drafts

with test_tabs

test "an old draft's filter opens as “is” with its value, from a file or from the browser" {
  tab = open_tab("/")
  if each(true, false) {
    open_draft_file(tab, old_drafts.one_filter_value)
  } else {
    reload_with(tab, old_drafts.one_filter_value)
  }

  tab.click("Headline: Requests (North)")
  expect block_text(tab, "h2, .pb-number, .pb-method")
    == "Requests (North) | 30 | The sum of Requests, where Ward is “North”."
  expect chips(tab) == ["North"] and tab.value("Is or is not") == "keep"

  pick(tab, "Filter values", "South")
  expect block_text(tab, ".pb-number") == "85"
  tab.click("Undo")
  expect block_text(tab, ".pb-number") == "30"
  tab.type("Is or is not", "is not")
  expect block_text(tab, ".pb-number") == "175"
  tab.reload()
  tab.click("Headline: Requests (not North)")
  expect block_text(tab, ".pb-number") == "175" and tab.value("Is or is not") == "leave_out"
}

test "values that are left out are named in the exported page, and kept in a draft" {
  set_time_limit(120s)
  tab = open_block(three_wards, "Headline: Requests")
  filter_by(tab, "Ward", ["East", "South"])
  tab.type("Is or is not", "is not")
  tab.click("Export")
  page = tab.downloads()[0].text()
  expect page.contains(">Requests (not East or South)<") and page.contains("<b>35</b>")
  expect page.contains("leaving out rows where Ward is “East” or “South”.")

  draft = save_draft_file(tab)
  colleague = open_tab("/", browser: "colleague")
  open_draft_file(colleague, draft.replace(`["East","South"]`, "[]"))
  expect colleague.is_visible("That file isn't a draft that Preface saved.")
  open_draft_file(colleague, draft)
  colleague.click("Headline: Requests (not East or South)")
  expect block_text(colleague, ".pb-number") == "35" and chips(colleague) == ["East", "South"]
}

test "the last value is removed only by choosing no filter" {
  tab = open_block(three_wards, "Headline: Requests")
  filter_by(tab, "Ward", ["East", "North"])
  expect tab.is_visible("Remove: East")
  tab.press_in("Filter values", "backspace")
  expect chips(tab) == ["East"] and not tab.is_visible("Remove: East")
  tab.press_in("Filter values", "backspace")
  expect chips(tab) == ["East"] and block_text(tab, ".pb-number") == "115"
  expect tab.is_visible("A filter's last value can't be removed.")
  tab.press("escape")
  tab.type("Only rows where", "No filter")
  expect chips(tab) == [] and block_text(tab, ".pb-number") == "205"
}

test "another column keeps “is not”, and the values that it has too" {
  text = "From,To,Line,Trips\nBay,Bay,Red,1\nHill,Park,Red,2\nPark,Bay,Blue,4\nBay,Park,Blue,8"
  tab = open_block(text, "Headline: Trips")
  filter_by(tab, "From", ["Bay", "Hill"])
  tab.type("Is or is not", "is not")
  tab.type("Only rows where", "To")
  expect block_text(tab, "h2, .pb-number") == "Trips (not Bay) | 10"
  tab.type("Only rows where", "Line")
  expect block_text(tab, "h2, .pb-number") == "Trips (not Blue) | 3"
}

test "a second offense breaks a population that's repeated for each" {
  tab = open_block(crimes, "Headline: Cases")
  tab.type("Show", "Population")
  filter_by(tab, "Offense", ["Fraud", "Theft"])
  expect why_broken(tab).contains("is repeated for each “Offense”")
  tab.click("Remove: Fraud")
  expect block_text(tab, ".pb-number") == "5,000"
}

test "values are found among hundreds, on a phone" {
  set_time_limit(120s)
  lines = List.filled_by(600, at => "Stop {at} on the road from the old harbor to the heights,{at}")
  tab = start_page("Stop,Trees\n{lines.join("\n")}")
  tab.click("Stop is Category")
  tab.click("Confirm all and build the page")
  tab.resize(360, 740)
  tab.click("Headline: Trees")
  tab.type("Only rows where", "Stop")
  expect tab.is_visible("Type to find any of its 600 values.")
  for number in ["599", "77", "p 8 "] {
    tab.type("Filter values", number)
    tab.press("enter")
  }

  expect block_text(tab, ".pb-number") == "684"
  expect not tab.overflows_horizontally(css("html"))
  expect not tab.overflows_horizontally(css(".inspector"))
}

// Two headlines of Requests: where Ward is North or South, and where it's not East.
fn open_two_headlines() -> BrowserTab {
  tab = open_tab("/")
  open_draft_file(tab, old_drafts.one_filter_value)
  tab.click("Headline: Requests (North)")
  pick(tab, "Filter values", "South")
  tab.click("Add a headline")
  tab.type("Show", "Requests")
  filter_by(tab, "Ward", ["East"])
  tab.type("Is or is not", "is not")
  tab
}

fn page_words(tab: BrowserTab) -> List<Text> { tab.texts(css(".notice li, .pb-number")) }

const respelled = three_wards.replace("East", "Eastside")

const flagged_page: List<Text> = [
  "85",
  "It has gone from 90 to 205.",
  "The filter's “East” is no longer in the table. It may have been respelled.",
  "205",
]

test "next month, a new value is left out by “is” and kept by “is not”" {
  set_time_limit(120s)
  tab = open_two_headlines()
  expect page_words(tab) == ["85", "90"]
  april = "2026-04,North,10,5,50.0%,1100\n2026-04,West,7,7,100.0%,900"
  update_with(tab, "{three_wards}\n{april}")
  expect page_words(tab) == ["95", "107"]
}

test "a respelled value stays chosen, and flags its block until she has dealt with it" {
  set_time_limit(120s)
  tab = open_two_headlines()
  update_with(tab, respelled)
  tab.reload()
  expect page_words(tab) == flagged_page
  tab.click("Export")
  expect tab.is_visible("The page isn't ready to export") and tab.downloads().is_empty()
  tab.click("Close")

  tab.click("Headline: Requests (not East)")
  expect chips(tab) == ["East (no rows)"]
  pick(tab, "Filter values", "Eastside")
  expect page_words(tab) == ["85", "90"]
  tab.click("Undo")
  tab.click("Requests (not East) looks right")
  update_with(tab, respelled)
  expect page_words(tab) == ["85", "205"]
}

test "filters go to a reassigned column, and are flagged if that has respelled a value" {
  set_time_limit(120s)
  tab = open_two_headlines()
  east = each("East", "Eastside")
  update_with(tab, three_wards.replace("Ward", "District").replace("East", east))
  expect tab.count(css(".broken")) == 2 and page_words(tab) == []
  tab.click("Reassign Ward")
  expect page_words(tab) == if east == "East" { ["85", "90"] } else { flagged_page }
}

test "picking a renamed column by hand drops no value either" {
  set_time_limit(120s)
  tab = open_two_headlines()
  update_with(tab, three_wards.replace("Ward", "District").replace("South", "Bay"))
  tab.click("Headline: Requests (North or South)")
  tab.type("Only rows where", "District")
  expect chips(tab) == ["North", "South (no rows)"]
  expect page_words(tab)
    .any(it => it.starts_with("The filter's “South” is no longer in the table."))
}
