import test_tabs { BrowserTab, css, open_tab }
import ../example/example
import ./helpers { block_parts, open_block, open_december, update_with, why_broken }

with test_tabs

fn broken(tab: BrowserTab) -> List<Text> { tab.texts(css(".broken h2")) }

test "next month's table breaks the vanished column's blocks, and flags two others" {
  tab = open_december()
  expect broken(tab) == ["Open cases by month", "Open cases by district", "Dictionary"]
  expect tab.texts(css(".notice li")) == [
    "More rows can't be used than before: 1 with Population unreadable.",
    "The figures have changed since you wrote its caption. Is that still true?",
  ]

  expect tab.texts(css(".pb-number"))[0] == "17,576"
  expect tab.count(css(".outline .status-icon")) == 5
  tab.reload()
  expect broken(tab).size == 3 and tab.count(css(".notice")) == 2
}

test "reassigning the column mends all of its blocks, with the new figures" {
  tab = open_december()
  tab.click("Reassign Open cases")
  expect broken(tab) == [] and tab.texts(css(".pb-ring b")) == ["741"]
  expect tab.texts(css(".pb-name"))[5] == "Backlog"
  expect tab.texts(css(".pb-description"))[5].starts_with("Requests still waiting")
  tab.click("Undo")
  expect broken(tab).size == 3
}

test "one block can be reassigned by itself" {
  tab = open_december()
  tab.click("Trend: Open cases by month")
  tab.type("Show", "Backlog")
  tab.click("Dictionary: Dictionary")
  tab.click("Open cases (vanished)")
  expect broken(tab) == ["Open cases by district"]
}

test "changing something else doesn't mend a broken block" {
  tab = open_december()
  tab.click("Ranking: Open cases by district")
  tab.click("Bars")
  tab.type("Only rows where", "District")
  expect broken(tab).size == 3
}

test "a notice goes when the block is approved or its caption is rewritten" {
  tab = open_december()
  tab.click("Reassign Open cases")
  tab.click("Population looks right")
  expect tab.count(css(".attention")) == 1
  tab.click("Trend: Requests by month")
  tab.type("Caption", "Requests rose again in December.")
  expect tab.count(css(".notice")) == 0 and tab.count(css(".attention")) == 0
}

test "a rate is broken when its denominator vanishes" {
  tab = open_tab("/")
  update_with(tab, example.november.replace("District,Requests,", "District,Reports,"))
  expect broken(tab).has("On-time rate by district")
  tab.click("Reassign Requests")
  expect broken(tab) == [] and tab.texts(css(".pb-number"))[1] == "76.7%"
}

test "a vanished date breaks only the blocks that go by it" {
  tab = open_tab("/")
  update_with(tab, example.november.replace("Month,", "Period,"))
  expect tab.texts(css(".pb-block h2")) == ["Requests", "On-time rate", "On-time rate by district"]
  tab.click("Headline: Population")
  tab.type("Dated by", "Period")
  expect block_parts(tab, ".pb-number") == ["264,471"]
}

test "a block that's mended by hand is still compared with last month's" {
  tab = open_tab("/")
  update_with(tab, example.december.replace("262,66.0%,247", "262,66.0%,250"))
  tab.click("Trend: Open cases by month")
  tab.type("Show", "Backlog")
  expect block_parts(tab, ".notice li") == ["Jan 2026 has been revised from 677 to 680."]
  tab.type("Show", "Requests")
  expect tab.count(css(".is-selected .notice")) == 0
}

fn months(count: Int) -> Text {
  "Month,Requests{List.filled_by(count, at => "\n2026-{(at + 1).zero_pad(2)},100").join("")}"
}

// A headline that had these words over 1,100, and now shows 1,200.
fn open_outdated(title: Str, caption: Str) -> BrowserTab {
  tab = open_block(months(11), "Headline: Requests")
  tab.type("Block title", title)
  tab.type("Caption", caption)
  update_with(tab, months(12))
  tab.click("Headline: {title}")
  tab
}

fn named_parts(tab: BrowserTab) -> List<Str> {
  notices = tab.texts(css(".notice li")).join(" ")
  ["title", "caption"].filter(part => notices.contains(part))
}

test "a new title leaves the flag on a caption, through a reload and another paste" {
  set_time_limit(120s)
  tab = open_outdated("Requests to November", "Residents have made 1,100 requests this year.")
  expect tab.texts(css(".pb-number"))[0] == "1,200" and named_parts(tab) == ["title", "caption"]
  tab.type("Block title", "Requests to December")
  expect named_parts(tab) == ["caption"]
  tab.reload()
  expect named_parts(tab) == ["caption"]
  update_with(tab, months(12))
  expect named_parts(tab) == ["caption"]
  tab.click("Export")
  expect tab.downloads().is_empty()
  tab.click("Close")

  tab.click("Headline: Requests to December")
  tab.type("Caption", "Residents have made 1,200 requests this year.")
  expect tab.count(css(".notice")) == 0
  tab.click("Export")
  expect tab.downloads().size == 1
}

test "a new caption leaves the flag on a title, until it looks right" {
  tab = open_outdated("1,100 requests", "To November.")
  tab.type("Caption", "To December.")
  expect named_parts(tab) == ["title"]
  tab.click("1,100 requests looks right")
  expect tab.count(css(".notice")) == 0
  tab.click("Undo")
  expect named_parts(tab) == ["title"]
}

test "a caption that's changed while its block is broken counts as changed" {
  tab = open_block("Ward,Trees\nNorth,40\nSouth,60", "Headline: Trees")
  tab.type("Block title", "100 trees")
  tab.type("Caption", "We planted 100.")
  update_with(tab, "Ward,Planted\nNorth,50\nSouth,60")
  tab.click("Headline: 100 trees")
  expect why_broken(tab) == "“Trees” is no longer in the table."
  tab.type("Caption", "We planted 110.")
  tab.click("Reassign Trees")
  expect block_parts(tab, ".notice li, .pb-number")
    == ["The figures have changed since you wrote its title. Is that still true?", "110"]
}
