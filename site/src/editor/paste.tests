import test_tabs { css, open_tab }
import ../samples { wards }
import ./helpers { block_parts, build_page, open_block, paste_table, start_page, update_with }

with test_tabs

test "a pasted table is confirmed, and gets a first page" {
  tab = open_tab("/")
  paste_table(tab, wards.replace(",", "\t"))
  expect tab.texts(css(".verdict b")) == ["6 rows and 7 columns."]
  tab.click("Start a new page")
  expect tab.count(css(".column-card.is-unconfirmed")) == 7
  tab.click("Confirm Month")
  tab.click("Ward is Category")
  expect tab.count(css(".column-card.is-unconfirmed")) == 5
  tab.click("Confirm all and build the page")
  expect tab.texts(css(".pb-number")) == ["400", "51.3%", "5,700"]
  expect tab.texts(css(".pb-bars li")) == ["South 340", "North 60"]
}

test "a table that can't be read says why, and can't be used" {
  tab = open_tab("/")
  paste_table(tab, "Ward,Trees\nNorth,1,200")
  expect tab.is_visible("Line 2 has more cells than there are column names.")
  expect tab.is_disabled("Start a new page") and tab.is_disabled("Update this page")
}

test "closing the dialog keeps what was pasted, and changes nothing" {
  tab = open_tab("/")
  paste_table(tab, wards)
  tab.press("escape")
  expect tab.is_disabled("Undo")
  tab.click("Paste a table")
  expect tab.value("Table text") == wards
}

test "a page that's been worked on is replaced only after asking, and Undo brings it back" {
  tab = open_tab("/")
  tab.click("Title and introduction")
  tab.type("Page title", "Potholes")
  paste_table(tab, wards)
  tab.click("Start a new page")
  tab.press("escape")
  expect tab.texts(css(".published h1")) == ["Potholes"]
  tab.click("Start a new page")
  tab.click("Replace it")
  expect tab.count(css(".column-card")) == 7
  tab.click("Undo")
  tab.click("Page")
  expect tab.texts(css(".published h1")) == ["Potholes"]
    and tab.texts(css(".pb-number"))[0] == "15,951"
}

test "a file is read into the dialog, unless it isn't text" {
  tab = open_tab("/")
  tab.add_file("wards.csv", "text/csv", wards.bytes)
  tab.add_file("wards.xlsx", "application/zip", [0x50, 0x4b, 0xff, 0xfe])
  tab.click("Paste a table")
  tab.drop_files("Table text", ["wards.csv"])
  expect tab.texts(css(".verdict b")) == ["6 rows and 7 columns."]
  tab.drop_files("Table text", ["wards.xlsx"])
  expect tab.has_text(css(".verdict"), "isn't text") and tab.is_disabled("Start a new page")
}

test "a table can be pasted straight onto the page" {
  tab = open_tab("/")
  tab.paste("Title and introduction", wards)
  expect tab.value("Table text") == wards
}

test "dates can be read with the day first" {
  tab = start_page("When,Trees\n1/2/2026,4\n1/3/2026,5")
  expect tab.is_visible("2 Jan 2026 to 3 Jan 2026")
  tab.click("The day comes first, so 3/9/2026 is in September")
  expect tab.is_visible("1 Feb 2026 to 1 Mar 2026")
}

test "a table with too many cells is refused, and its lines are kept out of the field" {
  set_time_limit(120s)
  tab = open_tab("/")
  paste_table(tab, "{List.filled_by(100, at => "c{at}").join(",")}{"\n1".repeat(200_000)}")
  expect tab.has_text(css(".verdict"), "more than 3,000,000 cells")
  expect tab.value("Table text") == "" and tab.is_disabled("Update this page")
  expect tab.is_disabled("Start a new page") and tab.is_disabled("Undo")
  tab.paste("Table text", wards)
  expect tab.texts(css(".verdict b")) == ["6 rows and 7 columns."]
}

test "a sum line with no label is omitted by every block, this month and the next" {
  rows = "Month,Ward,Requests\n2026-01,North,10\n2026-01,South,20\n2026-01,East,30"
  tab = build_page("{rows}\n,,60")
  expect tab.texts(css(".pb-number")) == ["60", "3"]
  expect tab.texts(css(".pb-tally")) == List.filled(5, "Used 3 of 4 rows. Omitted 1 total line.")

  update_with(tab, "{rows}\n2026-01,West,5\n,,65")
  tab.click("Headline: Requests")
  expect block_parts(tab, ".notice, .pb-number, .pb-tally")
    == ["65", "Used 4 of 5 rows. Omitted 1 total line."]
}

test "a copy with ditto marks and a wrapped heading has all of its rows" {
  tab = build_page(
    "Ward\tContractor\t\"Repairs\ndone\"\nNorth\tAcme\t10\nSouth\t\"\t20\nEast\t\"\t40\nWest\tBolt\t80"
  )
  expect tab.texts(css(".pb-number"))[0] == "150"
  expect tab.texts(css(".pb-tally"))[0] == "Used 4 of 4 rows. Omitted 0."
  expect tab.texts(css(".pb-bars li")) == ["West 80", "East 40", "South 20", "North 10"]
}

test "a ditto mark is ranked as it's written" {
  tab = open_block(
    "Ward\tContractor\tRepairs\nNorth\tAcme\t10\nSouth\t\"\t20\nEast\t\"\t40\nWest\tBolt\t80",
    "Ranking: Repairs by ward",
  )
  tab.type("Ranked by", "Contractor")
  expect block_parts(tab, ".pb-bars li, .pb-tally")
    == ["Bolt 80", "\" 60", "Acme 10", "Used 4 of 4 rows. Omitted 0."]
}
