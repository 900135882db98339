// Follows “Your first page” in README.md, step by step.
import test_tabs { css }
import ./helpers { block_text, refused_choices, start_page, update_with }

with test_tabs

const february = """
  Month,Ward,Requests,Fixed,Fixed rate,Population
  2026-01,North,10,9,90%,1000
  2026-01,South,90,45,50%,4000
  2026-02,North,20,18,90%,1100
  2026-02,South,80,40,50%,4100
  """

const march = february.replace("Population", "Residents")
  + "\n2026-03,North,40,32,80%,1200\n2026-03,South,60,36,60%,4200"

test "a newcomer builds a page, updates it and exports it, as README.md shows" {
  set_time_limit(120s)

  // A table that's copied from README.md's plain text is indented.
  indent = each("", "   ")
  tab = start_page(february.lines().map(line => "{indent}{line}\n").join(""))
  expect tab.texts(css(".column-card [aria-pressed=true]"))
    == ["Date", "Category", "Count", "Count", "Rate", "Snapshot"]
  expect tab.value("Numerator of Fixed rate") == "Fixed"
  expect tab.value("Denominator of Fixed rate") == "Requests"
  tab.click("Confirm all and build the page")
  expect tab.count(css(".pb-block")) == 6
  expect tab.texts(css(".pb-number, .pb-bars li"))
    == ["200", "56.0%", "5,200", "South 170", "North 30"]

  tab.click("Headline: Population")
  expect block_text(tab, ".pb-tally") == "Used 2 of 4 rows. Omitted 2 from an earlier date."
  expect refused_choices(tab) == ["Total"]
  tab.click("See the rows")
  expect tab.texts(css("tbody .badge"))[1..3] == ["Omitted: from an earlier date", "Used"]
  tab.click("Page")
  tab.click("Title and introduction")
  tab.type("Page title", "Street repairs")
  tab.click("Export")
  expect tab.downloads().map(file => file.name) == ["street-repairs.html"]

  update_with(tab, march.lines().map(line => "{indent}{line}\n").join(""))
  expect tab.texts(css(".pb-number, .broken h2")) == ["300", "60.0%", "Population", "Dictionary"]
  tab.click("Reassign Population")
  expect tab.texts(css(".notice li, .pb-number, .broken h2"))
    == ["It has gone from 200 to 300.", "300", "60.0%", "5,400"]
  tab.click("Requests looks right")
  tab.click("Export")
  page = tab.downloads()[1].text()
  for words in ["300", "60.0%", "Residents", "5,400"] { expect page.contains(">{words}<") }
}
