import test_tabs { css, open_tab }
import ../example/example
import ./helpers { open_december, start_page, update_with }

with test_tabs

test "a page that's ready is downloaded, with the figures that the preview shows" {
  tab = open_tab("/")
  tab.click("Export")
  [file] = tab.downloads() else panic("one file is downloaded")
  expect file.name == "street-repair-requests.html"
  page = file.text()
  for figure in tab.texts(css(".pb-number b, .pb-amount, .pb-tally")) {
    expect page.contains(">{figure}<")
  }
}

test "next month's page is exported only once everything has been dealt with" {
  tab = open_december()
  expect tab.texts(css(".count-badge")) == ["6"]
  tab.click("Export")
  tab.click(css("dialog .vanished button"))
  tab.click(css("dialog .link", text: "Population"))
  tab.click("Population looks right")
  tab.click("Export")
  expect tab.texts(css("dialog .link")) == ["Requests by month"] and tab.downloads().is_empty()
  tab.click("Close")
  tab.click("Requests by month looks right")
  tab.click("Export")
  page = tab.downloads()[0].text()
  expect page.contains("17,576") and page.contains("Backlog") and not page.contains("Open cases")
}

test "a page with no blocks isn't exported" {
  tab = start_page("Trees\n4")
  tab.click("Export")
  expect tab.is_visible("It has no blocks yet.") and tab.downloads().is_empty()
}

test "a page that's mended in the dialog can be exported from there" {
  tab = open_tab("/")
  update_with(tab, example.november.replace("Open cases", "Backlog"))
  tab.click("Export")
  expect not tab.is_visible("Export it")
  tab.click(css("dialog .vanished button"))
  tab.click("Export it")
  expect tab.downloads().size == 1 and tab.count(css("dialog")) == 0
}
