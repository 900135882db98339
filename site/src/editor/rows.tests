import test_tabs { css, open_tab, wait }
import ./helpers { start_page }

with test_tabs

test "a block's omitted rows can be looked up in the table" {
  tab = open_tab("/")
  tab.click("Headline: On-time rate")
  tab.click("See the rows")
  tab.type(css("input[type=search]"), "omitted")
  wait(1s)
  expect tab.texts(css("tbody td"))[..5]
    == ["28", "Omitted: Fixed on time blank", "2026-05", "Millbrook", "110"]
  expect tab.count(css("tbody tr")) == 1
}

test "cells are shown as they were pasted, and can be searched" {
  tab = start_page("Trees\n\"1,200\"\n90\n300\nn/a")
  tab.click("Table")
  expect tab.texts(css("tbody td:last-child")) == ["1,200", "90", "300", "n/a"]
  expect tab.texts(css("mark")) == ["n/a"]
  tab.type(css("input[type=search]"), "300")
  wait(1s)
  expect tab.texts(css("tbody td")) == ["3", "300"]
}
