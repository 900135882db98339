import test_tabs { BrowserTab, css, open_tab }

with test_tabs

fn titles(tab: BrowserTab) -> List<Text> { tab.texts(css(".pb-block h2")) }

test "a first visit shows the example" {
  tab = open_tab("/")
  expect tab.texts(css(".published h1")) == ["Street repair requests"]
  expect tab.count(css(".pb-block")) == 8 and tab.count(css(".pb-tally")) == 8
  expect tab.texts(css(".is-selected h2")) == ["Population"]
}

test "a new block goes after the selected one, and shows something new" {
  tab = open_tab("/")
  tab.click("Headline: Requests")
  tab.click("Add a headline")
  expect titles(tab)[..3] == ["Requests", "Fixed on time", "On-time rate"]
  tab.click("Remove block")
  expect titles(tab)[..3] == ["Requests", "On-time rate", "Population"]
}

test "blocks are put in order by dragging" {
  tab = open_tab("/")
  tab.drag("Headline: Population", "Headline: Requests")
  expect titles(tab)[..3] == ["Population", "Requests", "On-time rate"]
}

test "what's typed shows at once, and is still there after a reload" {
  tab = open_tab("/")
  tab.click("Title and introduction")
  tab.type("Page title", "Potholes")
  tab.click(css(".pb-block h2", text: "Population"))
  tab.type("Block title", "Residents")
  tab.type("Caption", "An estimate.")
  tab.reload()
  expect tab.texts(css(".published h1")) == ["Potholes"] and titles(tab)[2] == "Residents"
  expect tab.texts(css(".pb-caption"))[0] == "An estimate."
}

test "a run of typing is one step to undo, and a removal is another" {
  tab = open_tab("/")
  expect tab.is_disabled("Undo")
  tab.click("Headline: Requests")
  tab.type("Block title", "Re")
  tab.type("Block title", "Reports")
  tab.click("Remove block")
  tab.press("ctrl+z")
  expect titles(tab)[0] == "Reports"
  tab.click("Undo")
  expect titles(tab)[0] == "Requests" and tab.is_disabled("Undo")
  tab.click("Redo")
  expect titles(tab)[0] == "Reports"
}

test "two tabs share one page, and neither can undo the other's work" {
  (first, second) = (open_tab("/"), open_tab("/"))
  first.click("Add a dictionary")
  second.click("Add a trend")
  expect titles(first).size == 10 and titles(first) == titles(second)
  expect first.is_disabled("Undo")
}

test "the editor is told if her work can't be saved" {
  tab = open_tab("/")
  tab.set_storage_full(true)
  tab.click("Add a headline")
  expect tab.count(css(".banner.danger")) == 1 and titles(tab).size == 9
}

test "the editor is told if what was kept is damaged" {
  tab = open_tab("/")
  tab.store(:local, "work", "\{")
  tab.reload()
  expect tab.is_visible("The page that this browser had kept couldn't be read.")
}

test "nothing that's clicked or typed at random makes the page panic" {
  set_time_limit(120s)
  tab = open_tab("/")
  if each(false, true) {
    tab.click("Try next month's table")
    tab.click("Update this page")
  }

  tab.run_random_steps(80)
}

test "every screen fits a phone, where the inspector opens only when it's asked for" {
  tab = open_tab("/")
  tab.resize(360, 740)
  expect not tab.is_visible(css(".inspector"))
  tab.click("Headline: Population")
  expect tab.is_visible(css(".inspector"))
  tab.click("Done")
  for screen in ["Page", "Columns", "Table"] {
    tab.click(css("[role=tab]", text: screen))
    expect not tab.overflows_horizontally(css("html"))
      and not tab.overflows_horizontally(css(".screen"))
  }
}
