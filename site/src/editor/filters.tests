import json
import test_tabs { BrowserTab, css, open_tab }
import ../samples { three_wards }

with test_tabs

fn shown(tab: BrowserTab, selector: Str) -> Text {
  tab.texts(css(".is-selected :is({selector})")).join(" | ")
}

fn open_file(tab: BrowserTab, text: Str) {
  tab.add_file("draft.json", "application/json", text.bytes)
  tab.type(css(".top-bar input[type=file]"), "draft.json")
}

// A headline of Requests where Ward is North, as it was saved when a filter had one value.
fn old_draft() -> Text {
  roles = `{"Month":{"kind":"date"},"Ward":{"kind":"category"},"Requests":{"kind":"count"}}`
  question = `{"measure":"Requests","summary":"total","filter":{"column":"Ward","value":"North"}}`
  blocks = `[{"id":1,"content":{"question":` + question + "}}]"
  `{"source":`
    + json.quote(three_wards)
    + `,"draft":{"roles":`
    + roles
    + `,"blocks":`
    + blocks
    + "}}"
}

test "an old draft's filter opens as “is” with its value, from a file or from the browser" {
  tab = open_tab("/")
  if each(true, false) {
    open_file(tab, old_draft())
  } else {
    tab.store(:local, "work", old_draft())
    tab.reload()
  }

  tab.click("Headline: Requests (North)")
  expect shown(tab, "h2, .pb-number, .pb-method")
    == "Requests (North) | 30 | The sum of Requests, where Ward is “North”."
}
