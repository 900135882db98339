import test_tabs { css, open_tab }
import ./helpers { open_december, open_draft_file, save_draft_file }

with test_tabs

test "a colleague opens a draft just as it was left, broken blocks and all" {
  set_time_limit(120s)
  tab = open_december()
  colleague = open_tab("/", browser: "colleague")
  open_draft_file(colleague, save_draft_file(tab))
  expect colleague.texts(css(".pb-number"))[0] == "17,576"
  expect colleague.count(css(".broken")) == 3 and colleague.count(css(".notice")) == 2
}

test "a file that isn't a sound draft changes nothing" {
  tab = open_tab("/")
  draft = save_draft_file(tab)
  open_draft_file(
    tab,
    each("Ward,Trees", draft.replace(`"id":2`, `"id":1`), draft.replace("Month,", "District,")),
  )
  expect tab.is_visible("That file isn't a draft that Preface saved.") and tab.is_disabled("Undo")
}

test "a table with too many cells that an earlier release saved is refused with the limit" {
  set_time_limit(120s)
  tab = open_tab("/")
  names = List.filled_by(100, at => "c{at}").join(",")
  source = "{names}{`\n1`.repeat(30_001)}"
  draft = `{"source":"` + source + `","draft":{"title":"Trees"}}`
  open_draft_file(tab, draft)
  expect tab.has_text(css(".toast"), "more than 3,000,000 cells") and tab.is_disabled("Undo")

  tab.store(:local, "work", draft)
  tab.reload()
  expect tab.has_text(css(".banner.danger"), "more than 3,000,000 cells")
  expect tab.texts(css(".published h1")) == ["Trees"]
}

// A headline that has gone from 200 to 220, as it was saved when its words were noted as one text.
fn old_draft(baseline: Str) -> Text {
  roles = `{"Month":{"kind":"date"},"Requests":{"kind":"count"}}`
  block = `{"id":1,"content":{"question":{"measure":"Requests","summary":"total"}},`
    + `"title":"Requests","caption":"Two\nlines","baseline":{"words":"Requests\nTwo\nlines",`
    + `"used":2,"faults":0,`
    + baseline
    + "}}"
  `{"source":"Month,Requests\n2026-01,110\n2026-02,110","draft":{"roles":`
    + roles
    + `,"blocks":[`
    + block
    + "]}}"
}

test "an old draft's title and caption are still flagged, and each stays so in a new draft" {
  set_time_limit(120s)
  earlier = `[{"label":"","text":"200","size":"200000000"}]`
  draft = old_draft(
    each(
      `"figures":` + earlier,
      `"figures":` + earlier.replace("200", "220") + `,"figures_for_words":` + earlier,
    )
  )

  tab = open_tab("/")
  tab.store(:local, "work", draft)
  tab.reload()
  expect tab.texts(css(".notice li"))
    == ["The figures have changed since you wrote its title and caption. Are those still true?"]
  tab.click("Headline: Requests")
  tab.type("Block title", "")

  colleague = open_tab("/", browser: "colleague")
  open_draft_file(colleague, save_draft_file(tab))
  expect colleague.texts(css(".notice li"))
    == ["The figures have changed since you wrote its caption. Is that still true?"]
}
