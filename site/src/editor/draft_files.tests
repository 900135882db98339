import test_tabs { css, open_tab }
import ./helpers { open_december, open_draft_file, reload_with, save_draft_file }
import ./old_drafts

with test_tabs

test "a colleague opens a draft just as it was left, broken blocks and all" {
  set_time_limit(120s)
  tab = open_december()
  colleague = open_tab("/", browser: "colleague")
  open_draft_file(colleague, save_draft_file(tab))
  expect colleague.texts(css(".pb-number"))[0] == "17,576"
  expect colleague.count(css(".broken")) == 3 and colleague.count(css(".notice")) == 2
}

test "a file that isn't a sound draft changes nothing" {
  tab = open_tab("/")
  draft = save_draft_file(tab)
  open_draft_file(
    tab,
    each("Ward,Trees", draft.replace(`"id":2`, `"id":1`), draft.replace("Month,", "District,")),
  )
  expect tab.is_visible("That file isn't a draft that Preface saved.") and tab.is_disabled("Undo")
}

test "a table with too many cells that an earlier release saved is refused with the limit" {
  set_time_limit(120s)
  tab = open_tab("/")
  draft = old_drafts.too_many_cells()
  open_draft_file(tab, draft)
  expect tab.has_text(css(".toast"), "more than 3,000,000 cells") and tab.is_disabled("Undo")

  reload_with(tab, draft)
  expect tab.has_text(css(".banner.danger"), "more than 3,000,000 cells")
  expect tab.texts(css(".published h1")) == ["Trees"]
}

test "an old draft's title and caption are still flagged, and each stays so in a new draft" {
  set_time_limit(120s)
  tab = open_tab("/")
  reload_with(tab, each(old_drafts.joined_words, old_drafts.joined_words_with_figures))
  expect tab.texts(css(".notice li"))
    == ["The figures have changed since you wrote its title and caption. Are those still true?"]
  tab.click("Headline: Requests")
  tab.type("Block title", "")

  colleague = open_tab("/", browser: "colleague")
  open_draft_file(colleague, save_draft_file(tab))
  expect colleague.texts(css(".notice li"))
    == ["The figures have changed since you wrote its caption. Is that still true?"]
}
