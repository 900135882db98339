// What the page tests share: the steps that an editor takes, and ways to read what she then sees.
import test_tabs { BrowserTab, css, open_tab }

// Leaves the dialog open.
pub fn paste_table(tab: BrowserTab, text: Str) {
  tab.click("Paste a table")
  tab.paste("Table text", text)
}

// A new page about a table, whose columns are waiting to be confirmed.
pub fn start_page(text: Str) -> BrowserTab {
  tab = open_tab("/")
  paste_table(tab, text)
  tab.click("Start a new page")
  tab
}

// A first page about a table, with its kinds as they were guessed.
pub fn build_page(text: Str) -> BrowserTab {
  tab = start_page(text)
  tab.click("Confirm all and build the page")
  tab
}

// The same, with one of its blocks selected.
pub fn open_block(text: Str, block: Str) -> BrowserTab {
  tab = build_page(text)
  tab.click(block)
  tab
}

pub fn update_with(tab: BrowserTab, text: Str) {
  paste_table(tab, text)
  tab.click("Update this page")
}

// The example, after a click on one of its blocks or screens.
pub fn open_example_at(label: Str) -> BrowserTab {
  tab = open_tab("/")
  tab.click(label)
  tab
}

// The example, updated with its next month's table.
pub fn open_december() -> BrowserTab {
  tab = open_tab("/")
  tab.click("Try next month's table")
  expect tab.is_visible("Gone: Open cases") and tab.is_visible("New: Backlog")
  tab.click("Update this page")
  tab
}

// Returns the text of the file.
pub fn save_draft_file(tab: BrowserTab) -> Text {
  earlier = tab.downloads().size
  tab.click("Save the draft")
  tab.downloads()[earlier].text()
}

pub fn open_draft_file(tab: BrowserTab, draft: Str) {
  tab.add_file("draft.json", "application/json", draft.bytes)
  tab.type(css(".top-bar input[type=file]"), "draft.json")
}

// Reloads the page, as if the browser had kept this draft.
pub fn reload_with(tab: BrowserTab, draft: Str) {
  tab.store(:local, "work", draft)
  tab.reload()
}

// Picks an option in a field that takes several.
pub fn pick(tab: BrowserTab, field: Str, option: Str) {
  tab.type(field, option)
  tab.click(css("[role=option]", text: option))
  tab.press("escape")
}

// A filter starts with its column's first value, which is taken off unless it's among `values`.
pub fn filter_by(tab: BrowserTab, column: Str, values: [Text]) {
  tab.type("Only rows where", column)
  first = chips(tab)[0]
  for value in values {
    if value != first { pick(tab, "Filter values", value) }
  }

  if not values.has(first) { tab.click("Remove: {first}") }
}

// The options that have been picked, in every field that takes several.
pub fn chips(tab: BrowserTab) -> List<Text> {
  tab.texts(css(".chip")).map(it => it.replace(" ×", ""))
}

pub fn refused_choices(tab: BrowserTab) -> List<Text> { tab.texts(css(".choice.is-refused b")) }

// The parts of the selected block that match.
pub fn block_parts(tab: BrowserTab, selector: Str) -> List<Text> {
  tab.texts(css(".is-selected :is({selector})"))
}

// The same, on one line.
pub fn block_text(tab: BrowserTab, selector: Str) -> Text { block_parts(tab, selector).join(" | ") }

// It's empty unless the selected block is broken.
pub fn why_broken(tab: BrowserTab) -> Text { block_text(tab, ".broken h2 + p") }

// What the page's dictionary says may be done with each column.
pub fn advice(tab: BrowserTab) -> List<Text> { tab.texts(css(".pb-usage")) }
