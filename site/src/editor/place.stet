// Where the editor is in the builder. None of this is saved.
import ../example/example
import ../rules/drafts { Block }
import ./work

pub table Screen | label: Str {
  table          | "Table"
  columns        | "Columns"
  page           | "Page"
}

pub var screen = Screen.page

// With no block selected, the inspector shows the page's title and introduction.
var selected_id: Int? = if work.is_untouched_example { example.first_pick } else { none }

// On a phone, the inspector covers the page, so it stays closed until something is picked.
pub var is_inspector_open = false

pub live selected: Block? = work.draft.blocks.first_where(block => block.id == @selected_id)

pub fn show(screen: Screen) { @screen = screen }

pub fn start_over(screen: Screen) {
  @screen = screen
  @selected_id = none
  @is_inspector_open = false
}

pub fn show_top_of_page() {
  start_over(:page)
  Window.scroll("desk", 0, 0)
}

pub fn select(id: Int?) {
  @selected_id = id
  @is_inspector_open = true
}

// Selects a block, or the masthead, and scrolls the preview to it.
pub fn go_to(id: Int?) {
  @screen = :page
  select(id)
  Window.scroll_into_view(if id is some(block) { "block-{block}" } else { "masthead" })
}

pub fn close_inspector() { @is_inspector_open = false }
