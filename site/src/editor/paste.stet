// The dialog that takes a table, either as the next one for this page or to start a new page.
import icons { Icon }
import uploads
import widgets/dialog
import widgets/toasts
import ../publish/wording
import ../table/tables { Table, Unreadable }
import ./place
import ./work

// A browser takes gigabytes to lay out a million lines in a field.
const max_lines_shown = 150_000

pub var is_open = false

// This outlasts the dialog, so that a stray click outside it loses nothing.
var text = ""
var file_problem: Text? = none

live attempt = tables.try_reading(@text)

fn is_too_long_to_show(source: Str) -> Bool {
  source.bytes.count(byte => byte == '\n') > max_lines_shown
    or source.bytes.count(byte => byte == '\r') > max_lines_shown
}

pub fn open(pasted: Text? = none) {
  if pasted is some(source) { @text = source }
  @file_problem = none
  @is_open = true
}

fn finish() {
  @is_open = false
  @text = ""
}

action read_file(file: File) {
  restart if running

  is_too_large = Files.size(file) > tables.max_bytes
  found = if is_too_large { none } else { await Files.read_text(file) }
  @text = found else ""
  @file_problem = match found {
    some(_) => none
    none if is_too_large => Unreadable.too_large.message()
    none =>
      "That file isn't text in UTF-8. Save it as “CSV UTF-8”, or copy its cells and paste them."
  }
}

fn update_page(table: Table) {
  work.move_to(@text, table)
  finish()
  place.show_top_of_page()
  toasts.show("The page now shows the new table.", kind: :success)
}

action start_page(table: Table) {
  skip if running

  if not await confirm_replacing() { return }
  work.start(@text, table)
  finish()
  place.start_over(:columns)
}

// The builder keeps one page at a time.
pub fn confirm_replacing() -> Bool {
  work.is_untouched_example
    or await dialog.confirm(
      "Replace “{work.draft.heading()}”?",
      detail: "This browser keeps one page at a time. To come back to this one, save its draft first.",
      accept: "Replace it",
      is_destructive: true,
    )
}

pub view PasteDialog() {
  <dialog.Dialog class="paste" aria-label="Paste a table" on.close={@is_open = false}>
    <h2>"Paste a table"</h2>
    <p class="muted">
      "Copy the cells from a spreadsheet, or use a CSV file. The first line names the columns. Nothing leaves this browser."
    </p>
    <uploads.DropZone on.files={if value.first() is some(file) { read_file(file) }}>
      <TableText/>
    </uploads.DropZone>
    <div class="verdict" role="status">
      match @attempt {
        :read(table) => <Comparison table={table}/>
        :refused(:empty) => <p class="danger">{@file_problem else ""}</p>
        :refused(problem) => <p class="danger">{problem.message()}</p>
      }
    </div>
    <Buttons/>
  </dialog.Dialog>
}

view TableText() {
  live is_hidden = is_too_long_to_show(@text)

  fn set_text(source: Str) {
    @text = source
    @file_problem = none
  }

  <textarea
    aria-label="Table text"
    autofocus
    spellcheck="false"
    wrap="off"
    placeholder={
      if @is_hidden {
        "This table has too many lines to show here.\nWhatever you paste or type will replace it."
      } else {
        "Month,District,Requests\n2026-01,Old Town,320\n2026-01,Harborside,251"
      }
    }
    value={if @is_hidden { "" } else { @text }}
    on.input={set_text(value)}
    on.paste={
      if is_too_long_to_show(event.text) {
        event.prevent_default()
        set_text(event.text)
      }
    }
  ></textarea>
}

view Comparison(table: Table) {
  live gone = work.table.names().filter(name => not table.names().has(name))
  live added = table.names().filter(name => not work.dataset.has(name))

  <p>
    <b>
      "{table.row_count.with_noun("row", "rows")} and {table.columns.size.with_noun("column", "columns")}."
    </b>
  </p>
  if @added.size == table.columns.size {
    <p>"None of its columns are in this page's table."</p>
  } else {
    <p>
      "This page's table has {work.table.row_count.with_noun("row", "rows")}, which these would replace."
    </p>
    if wording.name_some(@gone) is some(names) { <p class="warning">"Gone: {names}"</p> }
    if wording.name_some(@added) is some(names) { <p>"New: {names}"</p> }
  }
}

view Buttons() {
  live is_like_this_table = @attempt is :read(table)
    and table.names().count(name => work.dataset.has(name)) * 2 > work.table.columns.size

  <footer>
    <uploads.FileButton
      class="ghost"
      accept=".csv,.tsv,.txt,text/csv"
      multiple={false}
      on.files={if value.first() is some(file) { read_file(file) }}
    >
      <Icon name={icons.folder_open}/>"Open a file"
    </uploads.FileButton>
    <button class="ghost" on.click={@is_open = false}>"Cancel"</button>
    <button
      class.primary={not @is_like_this_table}
      disabled={@attempt is :refused(_)}
      on.click={if @attempt is :read(table) { start_page(table) }}
    >
      "Start a new page"
    </button>
    <button
      class.primary={@is_like_this_table}
      disabled={@attempt is :refused(_)}
      on.click={if @attempt is :read(table) { update_page(copy table) }}
    >
      "Update this page"
    </button>
  </footer>
}
