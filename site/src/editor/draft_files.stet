// Saves the work to a file and opens it again, so that an office can keep a draft for each of its
// tables, and pass it from one editor to the next.
import icons { Icon }
import json
import uploads
import widgets/toasts
import ../publish/document
import ../table/tables
import ./paste
import ./place
import ./work { Work }

const not_a_draft = "That file isn't a draft that Preface saved."

pub view DraftButtons() {
  <uploads.FileButton
    class="ghost icon"
    aria-label="Open a draft"
    data-tip="Open a draft"
    accept=".json"
    multiple={false}
    on.files={if value.first() is some(file) { open_draft(file) }}
  >
    <Icon name={icons.folder_open}/>
  </uploads.FileButton>
  <button
    class="ghost icon"
    aria-label="Save the draft"
    data-tip="Save the draft, with its table"
    on.click={save_draft()}
  >
    <Icon name={icons.save}/>
  </button>
}

pub fn save_draft() {
  name = "{document.file_stem(work.draft)}.preface.json"
  Files.download(Files.from_bytes(name, "application/json", json.encode(work.whole).bytes))
}

action open_draft(file: File) {
  skip if running

  opened = json.try_decode<Work>(await Files.read_text(file) else "") else {
    toasts.show(not_a_draft, kind: :error)
    return
  }

  // An earlier release could save a table with too many cells.
  _ = tables.read_table(opened.source) catch problem {
    toasts.show(
      if problem == :too_many_cells { problem.message() } else { not_a_draft },
      kind: :error,
    )
    return
  }

  if not await paste.confirm_replacing() { return }
  work.open(opened)
  place.show_top_of_page()
}
