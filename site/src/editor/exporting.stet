// The Export button. It downloads the page, or else shows what's in the way.
import icons { Icon }
import widgets/dialog
import widgets/toasts
import ../publish/document
import ./attention { AttentionList }
import ./work

// app.stet has the claims about when this may be called.
pub fn download_page(name: Str, page: Str) {
  Files.download(Files.from_bytes(name, "text/html", page.bytes))
}

pub view ExportButton() {
  var is_explaining = false

  fn export_page() {
    page = document.export_page(work.dataset, work.draft) else {
      @is_explaining = true
      return
    }

    @is_explaining = false
    name = "{document.file_stem(work.draft)}.html"
    download_page(name, page)
    toasts.show("Exported {name}", kind: :success)
  }

  <button class="primary" aria-label="Export" on.click={export_page()}>
    <Icon name={icons.download}/>
    "Export"
    if attention.count > 0 { <span class="count-badge">{attention.count}</span> }
  </button>
  if @is_explaining {
    is_ready = attention.count == 0 and not work.draft.blocks.is_empty()
    <dialog.Dialog
      class="not-ready"
      aria-label="Before exporting"
      on.close={@is_explaining = false}
    >
      <h2>
        if is_ready { "The page is ready" } else { "The page isn't ready to export" }
      </h2>
      if work.draft.blocks.is_empty() { <p>"It has no blocks yet."</p> }
      <AttentionList on.leave={@is_explaining = false}/>
      <footer>
        <button on.click={@is_explaining = false}>"Close"</button>
        if is_ready {
          <button class="primary" on.click={export_page()}>"Export it"</button>
        }
      </footer>
    </dialog.Dialog>
  }
}
