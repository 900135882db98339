// Preface builds the page that introduces an open dataset. README.md has a map of the code.
import icons { Icon }
import widgets/dialog
import widgets/shortcuts
import widgets/tabs
import widgets/toasts
import widgets/tooltips
import ./editor/attention { AttentionList }
import ./editor/columns { Columns }
import ./editor/draft_files { DraftButtons }
import ./editor/exporting { ExportButton }
import ./editor/inspector { Inspector }
import ./editor/outline { Outline }
import ./editor/paste { PasteDialog }
import ./editor/place { Screen }
import ./editor/preview { Preview }
import ./editor/rows { Rows }
import ./editor/work
import ./example/example
import ./publish/document

// No handler can download a page that export_page hasn't passed. The only other file is a draft.
claim before exporting.download_page(_, page) { document.export_page returned some(page) }
claim never uses Files.download except [exporting.download_page, draft_files.save_draft]

type Command = undo | redo

const commands = [
  shortcuts.Command { id: Command.undo, label: "Undo", keys: "mod+z" },
  shortcuts.Command { id: Command.redo, label: "Redo", keys: "mod+shift+z" },
]

view Page() {
  var listener = shortcuts.Listener()

  <div
    class="app"
    on.keydown={match @listener.press(event, commands) else return {
      :undo => work.undo()
      :redo => work.redo()
    }}
    on.paste={
      if not event.in_text_field and event.text.has('\n') { paste.open(pasted: event.text) }
    }
  >
    <TopBar/>
    if work.is_example { <ExampleBanner/> }
    if work.is_unreadable {
      <p class="banner danger" role="alert">
        "The page that this browser had kept couldn't be read."
      </p>
    }
    if work.attempt is :refused(problem) {
      <p class="banner danger" role="alert">
        "{problem.message()} Paste another to update this page."
      </p>
    }
    if work.has_save_failed {
      <p class="banner danger" role="alert">
        "This browser couldn't keep your changes. Save the draft before you leave."
      </p>
    }
    <tabs.Panel id="screens" class="screen">
      match place.screen {
        :table => <Rows/>
        :columns => <Columns/>
        :page => <Builder/>
      }
    </tabs.Panel>
    if paste.is_open { <PasteDialog/> }
    <dialog.ConfirmDialog/>
    <toasts.ToastList/>
    <tooltips.Tooltips/>
  </div>
}

view ExampleBanner() {
  <p class="banner">
    "This is an example, about a city that doesn't exist. Pick any block to see what it may show."
    <button class="link" on.click={paste.open(pasted: example.december)}>
      "Try next month's table"
    </button>
  </p>
}

view Builder() {
  <main class="builder">
    <Outline/>
    <div id="desk" class="desk">
      if attention.count > 0 or not attention.vanished.is_empty() {
        <section class="attention" aria-label="Needs attention">
          <h2>
            if attention.count > 0 {
              "Before this page can be exported"
            } else {
              "Settings that have lost their column"
            }
          </h2>
          <AttentionList/>
        </section>
      }
      <Preview/>
    </div>
    <Inspector/>
  </main>
}

view TopBar() {
  <header class="top-bar">
    <p class="brand"><Icon name={icons.book_open_check}/>"Preface"</p>
    <tabs.Tabs
      id="screens"
      aria-label="Screens"
      items={Screen.all}
      selected={place.screen}
      on.select={place.show(value)}
    >
      view label(screen) { {screen.label} }
    </tabs.Tabs>
    <div class="actions">
      <button
        class="ghost icon"
        aria-label="Undo"
        data-tip="Undo"
        disabled={not work.can_undo}
        on.click={work.undo()}
      >
        <Icon name={icons.undo_2}/>
      </button>
      <button
        class="ghost icon"
        aria-label="Redo"
        data-tip="Redo"
        disabled={not work.can_redo}
        on.click={work.redo()}
      >
        <Icon name={icons.redo_2}/>
      </button>
      <DraftButtons/>
    </div>
    <div class="actions main-actions">
      <button on.click={paste.open()}><Icon name={icons.clipboard_paste}/>"Paste a table"</button>
      <ExportButton/>
    </div>
  </header>
}
