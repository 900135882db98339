// Writes the exported page: one HTML file, with its styles inside it and no scripts.
import markup
import unicode
import ../rules/drafts { Block, Draft }
import ../table/datasets { Dataset }
import ./blocks
import ./reports
import ./review

const styles: Str = embed "../../published.css"

// Returns none for a page that has no blocks, or still needs attention.
pub fn export_page(dataset: Dataset, draft: Draft) -> Text? {
  claim (result is not none)
    == (draft.blocks.size > 0
      and draft.unconfirmed.is_empty()
      and draft.blocks.all(block => is_ready(dataset, block)))

  // Nothing goes out under the name of a column that the table doesn't have.
  claim if result is not none {
    every block in draft.blocks {
      every name: Text {
        if block.content.names(name) { dataset.has(name) }
      }
    }
  }

  if draft.blocks.is_empty() or not draft.unconfirmed.is_empty() { return none }
  if not draft.blocks.all(block => is_ready(dataset, block)) { return none }
  write_file(draft.heading(), draw_page(dataset, draft))
}

fn is_ready(dataset: Dataset, block: Block) -> Bool {
  claim every name: Text {
    if result and block.content.names(name) { dataset.has(name) }
  }

  review.status_of(block, reports.outcome_of(dataset, block.content)) is :ready
}

fn draw_page(dataset: Dataset, draft: Draft) -> Html {
  var parts = List<Html>()
  for block in draft.blocks {
    :shown(report) = reports.outcome_of(dataset, block.content) else panic("no block is broken")
    drawn = blocks.draw_block(block, report, draft.descriptions)
    parts.push("<div class='pb-{block.content.kind()}-place'>{drawn}</div>\n")
  }

  "<main class='published'>{blocks.draw_masthead(draft)}<div class='pb-blocks'>{parts}</div></main>"
}

// The frame is plain text, since a page that previews Html may not make any that has a <style> in
// it. All that the editor wrote has been through an Html, and so is escaped.
fn write_file(title: Str, page: Html) -> Text {
  escaped_title: Html = "{title}"
  """
    <!doctype html>
    <html lang="en">
    <head>
    <meta charset="utf-8">
    <meta name="viewport" content="width=device-width, initial-scale=1">
    <title>{escaped_title.text()}</title>
    <style>
    body \{ margin: 0; background: #fffefb }
    {styles}</style>
    </head>
    <body>{page.text()}</body>
    </html>
    """
}

// A name for a file about this page, such as "street-repairs".
pub fn file_stem(draft: Draft) -> Text {
  var spaced = ""
  for char in unicode.lower(draft.heading()).chars {
    spaced.push_char(
      if char is 'a'..='z' | '0'..='9' or char >= 'à' and char < '\u{2000}' { char } else { ' ' }
    )
  }

  if spaced.is_blank() { "dataset" } else { spaced.words().list().join("-") }
}
