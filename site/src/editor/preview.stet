// The page as it will be published.
import browser
import markup
import ../publish/blocks
import ../publish/reports { Outcome }
import ../rules/drafts { Block }
import ./place
import ./work

pub view Preview() {
  <article class="published" aria-label="Preview">
    <div
      id="masthead"
      class="pickable"
      class.is-selected={place.selected is none}
      on.click={place.select(none)}
    >
      <Published html={blocks.draw_masthead(work.draft)}/>
    </div>
    <div class="pb-blocks">
      for block in work.draft.blocks {
        outcome = work.outcomes.get(block.id) else continue
        <BlockPreview block={block} outcome={outcome}/>
      }
    </div>
  </article>
}

view BlockPreview(block: Block, outcome: Outcome) {
  <div
    id="block-{block.id}"
    class="pickable pb-{block.content.kind().name}-place"
    class.is-selected={place.selected?.id == block.id}
    on.click={place.select(block.id)}
  >
    match outcome {
      :shown(report) => <Published
        html={blocks.draw_block(block, report, work.draft.descriptions)}
      />
      :broken(problem) => <p>{problem.explanation()}</p>
    }
  </div>
}

// A view can't draw an Html, so it's handed to the browser, again whenever it changes.
view Published(html: Html) {
  <div class="pb-part" key={html.text()} on.mount={element.inner_html = html}></div>
}
