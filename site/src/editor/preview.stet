// The page as it will be published.
import browser
import icons { Icon }
import markup
import ../publish/blocks
import ../publish/reports { Outcome, Problem }
import ../rules/drafts { Block }
import ./outline
import ./place
import ./work

// A click on a part selects it. The outline does the same for the keyboard.
pub view Preview() {
  <article class="published light" aria-label="Preview">
    <div
      id="masthead"
      role="presentation"
      class="pickable"
      class.is-selected={place.selected is none}
      on.click={place.select(none)}
    >
      <Published html={blocks.draw_masthead(work.draft)}/>
    </div>
    if work.draft.blocks.is_empty() {
      <p class="empty">
        "There are no blocks yet. Add a headline, a ranking, a trend or a dictionary."
      </p>
    }
    <div class="pb-blocks">
      for block in work.draft.blocks {
        outcome = work.outcomes.get(block.id) else continue
        <BlockPreview block={block} outcome={outcome}/>
      }
    </div>
  </article>
}

view BlockPreview(block: Block, outcome: Outcome) {
  <div
    id="block-{block.id}"
    role="presentation"
    class="pickable pb-{block.content.kind().name}-place"
    class.is-selected={place.selected?.id == block.id}
    on.click={place.select(block.id)}
  >
    if work.status(block.id) is :to_check(notices) { <Notice block={block} notices={notices}/> }
    match outcome {
      :shown(report) => <Published
        html={blocks.draw_block(block, report, work.draft.descriptions)}
      />
      :broken(problem) => <BrokenBlock block={block} problem={problem}/>
    }
  </div>
}

view Notice(block: Block, notices: [Text]) {
  <div class="notice">
    <p class="flag"><Icon name={icons.eye}/>"To check"</p>
    <ul>
      for notice in notices { <li>{notice}</li> }
    </ul>
    <button
      class="small"
      aria-label="{outline.name_of(block)} looks right"
      on.click={
        event.stop_propagation()
        work.clear_flags(block.id)
      }
    >
      <Icon name={icons.check}/>"Looks right"
    </button>
  </div>
}

// A broken block shows no figures, not even its last ones.
view BrokenBlock(block: Block, problem: Problem) {
  rows = work.dataset.row_count

  <section class="broken">
    <p class="flag"><Icon name={icons.unlink}/>"Broken"</p>
    <h2>{outline.name_of(block)}</h2>
    <p>{problem.explanation()}</p>
    if problem is not :no_rows(_) {
      <small>"Used 0 of {rows.with_noun("row", "rows")}. Omitted {rows.with_commas()}."</small>
    }
  </section>
}

// A view can't draw an Html, so it's handed to the browser, again whenever it changes.
view Published(html: Html) {
  <div class="pb-part" key={html.text()} on.mount={element.inner_html = html}></div>
}
