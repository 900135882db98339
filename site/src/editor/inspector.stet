// The panel where the selected block, or the page's masthead, is edited.
import icons { Icon }
import ../rules/drafts { Block }
import ./outline { KindIcon }
import ./place
import ./work

pub view Inspector() {
  <aside
    class="inspector"
    class.is-open={place.is_inspector_open}
    aria-label="Inspector"
    tabindex="-1"
  >
    if place.selected is some(block) {
      <BlockInspector key={block.id} block={block}/>
    } else {
      <MastheadInspector/>
    }
  </aside>
}

view MastheadInspector() {
  <header><h2>"Title and introduction"</h2><DoneButton/></header>
  <label>
    "Page title"
    <input value={work.draft.title} on.input={work.change(it => it.title = value, field: "title")}/>
  </label>
  <label>
    "Publisher"
    <input
      value={work.draft.publisher}
      on.input={work.change(it => it.publisher = value, field: "publisher")}
    />
  </label>
  <label>
    "Introduction"
    <textarea
      rows="6"
      value={work.draft.introduction}
      on.input={work.change(it => it.introduction = value, field: "introduction")}
    ></textarea>
  </label>
  <p class="muted">"Pick a block to see which summaries its column supports, and why."</p>
}

view BlockInspector(block: Block) {
  <header>
    <h2><KindIcon kind={block.content.kind()}/>{block.content.kind().label}</h2>
    <button
      class="ghost icon"
      aria-label="Remove block"
      data-tip="Remove"
      on.click={remove(block.id)}
    >
      <Icon name={icons.trash_2}/>
    </button>
    <DoneButton/>
  </header>
  <label>
    "Block title"
    <input
      placeholder={outline.name_of(Block { ..block, title: "" })}
      value={block.title}
      on.input={work.change_block(block.id, it => it.title = value, field: "title {block.id}")}
    />
  </label>
  <label>
    "Caption"
    <textarea
      rows="2"
      value={block.caption}
      on.input={work.change_block(block.id, it => it.caption = value, field: "caption {block.id}")}
    ></textarea>
  </label>
}

view DoneButton() {
  <button class="small closes-inspector" on.click={place.close_inspector()}>"Done"</button>
}

fn remove(id: Int) {
  work.change(draft => draft.blocks.retain(block => block.id != id))
  place.select(none)
  place.close_inspector()
}
