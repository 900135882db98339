// The list of the page's blocks, where they're added and put in order.
import icons { Icon }
import extra/sortable { Sortable }
import ../publish/wording
import ../rules/drafts { Block, BlockKind, Draft }
import ../rules/losses
import ./attention { StatusIcon }
import ./place
import ./work

pub view Outline() {
  <aside class="outline" aria-label="Outline">
    <h2>"On the page"</h2>
    <button
      class="plain outline-row"
      aria-current={place.selected is none}
      on.click={place.go_to(none)}
    >
      <Icon name={icons.heading}/>
      <span class="row-name">"Title and introduction"</span>
    </button>
    <Sortable
      items={work.draft.blocks}
      id={block => block.id}
      name={name_of}
      label="Blocks"
      on.move={work.change(draft => value.apply(edit draft.blocks, block => block.id))}
    >
      view row(block) { <OutlineRow block={block}/> }
    </Sortable>
    <h2>"Add a block"</h2>
    <div class="adders">
      for kind in BlockKind.all { <Adder kind={kind}/> }
      if losses.of_totals(work.dataset) is some(loss) { <small>{loss.explanation()}</small> }
    </div>
  </aside>
}

pub fn name_of(block: Block) -> Text {
  if not block.title.is_blank() { return block.title.trim() }
  if block.content is :question(question) { wording.title(question) } else { "Dictionary" }
}

view OutlineRow(block: Block) {
  <button
    class="plain outline-row"
    aria-label="{block.content.kind().label}: {name_of(block)}"
    aria-current={place.selected?.id == block.id}
    on.click={place.go_to(block.id)}
  >
    <KindIcon kind={block.content.kind()}/>
    <span class="row-name">{name_of(block)}</span>
    <StatusIcon status={work.status(block.id)}/>
  </button>
}

pub view KindIcon(kind: BlockKind) {
  match kind {
    :headline => <Icon name={icons.hash}/>
    :ranking => <Icon name={icons.chart_bar_decreasing}/>
    :trend => <Icon name={icons.chart_line}/>
    :dictionary => <Icon name={icons.book_open}/>
  }
}

view Adder(kind: BlockKind) {
  live is_supported = Draft {}.suggest(work.dataset, kind) is not none

  <button aria-label="Add a {kind.name}" disabled={not @is_supported} on.click={add(kind)}>
    <KindIcon kind={kind}/>
    {kind.label}
  </button>
  if not @is_supported and losses.of_totals(work.dataset) is none {
    <small>
      if kind == :trend {
        "A trend needs a column of dates."
      } else {
        "A ranking needs a column that's marked as a category."
      }
    </small>
  }
}

fn add(kind: BlockKind) {
  content = work.draft.suggest(work.dataset, kind) else return
  var id = 0
  work.change(draft => id = draft.add(content, after: place.selected?.id))
  place.go_to(id)
}
