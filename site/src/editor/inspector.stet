// The panel where the selected block, or the page's masthead, is edited.
import icons { Icon }
import ../publish/reports { Report }
import ../rules/drafts { Block, Content }
import ./outline { KindIcon }
import ./period_fields { YearStartField }
import ./place
import ./question_fields { QuestionFields }
import ./work

pub view Inspector() {
  <aside
    class="inspector"
    class.is-open={place.is_inspector_open}
    aria-label="Inspector"
    tabindex="-1"
  >
    if place.selected is some(block) {
      <BlockInspector key={block.id} block={block}/>
    } else {
      <MastheadInspector/>
    }
  </aside>
}

view MastheadInspector() {
  <header><h2>"Title and introduction"</h2><DoneButton/></header>
  <label>
    "Page title"
    <input value={work.draft.title} on.input={work.change(it => it.title = value, field: "title")}/>
  </label>
  <label>
    "Publisher"
    <input
      value={work.draft.publisher}
      on.input={work.change(it => it.publisher = value, field: "publisher")}
    />
  </label>
  <label>
    "Introduction"
    <textarea
      rows="6"
      value={work.draft.introduction}
      on.input={work.change(it => it.introduction = value, field: "introduction")}
    ></textarea>
  </label>
  <YearStartField/>
  <p class="muted">"Pick a block to see which summaries its column supports, and why."</p>
}

view BlockInspector(block: Block) {
  live outcome = work.outcomes.get(block.id)

  fn show(content: Content) { work.change_content(block.id, content) }

  <header>
    <h2><KindIcon kind={block.content.kind()}/>{block.content.kind().label}</h2>
    <button
      class="ghost icon"
      aria-label="Remove block"
      data-tip="Remove"
      on.click={remove(block.id)}
    >
      <Icon name={icons.trash_2}/>
    </button>
    <DoneButton/>
  </header>
  if @outcome is some(:broken(problem)) {
    <p class="alert danger" role="alert">{problem.explanation()}</p>
  }
  match block.content {
    :question(question) => <QuestionFields question={question} on.change={show(:question(value))}/>
    :dictionary(listed) => <DictionaryFields listed={listed} on.change={show(:dictionary(value))}/>
  }
  if @outcome is some(:shown(report)) { <RowAccount report={report}/> }
  <label>
    "Block title"
    <input
      placeholder={outline.name_of(Block { ..block, title: "" })}
      value={block.title}
      on.input={work.change_block(block.id, it => it.title = value, field: "title {block.id}")}
    />
  </label>
  <label>
    "Caption"
    <textarea
      rows="2"
      value={block.caption}
      on.input={work.change_block(block.id, it => it.caption = value, field: "caption {block.id}")}
    ></textarea>
  </label>
}

view DoneButton() {
  <button class="small closes-inspector" on.click={place.close_inspector()}>"Done"</button>
}

fn remove(id: Int) {
  work.change(draft => draft.blocks.retain(block => block.id != id))
  place.select(none)
  place.close_inspector()
}

view DictionaryFields(listed: [Text], on.change: List<Text>) {
  live names = work.table.names() + listed.filter(name => not work.dataset.has(name))

  <fieldset class="ticks">
    <legend>"Columns to list"</legend>
    for name in @names {
      <label class="tick">
        <input
          type="checkbox"
          checked={listed.has(name)}
          on.change={on.change(@names.filter(it => if it == name {
            checked
          } else {
            listed.has(it)
          }))}
        />
        if work.dataset.has(name) { {name} } else { "{name} (vanished)" }
      </label>
    }
  </fieldset>
  <p class="muted">"Their descriptions are written under Columns."</p>
}

// Says just which rows were omitted, so that they can be looked up in the table.
view RowAccount(report: Report) {
  <section class="account" aria-label="Rows">
    <h3>"{report.used.with_commas()} of {report.row_count.with_noun("row", "rows")} used"</h3>
    <progress value={report.used} max={report.row_count} aria-hidden="true"></progress>
    <ul>
      if report.changes is some(changes) and not changes.numbers.is_empty() {
        <li>"{changes.numbers.size.with_commas()} of them for the comparison"</li>
      }
      for i, rows in report.omitted key i {
        <li class.warning={rows.omission.is_fault()}>
          "{rows.text()} "<small>{rows.list()}</small>
        </li>
      }
    </ul>
    <button class="link" on.click={place.show(:table)}>"See the rows"</button>
  </section>
}
