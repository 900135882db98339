// The table and the draft that the editor is working on, and what's worked out from them. Every
// change goes through `change`, which saves it in the browser and makes it a step to undo.
import json { Json }
import storage
import time
import extra/undo { History }
import ../example/example
import ../publish/reports
import ../publish/review { Status }
import ../rules/drafts { Block, Content, Draft }
import ../table/datasets
import ../table/tables { Table }

// `source` is the table as it was pasted.
pub data Work { source: Text, draft: Draft }
  where Set.of(draft.blocks.map(block => block.id)).size == draft.blocks.size

// A draft file records its types' versions, as the browser's copy does.
pub Work is Json { is_saved = true }

var history = History<Work>.new(200)

// The field that the last change was typed in, if any.
var typing_in: Text? = none

live store =
  storage.slot("work", example_work(), shows_notice: false, on.outside_change: forget_steps())

pub live whole = @store.value
pub live has_save_failed = @store.has_failed
pub live is_unreadable = @store.is_unreadable
pub live can_undo = @history.can_undo()
pub live can_redo = @history.can_redo()

// Each of these depends on as little as it can, so that typing a caption doesn't add up the table
// again.
live source = @store.value.source
pub live draft = @store.value.draft
live roles = @draft.roles
live year_start = @draft.year_start
live contents = @draft.blocks.map(block => (block.id, block.content))

// An earlier release may have kept a table that this one refuses.
pub live attempt = tables.try_reading(@source)
pub live table = if @attempt is :read(it) { it } else { Table { row_count: 0, columns: [] } }
pub live dataset = datasets.read_dataset(@table, @roles, year_start: @year_start)

// Each block's outcome, by its id.
pub live outcomes =
  Map.of(@contents, ((id, content)) => (id, reports.outcome_of(@dataset, content)))

live statuses = Map.of(@draft.blocks, it => (it.id, review.status_of(it, @outcomes[it.id])))

pub fn status(id: Int) -> Status { @statuses.get(id) else Status.ready }

pub live is_example = @source == example.november
pub live is_untouched_example = @is_example and @draft == example.draft()

fn example_work() -> Work { Work { source: example.november, draft: example.draft() } }

// A run of changes to one `field` is undone as one step.
pub fn change(make_change: fn(edit Draft), field: Text? = none) {
  var next = copy @store.value
  make_change(edit next.draft)
  replace_with(next, field)
}

pub fn change_block(id: Int, make_change: fn(edit Block), field: Text? = none) {
  change(draft => if edit draft.block(id) is some(block) { make_change(edit block) }, field: field)
}

pub fn change_content(id: Int, content: Content) {
  before = status(id)
  change_block(id, block => review.change_content(edit block, content, before))
}

pub fn clear_flags(id: Int) { change_block(id, block => review.clear_flags(edit block)) }

pub fn start_year_in(month: time.Month) {
  before = @statuses
  change(draft => review.start_year_in(edit draft, month, before))
}

pub fn open(work: Work) { replace_with(work) }

// Starts a new page about `table`, which was read from `source`.
pub fn start(source: Str, table: Table) { replace_with(Work { source, draft: Draft.start(table) }) }

// Keeps the page, and puts `next` in place of its table.
pub fn move_to(source: Str, next: Table) {
  replace_with(Work { source, draft: review.move_to(@draft, @table, next) })
}

fn replace_with(next: Work, field: Text? = none) {
  if next == @store.value { return }
  if field is none or field != @typing_in { @history.record(@store.value) }
  @typing_in = field
  @store.set(next)
}

pub fn undo() {
  var work = copy @store.value
  if @history.undo(edit work) { restore(work) }
}

pub fn redo() {
  var work = copy @store.value
  if @history.redo(edit work) { restore(work) }
}

fn restore(work: Work) {
  @typing_in = none
  @store.set(work)
}

// Undo mustn't erase what another tab has done.
fn forget_steps() {
  @history.clear()
  @typing_in = none
}
