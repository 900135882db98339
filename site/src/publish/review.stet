// The life of a flag. No flag is kept, only what it's worked out from.
//
// 1. When a table is replaced, `move_to` notes how each block stood, as its `baseline`. It notes
//    which of its filter's values the table had as its `past_values`. Those are kept apart, since a
//    broken block has no figures to note, and since the year's start has no bearing on them.
// 2. `status_of` compares those with what the block shows now. It's flagged for as long as
//    notices.stet has something to say, so a flag goes by itself if its cause does.
// 3. What was noted is forgotten by `clear_flags`, `change_content` and `start_year_in`.
import time
import ../rules/baselines { Baseline, PastFigure, Words }
import ../rules/drafts { Block, Content, Draft }
import ../rules/updates
import ../table/datasets
import ../table/tables { Table }
import ./notices { change_notices, filter_notices }
import ./reports { Outcome, Problem, Report }

// The draft for a new table. A block that still needs attention keeps its baseline, so that to
// paste a table twice doesn't pass for having looked at it.
pub fn move_to(take draft: Draft, before: Table, after: Table) -> Draft {
  claim updates.reassigns_nothing(old draft, result)
  claim every at, block in old draft.blocks { notes_values(block, before, result.blocks[at]) }

  dataset = datasets.read_dataset(before, draft.roles, year_start: draft.year_start)
  for edit block in draft.blocks {
    block.past_values = past_values(block, before)
    outcome = reports.outcome_of(dataset, block.content)
    :shown(report) = outcome else continue
    now = baseline_of(block, report)
    if block.baseline is none or status_of(block, outcome) == :ready {
      block.baseline = now
    } else if edit block.baseline is some(kept) {
      note_words(edit kept.title, now.title.text, now.figures)
      note_words(edit kept.caption, now.caption.text, now.figures)
    }
  }

  updates.carry_over(edit draft, before, after)
  draft
}

fn baseline_of(block: Block, report: Report) -> Baseline {
  Baseline {
    title: Words { text: block.title },
    caption: Words { text: block.caption },
    used: report.used,
    faults: report.omitted.sum(it => if it.omission.is_fault() { it.numbers.size } else { 0 }),
    figures: figures_of(report),
    last_date: report.points().last()?.last_date,
    tails: report.tails,
  }
}

fn figures_of(report: Report) -> List<PastFigure> {
  match report.body {
    :dictionary(_) => []
    :chart(_, series) => List.filled_by(series.points.size, at => PastFigure {
      label: series.points[at].label,
      text: series.style.write(series.points[at].value),
      size: series.points[at].value?.millionths(),
      earlier: report.changes?.all[at].earlier?.millionths(),
    })
  }
}

// Words that she has changed since they were noted are about the figures that are being replaced.
fn note_words(edit noted: Words, text: Str, figures: [PastFigure]) {
  if noted.text != text { noted = Words { text, figures: figures.list() } }
}

// Those that it had already are kept, so that a second paste doesn't hide a value that the first
// lost.
fn past_values(block: Block, table: Table) -> Set<Text> {
  filter = block.content.filter() else return Set()
  missing = filter.missing_from(table.column(filter.column)?.cells else [])
  filter.values.filter(value => block.past_values.has(value) or not missing.has(value))
}

// Each value of its filter that this table has, or that an earlier one had, is among its past
// values.
spec fn notes_values(block: Block, table: Table, moved: Block) -> Bool {
  filter = block.content.filter() else return true
  every value in filter.values {
    moved.past_values.has(value)
      == (block.past_values.has(value) or table.column(filter.column)?.cells.has(value) == true)
  }
}

pub type Status = ready | to_check(notices: List<Text>) | broken(Problem)

pub fn status_of(block: Block, outcome: Outcome) -> Status {
  claim (result is :broken(_)) == (outcome is :broken(_))

  // Rows don't drop out of a block unnoticed.
  claim if outcome is :shown(report) and block.baseline is some(before) {
    if report.used < before.used { result is :to_check(_) }
  }

  // Nor does a value of its filter drop out of the table.
  claim if outcome is :shown(report) {
    every value in block.past_values {
      if report.missing_values.has(value) { result is :to_check(_) }
    }
  }

  // Her title and her caption are each asked about, whatever she has done with the other.
  claim if outcome is :shown(report) and block.baseline is some(before) {
    every (text, noted) in [(block.title, before.title), (block.caption, before.caption)] {
      if text == noted.text and not text.is_blank() {
        figures_of(report) == (noted.figures else before.figures) or result is :to_check(_)
      }
    }
  }

  match outcome {
    :broken(problem) => :broken(problem)
    :shown(report) => {
      notices = notices_for(block, report)
      if notices.is_empty() { :ready } else { :to_check(notices) }
    }
  }
}

fn notices_for(block: Block, report: Report) -> List<Text> {
  before = block.baseline else return filter_notices(block, report)
  change_notices(block, before, baseline_of(block, report), report) + filter_notices(block, report)
}

// For “Looks right”. It leaves nothing to compare the block with, until the next table.
pub fn clear_flags(edit block: Block) {
  block.baseline = none
  block.past_values.clear()
}

// There's nothing to compare a different question with, unless it's mending a broken one. `status`
// is the block's before the change.
pub fn change_content(edit block: Block, content: Content, status: Status) {
  block.content = content
  if status is not :broken(_) { clear_flags(edit block) }
}

// A ready block that follows the year loses its baseline, so that this raises no flag on it. Any
// other keeps it, since she may not have seen its flag. Its new figures are then compared with the
// old ones, which can add a notice, or clear the flag if they're back within bounds. `statuses` are
// the blocks' before the change, by their ids.
pub fn start_year_in(edit draft: Draft, month: time.Month, statuses: Map<Int, Status>) {
  draft.year_start = month
  for edit block in draft.blocks {
    follows_year = block.content is :question(question) and question.follows_year()
    if follows_year and statuses[block.id] == :ready { block.baseline = none }
  }
}
