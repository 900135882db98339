// Finds the blocks that need the editor's attention, by comparing each with how it stood before the
// table was replaced.
import ../rules/baselines { Baseline, PastFigure, Words }
import ../rules/drafts { Block, Draft }
import ../rules/updates
import ../table/datasets
import ../table/tables { Table }
import ./notices { change_notices, filter_notices }
import ./reports { Outcome, Problem, Report }

pub type Status = ready | to_check(notices: List<Text>) | broken(Problem)

pub fn status_of(block: Block, outcome: Outcome) -> Status {
  claim (result is :broken(_)) == (outcome is :broken(_))

  // Rows don't drop out of a block unnoticed.
  claim if outcome is :shown(report) and block.baseline is some(before) {
    if report.used < before.used { result is :to_check(_) }
  }

  // Nor does a value of its filter drop out of the table.
  claim if outcome is :shown(report) {
    every value in block.past_values {
      if report.missing_values.has(value) { result is :to_check(_) }
    }
  }

  // Her title and her caption are each asked about, whatever she has done with the other.
  claim if outcome is :shown(report) and block.baseline is some(before) {
    every (text, noted) in [(block.title, before.title), (block.caption, before.caption)] {
      if text == noted.text and not text.is_blank() {
        figures_of(report) == (noted.figures else before.figures) or result is :to_check(_)
      }
    }
  }

  match outcome {
    :broken(problem) => :broken(problem)
    :shown(report) => {
      changes = block.baseline.map(
        before => change_notices(block, before, baseline_of(block, report), report)
      )
      notices = (changes else []) + filter_notices(block, report)
      if notices.is_empty() { :ready } else { :to_check(notices) }
    }
  }
}

// The draft for a new table. A block that still needs attention keeps its baseline, so that to
// paste a table twice doesn't pass for having looked at it.
pub fn move_to(take draft: Draft, before: Table, after: Table) -> Draft {
  claim updates.reassigns_nothing(old draft, result)
  claim every at, block in old draft.blocks { notes_values(block, before, result.blocks[at]) }

  dataset = datasets.read_dataset(before, draft.roles, year_start: draft.year_start)
  for edit block in draft.blocks {
    block.past_values = past_values(block, before)
    outcome = reports.outcome_of(dataset, block.content)
    :shown(report) = outcome else continue
    now = baseline_of(block, report)
    if block.baseline is none or status_of(block, outcome) == :ready {
      block.baseline = now
    } else if edit block.baseline is some(kept) {
      note_words(edit kept.title, now.title.text, now.figures)
      note_words(edit kept.caption, now.caption.text, now.figures)
    }
  }

  updates.carry_over(edit draft, before, after)
  draft
}

// Words that she has changed since they were noted are about the figures that are being replaced.
fn note_words(edit noted: Words, text: Str, figures: [PastFigure]) {
  if noted.text != text { noted = Words { text, figures: figures.list() } }
}

// Each value of its filter that this table has, or that an earlier one had, is among its past
// values.
spec fn notes_values(block: Block, table: Table, moved: Block) -> Bool {
  filter = block.content.filter() else return true
  every value in filter.values {
    moved.past_values.has(value)
      == (block.past_values.has(value) or table.column(filter.column)?.cells.has(value) == true)
  }
}

// Those that it had already are kept, so that a second paste doesn't hide a value that the first
// lost.
fn past_values(block: Block, table: Table) -> Set<Text> {
  filter = block.content.filter() else return Set()
  missing = filter.missing_from(table.column(filter.column)?.cells else [])
  filter.values.filter(value => block.past_values.has(value) or not missing.has(value))
}

fn figures_of(report: Report) -> List<PastFigure> {
  match report.body {
    :dictionary(_) => []
    :chart(_, series) => List.filled_by(series.points.size, at => PastFigure {
      label: series.points[at].label,
      text: series.style.write(series.points[at].value),
      size: series.points[at].value?.millionths(),
      earlier: report.changes?.all[at].earlier?.millionths(),
    })
  }
}

fn baseline_of(block: Block, report: Report) -> Baseline {
  Baseline {
    title: Words { text: block.title },
    caption: Words { text: block.caption },
    used: report.used,
    faults: report.omitted.sum(it => if it.omission.is_fault() { it.numbers.size } else { 0 }),
    figures: figures_of(report),
    last_date: report.points().last()?.last_date,
    tails: report.tails,
  }
}
