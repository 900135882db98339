// Finds the blocks that need the editor's attention, by comparing each with how it stood before the
// table was replaced.
import ../rules/drafts { Baseline, Block, Draft, PastFigure, Words }
import ../rules/updates
import ../table/datasets
import ../table/tables { Table }
import ./reports { Outcome, Problem, Report }
import ./tails
import ./wording

// A headline that moves by more than one part in this many is worth a second look.
const large_change_parts = 4

pub type Status = ready | to_check(notices: List<Text>) | broken(Problem)

pub fn status_of(block: Block, outcome: Outcome) -> Status {
  claim (result is :broken(_)) == (outcome is :broken(_))

  // Rows don't drop out of a block unnoticed.
  claim if outcome is :shown(report) and block.baseline is some(before) {
    if report.used < before.used { result is :to_check(_) }
  }

  // Nor does a value of its filter drop out of the table.
  claim if outcome is :shown(report) {
    every value in block.past_values {
      if report.missing_values.has(value) { result is :to_check(_) }
    }
  }

  // Her title and her caption are each asked about, whatever she has done with the other.
  claim if outcome is :shown(report) and block.baseline is some(before) {
    every (text, noted) in [(block.title, before.title), (block.caption, before.caption)] {
      if text == noted.text and not text.is_blank() {
        figures_of(report) == (noted.figures else before.figures) or result is :to_check(_)
      }
    }
  }

  match outcome {
    :broken(problem) => :broken(problem)
    :shown(report) => {
      changes = block.baseline.map(before => notices_for(block, before, report)) else []
      notices = changes + filter_notices(block, report)
      if notices.is_empty() { :ready } else { :to_check(notices) }
    }
  }
}

// The draft for a new table. A block that still needs attention keeps its baseline, so that to
// paste a table twice doesn't pass for having looked at it.
pub fn move_to(take draft: Draft, before: Table, after: Table) -> Draft {
  claim updates.reassigns_nothing(old draft, result)
  claim every at, block in old draft.blocks { notes_values(block, before, result.blocks[at]) }

  dataset = datasets.read_dataset(before, draft.roles, year_start: draft.year_start)
  for edit block in draft.blocks {
    block.past_values = past_values(block, before)
    outcome = reports.outcome_of(dataset, block.content)
    :shown(report) = outcome else continue
    now = baseline_of(block, report)
    if block.baseline is none or status_of(block, outcome) == :ready {
      block.baseline = now
    } else if edit block.baseline is some(kept) {
      note_words(edit kept.title, now.title.text, now.figures)
      note_words(edit kept.caption, now.caption.text, now.figures)
    }
  }

  updates.carry_over(edit draft, before, after)
  draft
}

// Words that she has changed since they were noted are about the figures that are being replaced.
fn note_words(edit noted: Words, text: Str, figures: [PastFigure]) {
  if noted.text != text { noted = Words { text, figures: figures.list() } }
}

// Each value of its filter that this table has, or that an earlier one had, is among its past
// values.
spec fn notes_values(block: Block, table: Table, moved: Block) -> Bool {
  filter = block.content.filter() else return true
  every value in filter.values {
    moved.past_values.has(value)
      == (block.past_values.has(value) or table.column(filter.column)?.cells.has(value) == true)
  }
}

// Those that it had already are kept, so that a second paste doesn't hide a value that the first
// lost.
fn past_values(block: Block, table: Table) -> Set<Text> {
  filter = block.content.filter() else return Set()
  missing = filter.missing_from(table.column(filter.column)?.cells else [])
  filter.values.filter(value => block.past_values.has(value) or not missing.has(value))
}

fn filter_notices(block: Block, report: Report) -> List<Text> {
  lost = block.past_values.intersection(report.missing_values)
  if lost.is_empty() { return [] }
  names = wording.list_with("and", lost.map(value => "“{value}”"))
  (verb, subject) = if lost.size == 1 { ("is", "It") } else { ("are", "They") }
  ["The filter's {names} {verb} no longer in the table. {subject} may have been respelled."]
}

fn figures_of(report: Report) -> List<PastFigure> {
  match report.body {
    :dictionary(_) => []
    :chart(_, series) => List.filled_by(series.points.size, at => PastFigure {
      label: series.points[at].label,
      text: series.style.write(series.points[at].value),
      size: series.points[at].value?.millionths(),
      earlier: report.changes?.all[at].earlier?.millionths(),
    })
  }
}

fn baseline_of(block: Block, report: Report) -> Baseline {
  Baseline {
    title: Words { text: block.title },
    caption: Words { text: block.caption },
    used: report.used,
    faults: report.omitted.sum(it => if it.omission.is_fault() { it.numbers.size } else { 0 }),
    figures: figures_of(report),
    last_date: report.points().last()?.last_date,
    tails: report.tails,
  }
}

fn notices_for(block: Block, before: Baseline, report: Report) -> List<Text> {
  now = baseline_of(block, report)
  var notices = List<Text>()
  if now.faults > before.faults {
    faults = report.omitted.filter(it => it.omission.is_fault()).map(it => it.text())
    notices.push("More rows can't be used than before: {faults.join(", ")}.")
  } else if now.used < before.used {
    notices.push(
      "It uses {now.used.with_noun("row", "rows")}, down from {before.used.with_commas()}."
    )
  }

  notices.append(match block.content.kind() {
    :headline => headline_notices(before.figures, now.figures)
    :ranking => ranking_notices(before.figures, now.figures)
    :trend => {
      (past, present) = points_to_match(block, before, now, report)
      trend_notices(past, present, has_filled_up(before, report))
    }
    :dictionary => []
  })

  notices.append(words_notices(block, before, now.figures))
  notices
}

fn words_notices(block: Block, before: Baseline, figures: [PastFigure]) -> List<Text> {
  is_title_outdated = is_outdated(block.title, before.title, before, figures)
  is_caption_outdated = is_outdated(block.caption, before.caption, before, figures)
  (parts, question) = match (is_title_outdated, is_caption_outdated) {
    (false, false) => return []
    (true, false) => ("title", "Is that")
    (false, true) => ("caption", "Is that")
    (true, true) => ("title and caption", "Are those")
  }

  ["The figures have changed since you wrote its {parts}. {question} still true?"]
}

// Whether she has left a title or a caption as it was written for other figures.
fn is_outdated(text: Str, noted: Words, before: Baseline, figures: [PastFigure]) -> Bool {
  text == noted.text and not text.is_blank() and figures != (noted.figures else before.figures)
}

fn headline_notices(before: [PastFigure], now: [PastFigure]) -> List<Text> {
  ([past], [present]) = (before, now) else return []
  (some(from), some(to)) = (past.size, present.size) else return []
  if (to - from).abs() <= from.abs() / large_change_parts { return [] }
  ["It has gone from {past.text} to {present.text}."]
}

fn ranking_notices(before: [PastFigure], now: [PastFigure]) -> List<Text> {
  var notices = List<Text>()
  if before.first() is some(past) and now.first() is some(present) and past.label != present.label {
    notices.push("{present.label} is now first, in place of {past.label}.")
  }

  if list_missing(now, before) is some(labels) { notices.push("Newly shown: {labels}.") }
  if list_missing(before, now) is some(labels) { notices.push("No longer shown: {labels}.") }
  notices
}

// If a trend's period has moved, these are its points from the first month that both periods have.
// What differs then isn't the move's doing.
fn points_to_match(
  block: Block,
  before: Baseline,
  now: Baseline,
  report: Report,
) -> (List<PastFigure>, List<PastFigure>) {
  if before.tails is some(past)
      and now.tails is some(present)
      and past.first_month != present.first_month
      and block.content is :question(question)
      and report.body is :chart(_, series) {
    month = max(past.first_month, present.first_month)
    return (
      tails.points_from(past, month, question, series.style),
      tails.points_from(present, month, question, series.style),
    )
  }

  (before.figures, now.figures)
}

// Whether what was a trend's last period now has rows from a later date.
fn has_filled_up(before: Baseline, report: Report) -> Bool {
  (some(past), some(reached)) = (before.figures.last(), before.last_date) else return false
  report.points()
    .any(it => it.label == past.label and it.last_date is some(date) and date > reached)
}

// A new point is expected, and so is a change to the last one if its period is filling up.
fn trend_notices(before: [PastFigure], now: [PastFigure], is_filling_up: Bool) -> List<Text> {
  current = Map.of(now, figure => (figure.label, figure))
  settled = if is_filling_up { before[..max(0, before.size - 1)] } else { before }
  revised = settled.filter(past => current.get(past.label) is some(it) and it.size != past.size)
  var notices = List<Text>()
  if revised.first() is some(past) {
    others = if revised.size > 1 {
      ", along with {(revised.size - 1).with_noun("other point", "other points")}"
    } else {
      ""
    }

    notices.push(
      "{past.label} has been revised from {past.text} to {current[past.label].text}{others}."
    )
  }

  if list_missing(before, now) is some(labels) { notices.push("No longer shown: {labels}.") }
  notices
}

// Names the figures that aren't among `others`.
fn list_missing(figures: [PastFigure], others: [PastFigure]) -> Text? {
  known = Set.of(others.map(figure => figure.label))
  wording.name_some(figures.map(figure => figure.label).filter(label => not known.has(label)))
}
