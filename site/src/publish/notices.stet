// Says which changes to a block are worth the editor's attention, and words a notice for each.
// review.stet keeps what they're judged against.
import ../rules/baselines { Baseline, PastFigure, Words }
import ../rules/drafts { Block }
import ./reports { Report }
import ./tails
import ./wording

// A headline that moves by more than one part in this many is worth a second look.
const large_change_parts = 4

pub fn filter_notices(block: Block, report: Report) -> List<Text> {
  lost = block.past_values.intersection(report.missing_values)
  if lost.is_empty() { return [] }
  names = wording.list_with("and", lost.map(value => "“{value}”"))
  (verb, subject) = if lost.size == 1 { ("is", "It") } else { ("are", "They") }
  ["The filter's {names} {verb} no longer in the table. {subject} may have been respelled."]
}

// `now` is what would be noted of `report`.
pub fn change_notices(block: Block, before: Baseline, now: Baseline, report: Report) -> List<Text> {
  var notices = List<Text>()
  if now.faults > before.faults {
    faults = report.omitted.filter(it => it.omission.is_fault()).map(it => it.text())
    notices.push("More rows can't be used than before: {faults.join(", ")}.")
  } else if now.used < before.used {
    notices.push(
      "It uses {now.used.with_noun("row", "rows")}, down from {before.used.with_commas()}."
    )
  }

  notices.append(match block.content.kind() {
    :headline => headline_notices(before.figures, now.figures)
    :ranking => ranking_notices(before.figures, now.figures)
    :trend => {
      (past, present) = points_to_match(block, before, now, report)
      trend_notices(past, present, has_filled_up(before, report))
    }
    :dictionary => []
  })

  notices.append(words_notices(block, before, now.figures))
  notices
}

fn words_notices(block: Block, before: Baseline, figures: [PastFigure]) -> List<Text> {
  is_title_outdated = is_outdated(block.title, before.title, before, figures)
  is_caption_outdated = is_outdated(block.caption, before.caption, before, figures)
  (parts, question) = match (is_title_outdated, is_caption_outdated) {
    (false, false) => return []
    (true, false) => ("title", "Is that")
    (false, true) => ("caption", "Is that")
    (true, true) => ("title and caption", "Are those")
  }

  ["The figures have changed since you wrote its {parts}. {question} still true?"]
}

// Whether she has left a title or a caption as it was written for other figures.
fn is_outdated(text: Str, noted: Words, before: Baseline, figures: [PastFigure]) -> Bool {
  text == noted.text and not text.is_blank() and figures != (noted.figures else before.figures)
}

fn headline_notices(before: [PastFigure], now: [PastFigure]) -> List<Text> {
  ([past], [present]) = (before, now) else return []
  (some(from), some(to)) = (past.size, present.size) else return []
  if (to - from).abs() <= from.abs() / large_change_parts { return [] }
  ["It has gone from {past.text} to {present.text}."]
}

fn ranking_notices(before: [PastFigure], now: [PastFigure]) -> List<Text> {
  var notices = List<Text>()
  if before.first() is some(past) and now.first() is some(present) and past.label != present.label {
    notices.push("{present.label} is now first, in place of {past.label}.")
  }

  if list_missing(now, before) is some(labels) { notices.push("Newly shown: {labels}.") }
  if list_missing(before, now) is some(labels) { notices.push("No longer shown: {labels}.") }
  notices
}

// If a trend's period has moved, these are its points from the first month that both periods have.
// What differs then isn't the move's doing.
fn points_to_match(
  block: Block,
  before: Baseline,
  now: Baseline,
  report: Report,
) -> (List<PastFigure>, List<PastFigure>) {
  if before.tails is some(past)
      and now.tails is some(present)
      and past.first_month != present.first_month
      and block.content is :question(question)
      and report.body is :chart(_, series) {
    month = max(past.first_month, present.first_month)
    return (
      tails.points_from(past, month, question, series.style),
      tails.points_from(present, month, question, series.style),
    )
  }

  (before.figures, now.figures)
}

// Whether what was a trend's last period now has rows from a later date.
fn has_filled_up(before: Baseline, report: Report) -> Bool {
  (some(past), some(reached)) = (before.figures.last(), before.last_date) else return false
  report.points()
    .any(it => it.label == past.label and it.last_date is some(date) and date > reached)
}

// A new point is expected, and so is a change to the last one if its period is filling up.
fn trend_notices(before: [PastFigure], now: [PastFigure], is_filling_up: Bool) -> List<Text> {
  current = Map.of(now, figure => (figure.label, figure))
  settled = if is_filling_up { before[..max(0, before.size - 1)] } else { before }
  revised = settled.filter(past => current.get(past.label) is some(it) and it.size != past.size)
  var notices = List<Text>()
  if revised.first() is some(past) {
    others = if revised.size > 1 {
      ", along with {(revised.size - 1).with_noun("other point", "other points")}"
    } else {
      ""
    }

    notices.push(
      "{past.label} has been revised from {past.text} to {current[past.label].text}{others}."
    )
  }

  if list_missing(before, now) is some(labels) { notices.push("No longer shown: {labels}.") }
  notices
}

// Names the figures that aren't among `others`.
fn list_missing(figures: [PastFigure], others: [PastFigure]) -> Text? {
  known = Set.of(others.map(figure => figure.label))
  wording.name_some(figures.map(figure => figure.label).filter(label => not known.has(label)))
}
