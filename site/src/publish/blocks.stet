// The markup of a page's parts. The editor's preview and the exported file both come from here, so
// they can't disagree.
import markup
import ../rules/drafts { Block, Draft }
import ./changes { Changes }
import ./dictionary { Entry }
import ./numbers
import ./ranking_chart
import ./reports { Drawing, Report }
import ./series { Series, gap_footnote }
import ./trend_chart

pub fn title_of(block: Block, report: Report) -> Text {
  if block.title.is_blank() { report.title } else { block.title.trim() }
}

pub fn draw_masthead(draft: Draft) -> Html {
  """
    <header class="pb-masthead">{paragraphs("pb-publisher", draft.publisher)}
    <h1>{draft.heading()}</h1>{paragraphs("pb-introduction", draft.introduction)}</header>
    """
}

pub fn draw_block(block: Block, report: Report, descriptions: Map<Text, Text>) -> Html {
  title = title_of(block, report)
  var scope = [report.dates].filter_map(it => it), footnotes = List<Text>()
  body = match report.body {
    :dictionary(entries) => draw_dictionary(entries, descriptions)
    :chart(drawing, series) => {
      if drawing != :number and not series.style.unit.is_empty() { scope.push(series.style.unit) }
      footnotes = series.footnotes
      if report.changes is some(changes)
          and changes.all.any(it => it.is_partial)
          and not footnotes.has(gap_footnote) {
        footnotes.insert(0, gap_footnote)
      }

      draw_chart(drawing, series, report.changes, title)
    }
  }

  """
    <section class="pb-block">
    <h2>{title}</h2>{paragraphs("pb-scope", scope.join(" · "))}
    {body}
    {paragraphs("pb-caption", block.caption)}
    <footer>{paragraphs("pb-footnote", footnotes.join("\n"))}
    <p class="pb-method">{report.method}</p>
    <p class="pb-tally">{report.tally()}</p></footer>
    </section>
    """
}

fn paragraphs(class: Literal, text: Str) -> List<Html> {
  var found = List<Html>()
  for line in text.lines() {
    if not line.is_blank() { found.push("<p class='{class}'>{line}</p>") }
  }

  found
}

fn draw_chart(drawing: Drawing, series: Series, changes: Changes?, title: Str) -> Html {
  match drawing {
    :number => draw_number(series, changes)
    :bars => {
      dates = if changes?.dates is some(it) { "Compared with {it}" } else { "" }
      "{paragraphs("pb-scope", dates)}{ranking_chart.draw_bars(series, changes?.all else [])}"
    }
    :shares => ranking_chart.draw_shares(series)
    :line | :columns =>
      "{trend_chart.draw(series, drawing == :columns, title)}{draw_values(series)}"
  }
}

fn draw_number(headline: Series, changes: Changes?) -> Html {
  dates = if changes?.dates is some(it) { " for {it}" } else { "" }
  change = paragraphs("pb-change", "{changes?.all[0].text else ""}{dates}")
  number = numbers.draw_fitted(headline.text(headline.points[0]))
  "<p class='pb-number'>{number} {headline.style.unit}</p>{change}"
}

// A screen reader can't read a trend's picture, and nor can anyone who wants the exact figures.
fn draw_values(trend: Series) -> Html {
  var items = List<Html>()
  for point in trend.points {
    items.push("<li>{point.label} <b>{trend.text(point)}</b></li>")
  }

  "<details class='pb-values'><summary>Show the figures</summary><ol>{items}</ol></details>"
}

fn draw_dictionary(entries: [Entry], descriptions: Map<Text, Text>) -> Html {
  rows = entries.map(entry => draw_entry(entry, descriptions.get(entry.name) else ""))
  """
    <table class="pb-dictionary">
    <thead><tr><th scope="col">Column</th><th scope="col">What it holds</th><th scope="col">Values</th></tr></thead>
    <tbody>{rows}</tbody>
    </table>
    """
}

fn draw_entry(entry: Entry, description: Str) -> Html {
  """
    <tr><th scope="row"><p class="pb-name">{entry.name}</p><span class="pb-kind {entry.kind}">{entry.kind.label}</span></th>
    <td>{paragraphs("pb-description", description)}<p class="pb-usage">{entry.usage}</p></td>
    <td><p class="pb-range">{entry.values}</p>{paragraphs("pb-gaps", entry.gaps)}</td></tr>
    """
}
