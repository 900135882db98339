// Draws a ranking, as bars or as a ring of shares.
import markup
import ../table/amounts
import ./changes { Change }
import ./numbers { Style }
import ./series { Point, Series }

// Every bar starts at zero, which is moved right if any value is negative. There are no
// `changes` unless the bars are compared.
pub fn draw_bars(ranking: Series, changes: [Change]) -> Html {
  sizes = ranking.points.filter_map(point => point.size())
  (low, high) = (min(sizes.min() else 0.0, 0.0), max(sizes.max() else 0.0, 0.0))
  scale = if high > low { 100.0 / (high - low) } else { 0.0 }
  rows = List.filled_by(ranking.points.size, at => {
    point = ranking.points[at]
    size = point.size() else 0.0
    draw_bar(ranking, point, changes.get(at), (min(size, 0.0) - low) * scale, size.abs() * scale)
  })

  "<ol class='pb-bars'>{rows}</ol>"
}

fn draw_bar(ranking: Series, point: Point, change: Change?, left: F64, width: F64) -> Html {
  completeness: Literal = if point.is_partial { "partial" } else { "whole" }
  note: Html = if change is some(it) { "\n<span class='pb-change'>{it.text}</span>" } else { "" }
  """
    <li class="{completeness}"><span class="pb-label">{point.label}</span>
    <svg aria-hidden="true"><rect class="pb-bar" x="{left.to_fixed(2)}%" width="{width.to_fixed(2)}%" height="100%" rx="2"/></svg>
    <span class="pb-amount">{numbers.draw_fitted(ranking.text(point))}</span>{note}</li>
    """
}

pub fn draw_shares(ranking: Series) -> Html {
  var slices = List<Html>(), legend = List<Html>(), start = 0.0
  for at, point in ranking.points {
    share = ranking.share(point)
    length = F64(share?.millionths() else 0) / F64(amounts.one)
    slices.push(draw_slice(at, start, length))
    legend.push("""
      <li><span class="pb-swatch pb-hue-{at}"></span><span class="pb-label">{point.label}</span>
      <span class="pb-amount">{numbers.draw_fitted(ranking.text(point))}</span>
      <span class="pb-share">{Style { places: 1, suffix: "%" }.write(share)}</span></li>
      """)
    start += length
  }

  whole = numbers.draw_fitted(ranking.style.write(series.sum_of(ranking.points)))
  """
    <div class="pb-shares">
    <div class="pb-ring"><svg viewBox="-50 -50 100 100" aria-hidden="true">{slices}</svg><p>{whole} in all</p></div>
    <ol>{legend}</ol>
    </div>
    """
}

// A slice is one dash along a circle whose length is 100.
fn draw_slice(at: Int, start: F64, length: F64) -> Html {
  """
    <circle class="pb-slice pb-hue-{at}" r="41" pathLength="100" stroke-dasharray="{length.to_fixed(2)} 100" stroke-dashoffset="{(0.0 - start).to_fixed(2)}"/>
    """
}
