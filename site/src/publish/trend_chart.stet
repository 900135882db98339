// Draws a trend as SVG. Positions are percentages, so the chart fits any width with no script, and
// its text stays one size.
import markup
import ./axes { Axis }
import ./series { Point, Series }

// Each point has its value written above it, if this many characters across are enough for that.
const characters_across = 66

// The least distance between two dates on the axis, as a percentage of its width.
const date_spacing = 16.0

// Where a point is drawn. One with no value has no `y`.
data Spot { point: Point, x: F64, y: F64? }

pub fn draw(trend: Series, has_columns: Bool, label: Str) -> Html {
  axis = fit_axis(trend, has_columns)
  spots = place(trend.points, axis)
  width = slot_width(spots)
  line: Html = if has_columns { "" } else { draw_line(spots) }
  base: F64? = if has_columns { axis.position(0) } else { none }
  marks = spots.map(spot => draw_point(trend, spot, width, base))
  longest = trend.points.map(point => trend.text(point).char_count()).max() else 0
  has_room = F64(max(longest, 3)) <= width * F64(characters_across) / 100.0
  density: Literal = if has_room { "few" } else { "many" }
  """
    <div class="pb-plot {density}"><svg role="img" aria-label="{label}">
    {draw_grid(trend, axis)}{draw_dates(spots)}{line}<g>{marks}</g>
    </svg></div>
    """
}

// Columns always start at zero. A line needn't, if that would flatten it.
fn fit_axis(trend: Series, has_columns: Bool) -> Axis {
  sizes = trend.points.filter_map(point => point.value?.millionths())
  (least, most) = (sizes.min() else 0, sizes.max() else 0)
  is_whole = trend.style.places == 0
  if not has_columns and most / 2 < least < most { return axes.axis_for(least, most, is_whole) }
  axes.axis_for(min(least, 0), max(most, 0), is_whole)
}

// Points are spaced by time, so a period with no rows leaves a gap.
fn place(points: [Point], axis: Axis) -> List<Spot> {
  (first, last) = (points.first()?.period else 0, points.last()?.period else 0)
  margin = F64(gaps_between(points).min() else 1) / 2.0
  points.map(point => Spot {
    point,
    x: 100.0 * (F64(point.period - first) + margin) / (F64(last - first) + 2.0 * margin),
    y: point.value.map(value => axis.position(value.millionths())),
  })
}

fn gaps_between(points: [Point]) -> List<Int> {
  List.filled_by(max(0, points.size - 1), at => points[at + 1].period - points[at].period)
}

// The first point is half a slot from the edge.
fn slot_width(spots: [Spot]) -> F64 { 2.0 * (spots.first()?.x else 0.0) }

fn draw_grid(trend: Series, axis: Axis) -> List<Html> {
  axis.ticks().map(tick => {
    y = axis.position(tick).to_fixed(2)
    weight: Literal = if tick == 0 { "pb-zero" } else { "pb-grid" }
    html: Html = """
      <line class="{weight}" x1="0" x2="100%" y1="{y}%" y2="{y}%"/>
      <text class="pb-tick" x="-8" y="{y}%" dy="4">{axis.label(tick, trend.style)}</text>
      """
    html
  })
}

// The latest date is always named, and then as many earlier ones as there's room for.
fn draw_dates(spots: [Spot]) -> Html {
  var labels = List<Html>(), room = 100.0
  for spot in reverse spots {
    if spot.x > room { continue }
    labels.push("<text x='{spot.x.to_fixed(2)}%' y='100%' dy='22'>{spot.point.label}</text>")
    room = spot.x - date_spacing
  }

  "<g class='pb-dates'>{labels}</g>"
}

// The line is broken wherever the dates are further apart than usual, and not drawn through the
// rows that are missing.
fn draw_line(spots: [Spot]) -> Html {
  gaps = gaps_between(spots.map(spot => spot.point)).sorted()
  usual_gap = gaps.get((gaps.size - 1) / 2) else 1
  var path = "", previous: Int? = none
  for spot in spots {
    y = spot.y else continue
    is_joined = previous is some(period) and (spot.point.period - period) * 2 <= usual_gap * 3
    path.add("{if is_joined { "L" } else { "M" }}{spot.x.to_fixed(2)} {y.to_fixed(2)}")
    previous = spot.point.period
  }

  "<svg viewBox='0 0 100 100' preserveAspectRatio='none'><path class='pb-line' d='{path}'/></svg>"
}

// With a `base`, the point is a column that stands on it. Otherwise it's a dot.
fn draw_point(trend: Series, spot: Spot, width: F64, base: F64?) -> Html {
  y = spot.y else return ""
  (x, top) = (spot.x.to_fixed(2), min(y, base else y).to_fixed(2))
  mark: Html = if base is some(zero) {
    thickness = min(width * 0.68, 12.0)
    """
      <rect class="pb-column" x="{(spot.x - thickness / 2.0).to_fixed(2)}%" y="{top}%" width="{thickness.to_fixed(2)}%" height="{(zero - y).abs().to_fixed(2)}%"/>
      """
  } else {
    "<circle class='pb-dot' cx='{x}%' cy='{top}%' r='4'/>"
  }

  completeness: Literal = if spot.point.is_partial { "partial" } else { "whole" }
  """
    <g class="pb-point {completeness}">
    <rect class="pb-slot" x="{(spot.x - width / 2.0).to_fixed(2)}%" width="{width.to_fixed(2)}%" height="100%"/>{mark}
    <text class="pb-value" x="{x}%" y="{top}%" dy="-9">{trend.text(spot.point)}</text>
    <text class="pb-hover" x="{x}%" y="100%" dy="22">{spot.point.label}</text>
    </g>
    """
}
