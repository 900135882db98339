import html
import ../rules/figures { Fraction }
import ./numbers { Style }

fn trend_of(values: [(Int, Int)]) -> Series {
  points = values.map(((period, top)) => Point {
    label: "P{period}",
    period,
    value: Fraction { top, bottom: 1 },
    is_partial: false,
  })

  Series { points, style: Style { places: 0 }, footnotes: [] }
}

// One attribute of each element that has this class.
fn read_back(chart: Html, class: Str, attribute: Str) -> List<Text> {
  html.tokens(chart.text()).filter_map(token => match token {
    :start(tag) if tag.get("class") == class => Text(try tag.get(attribute))
    else => none
  })
}

test "columns stand on zero, and hang from it if they're negative" {
  chart = draw(trend_of([(1, 30), (2, 15), (3, -20)]), true, "")
  expect read_back(chart, "pb-zero", "y1") == ["60.00%"]
  expect read_back(chart, "pb-column", "y") == ["0.00%", "30.00%", "60.00%"]
  expect read_back(chart, "pb-column", "height") == ["60.00%", "30.00%", "40.00%"]
}

test "columns start at zero even where a line wouldn't" {
  trend = trend_of([(1, 80), (2, 100)])
  expect read_back(draw(trend, true, ""), "pb-column", "height") == ["80.00%", "100.00%"]
  expect read_back(draw(trend, false, ""), "pb-dot", "cy") == ["100.00%", "0.00%"]
}

test "a missing period leaves a gap in the line" {
  chart = draw(trend_of([(1, 0), (2, 10), (4, 5), (5, 10)]), false, "")
  expect read_back(chart, "pb-line", "d") == ["M10.00 100.00L30.00 0.00M70.00 50.00L90.00 0.00"]
}

test "weekly readings are joined" {
  chart = draw(trend_of([(0, 0), (7, 10)]), false, "")
  expect read_back(chart, "pb-line", "d") == ["M25.00 100.00L75.00 0.00"]
}

test "values are written out only where they fit" {
  (value, density) = each((1200, "few"), (1_200_000, "many"))
  chart = draw(trend_of(List.filled_by(12, month => (month, value))), true, "")
  expect chart.text().contains("pb-plot {density}")
}

test "a lone point is in the middle" {
  expect read_back(draw(trend_of([(5, 7)]), false, ""), "pb-dot", "cx") == ["50.00%"]
}
