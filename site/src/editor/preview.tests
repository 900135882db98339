import test_tabs { css }
import ./helpers { build_page }

with test_tabs

test "a long headline is on one line, inside its block" {
  set_time_limit(120s)
  (parks, schools, total) = each(
    ("$234,567,890", "$1,000,000,000", "$1,234,567,890"),
    ("$23,456,789,012.34", "$100,000,000,000.00", "$123,456,789,012.34"),
  )

  tab = build_page("Department,Spend,Staff\nParks,\"{parks}\",120\nSchools,\"{schools}\",4500")
  expect tab.texts(css(".pb-number")) == [total, "4,620", "2"]
  for width in [320, 390, 1400] {
    tab.resize(width, 900)
    (number, block) = (tab.bounding_box(css("#block-1 b")), tab.bounding_box(css("#block-1")))

    // The short number beside it has one line.
    expect number.height <= tab.bounding_box(css("#block-2 b")).height
    expect number.x + number.width <= block.x + block.width
    expect not tab.overflows_horizontally(css("html"))
  }
}
