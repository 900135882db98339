// The figures that these tests expect were worked out from november.csv by another program.
import test_tabs { css, open_tab }
import ./helpers { block_parts, filter_by, open_example_at, refused_choices }

with test_tabs

test "the headlines add a count, recombine a rate and take a snapshot's latest date" {
  tab = open_tab("/")
  expect tab.texts(css(".pb-number")) == ["15,951", "76.7%", "264,471"]
  expect tab.texts(css(".pb-tally"))[..3] == [
    "Used 66 of 66 rows. Omitted 0.",
    "Used 65 of 66 rows. Omitted 1 with Fixed on time blank.",
    "Used 6 of 66 rows. Omitted 60 from an earlier date.",
  ]
}

test "a snapshot's total is refused with the reason, and its average is offered" {
  tab = open_example_at("Headline: Population")
  expect refused_choices(tab) == ["Total"] and tab.is_disabled("Total")
  expect tab.has_text(css(".choice.is-refused"), "would count the same things again")
  tab.click("Average")
  expect block_parts(tab, ".pb-number") == ["261,667"]
  expect block_parts(tab, ".pb-tally") == ["Used 66 of 66 rows. Omitted 0."]
}

test "a rate can't be added, averaged or shared out" {
  tab = open_example_at("Ranking: On-time rate by district")
  expect refused_choices(tab) == ["Total", "Average", "Shares of the whole"]
  expect block_parts(tab, ".pb-label")
    == ["The Heights", "Millbrook", "University", "Harborside", "Old Town", "Northgate"]
  expect block_parts(tab, ".pb-amount") == ["95.1%", "91.7%†", "87.1%", "84.2%", "71.4%", "65.6%"]
  expect tab.texts(css(".account li")) == ["1 with Fixed on time blank row 28"]
}

test "a rate over a snapshot is given the latest date, and no other summary" {
  tab = open_example_at("Ranking: On-time rate by district")
  tab.type("Show", "Requests per 1000")
  expect tab.is_checked("Latest date")
    and refused_choices(tab)[..3] == ["Total", "Combined rate", "Average"]
  expect block_parts(tab, ".pb-amount") == ["9.44", "6.11", "5.59", "4.49", "4.34", "4.17"]
  expect block_parts(tab, ".pb-scope") == ["Nov 2026 · per 1,000"]
}

test "a ranking that's cut short counts the rows that it drops" {
  tab = open_example_at("Ranking: On-time rate by district")
  tab.type("Show", "Requests")
  tab.type("Places", "Up to 3")
  tab.click("Lowest first")
  expect block_parts(tab, ".pb-amount") == ["573", "1,184", "2,480"]
  expect block_parts(tab, ".pb-tally")
    == ["Used 33 of 66 rows. Omitted 33 outside the places shown."]
}

test "shares give way to bars when the summary has no whole" {
  tab = open_example_at("Ranking: Open cases by district")
  expect block_parts(tab, ".pb-share") == ["45.7%", "25.7%", "14.5%", "9.9%", "2.9%", "1.2%"]
  expect block_parts(tab, ".pb-ring b") == ["654"]
  tab.click("Average")
  expect tab.is_checked("Bars") and block_parts(tab, ".pb-share") == []
}

test "by quarter, a count is added but a snapshot isn't" {
  tab = open_example_at("Trend: Requests by month")
  tab.type("One point for each", "quarter")
  tab.click(css(".is-selected summary"))
  expect block_parts(tab, ".pb-values b") == ["5,206", "4,614", "3,235", "2,896†"]
  tab.click("Running total")
  tab.click(css(".is-selected summary"))
  expect block_parts(tab, ".pb-values b") == ["5,206", "9,820", "13,055", "15,951†"]
  tab.type("Show", "Open cases")
  tab.click(css(".is-selected summary"))
  expect block_parts(tab, ".pb-values li")
    == ["Q1 2026 1,128", "Q2 2026 819", "Q3 2026 556", "Q4 2026 654"]
  expect refused_choices(tab) == ["Total", "Running total"] and tab.is_checked("Line")
}

test "a filter narrows a block, until it's taken off" {
  tab = open_example_at("Headline: Requests")
  filter_by(tab, "District", ["Northgate"])
  expect block_parts(tab, "h2") == ["Requests (Northgate)"]
    and block_parts(tab, ".pb-number") == ["5,075"]
  expect block_parts(tab, ".pb-tally") == ["Used 11 of 66 rows. Omitted 55 outside the filter."]
  tab.type("Only rows where", "No filter")
  tab.type("Show", "Number of rows")
  expect block_parts(tab, ".pb-number") == ["66"]
}

test "a dictionary lists the columns that are ticked" {
  tab = open_example_at("Dictionary: Dictionary")
  tab.click(css(".tick", text: "Month"))
  expect block_parts(tab, ".pb-name")[..2] == ["District", "Requests"]
  expect block_parts(tab, ".pb-method") == ["Lists 7 of 8 columns."]
}
