// The dates of a period, in a column whose latest cell is `latest`.
fn dates_of(period: Period, latest: Str, year_start: time.Month = 1) -> Text {
  stamp = dates.read_date(latest, false) else panic("the date can be read")
  bounds = period.bounds(stamp.start, stamp.grain, year_start)
  if bounds.cuts(stamp.grain) { "cut" } else { bounds.name(stamp.grain) }
}

test "the last months are calendar ones, and end at the table's date" {
  expect dates_of(:last_months(1), "2026-03") == "Mar 2026"
  expect dates_of(:last_months(12), "2026-03") == "Apr 2025 to Mar 2026"
  expect dates_of(:last_months(120), "1000-01") == "Feb 990 to Jan 1000"
  expect dates_of(:last_months(2), "2025-03-09 17:30") == "1 Feb 2025 to 9 Mar 2025"
  expect dates_of(:last_months(6), "Q1 2026") == "Q4 2025 to Q1 2026"
  expect dates_of(:last_months(24), "9999") == "9998 to 9999"
}

test "the year to date starts with the page's year" {
  expect dates_of(:year_to_date, "2026-03") == "Jan 2026 to Mar 2026"
  expect dates_of(:year_to_date, "2026-03", year_start: 7) == "Jul 2025 to Mar 2026"
  expect dates_of(:year_to_date, "2026-06", year_start: 7) == "Jul 2025 to Jun 2026"
  expect dates_of(:year_to_date, "2026-07-01", year_start: 7) == "1 Jul 2026"
}

test "a year is full once the table has its last day" {
  expect dates_of(:last_full_year, "2025-12-30") == "1 Jan 2024 to 31 Dec 2024"
  expect dates_of(:last_full_year, "2025-12-31") == "1 Jan 2025 to 31 Dec 2025"
  expect dates_of(:last_full_year, "2025-12") == "Jan 2025 to Dec 2025"
  expect dates_of(:last_full_year, "Q4 2025") == "Q1 2025 to Q4 2025"
  expect dates_of(:last_full_year, "2026-03", year_start: 7) == "Jul 2024 to Jun 2025"
  expect dates_of(:last_full_year, "2024-02-28", year_start: 3) == "1 Mar 2022 to 28 Feb 2023"
  expect dates_of(:last_full_year, "2024-02-29", year_start: 3) == "1 Mar 2023 to 29 Feb 2024"
}

test "a quarter or a year is taken whole or not at all" (
  count: MonthCount,
  year_start: time.Month,
) {
  expect (dates_of(:last_months(count), "Q2 2026") == "cut") == (count % 3 != 0)
  expect (dates_of(:last_months(count), "2026") == "cut") == (count % 12 != 0)
  for period in [Period.year_to_date, :last_full_year] {
    expect (dates_of(period, "Q2 2026", year_start) == "cut") == (year_start is not 1 | 4 | 7 | 10)
    expect (dates_of(period, "2026", year_start) == "cut") == (year_start != 1)
    expect dates_of(period, "2026-05", year_start) != "cut"
  }
}

test "a period has all of its first day and its last, and no other" {
  moment = time.parse(each("2025-03-09T00:00:00Z", "2025-03-09T08:00:00Z")) else panic("a moment")
  bounds = Period.last_months(2).bounds(moment, :day, 1)
  tried = ["01-31T23:59:59", "02-01T00:00:00", "02-28T12:00:00", "03-09T23:59:59", "03-10T00:00:00"]
  expect tried.map(it => bounds.has(time.parse("2025-{it}Z") else panic("a moment")))
    == [false, true, true, true, false]
}

test "a year earlier ends on the same day, or on the month's last if the period does" {
  (latest, earlier) = each(
    ("2025-03-09", "1 Jan 2024 to 9 Mar 2024"),
    ("2025-02-28", "1 Jan 2024 to 29 Feb 2024"),
    ("2024-02-28", "1 Jan 2023 to 28 Feb 2023"),
    ("2024-02-29", "1 Jan 2023 to 28 Feb 2023"),
    ("2025-02-27", "1 Jan 2024 to 27 Feb 2024"),
  )
  stamp = dates.read_date(latest, false) else panic("the date can be read")
  expect Period.year_to_date.bounds(stamp.start, :day, 1).year_earlier().name(:day) == earlier
}
