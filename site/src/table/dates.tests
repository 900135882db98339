fn name_of(cell: Str, is_day_first: Bool = false) -> Text? {
  stamp = try read_date(cell, is_day_first)
  stamp.grain.date_name(stamp.start)
}

test "a day is read in its usual forms" {
  cell = each("2026-03-09", "2026/3/9", "9 Mar 2026", "March 9, 2026", "03/09/2026 12:00:00 AM")
  expect name_of(cell) == "9 Mar 2026"
}

test "months, quarters and years keep their length" {
  for cell in ["2026-09", "Sept 2026", "9/2026"] { expect name_of(cell) == "Sep 2026" }
  for cell in ["2026-Q4", "q4 2026"] { expect name_of(cell) == "Q4 2026" }
  expect name_of("2026") == "2026"
}

test "the order of day and month matters only if the year comes last" {
  expect name_of("3/9/2026", is_day_first: true) == "3 Sep 2026"
  expect name_of("2026-03-09", is_day_first: true) == "9 Mar 2026"
}

test "a spreadsheet's short years are read" {
  expect name_of("Jan-26") == "Jan 2026" and name_of("3/9/99") == "9 Mar 1999"
  for cell in ["9-Mar-26", "09 Mar 26", "Mar 9, 26"] { expect name_of(cell) == "9 Mar 2026" }
}

test "a time of day is kept" {
  expect name_of("2026-03-09T14:30:00.000Z") == "9 Mar 2026, 14:30"
  expect name_of("3/9/2026 12:30 PM") == "9 Mar 2026, 12:30"
  expect name_of("3/9/2026 2:30 PM") == "9 Mar 2026, 14:30"
}

test "what isn't a date isn't read" {
  cell = each("", "March", "2026-02-30", "2026-13", "2026.5", "-2026", "Jan 26", "2026-03-09 25:00")
  expect name_of(cell) is none
}

test "a period's number goes up by one at the new year" (grain: Grain) {
  before = read_date("2026-12-31 23:59", false) else panic("that's a date")
  expect grain.period_of(before.start + 1m) == grain.period_of(before.start) + 1
}

test "a period's name reads back as that period" (grain: Grain, days: u16) {
  period = grain.period_of(Date.from_day_number(days).start_of_day())
  stamp = read_date(grain.period_name(period), false) else panic("the name wasn't read")
  expect stamp.grain == grain and grain.period_of(stamp.start) == period
}

test "no cell makes it panic" (cell: Text) { _ = name_of(cell) }

fn start_of(cell: Str) -> Moment { read_date(cell, false)?.start else panic("that's a date") }

test "a period starts with its first day" {
  expect start_of("Q2 2026") == start_of("2026-04-01")
  expect start_of("2026") == start_of("2026-01-01")
}

test "readings that are seconds apart aren't one moment" {
  expect start_of("2026-03-09 14:30:05") == start_of("2026-03-09 14:30") + 5s
}

test "a short year is from 1970 to 2069" {
  expect name_of("Jan-69") == "Jan 2069" and name_of("Jan-70") == "Jan 1970"
}

test "a period ends a longer one just when the next is in another" (grain: Grain, longer: Grain) {
  if Int(longer) < Int(grain) { return }
  first = start_of("2027").ms()
  days = List.filled_by(1100, at => Moment.from_ms(first + at * 86_400_000))
  starts = days.group_by(day => grain.period_of(day)).map((_, own) => own[0])
  for at in 1..starts.size {
    is_last = longer.period_of(starts[at - 1]) != longer.period_of(starts[at])
    expect grain.ends(longer, starts[at - 1]) == is_last
  }
}

test "the afternoon is still the afternoon when a time zone follows it" {
  expect name_of("3/9/2026 5:00 PM EST") == "9 Mar 2026, 17:00"
  expect name_of("03/09/2026 12:00:00 AM +0000") == "9 Mar 2026"
}

type Hour = Int where 0 <= it <= 23
type Minute = Int where 0 <= it <= 59

test "every way of writing a time of day gives that time" (hour: Hour, minute: Minute) {
  wanted = start_of("2026-03-09") + 1h * hour + 1m * minute
  markers = if hour < 12 {
    [" AM", "am", " a.m.", "\u{202f}AM"]
  } else {
    [" PM", "pm", " p.m.", "\u{202f}PM"]
  }

  for seconds in ["", ":00", ":00.000"] {
    rest = "{minute.zero_pad(2)}{seconds}"
    for zone in ["", " EST", " AMT", " +0000", "-05:00", " (UTC)", " America/Chicago"] {
      expect start_of("3/9/2026 {hour}:{rest}{zone}") == wanted
      for marker in markers {
        expect start_of("3/9/2026 {(hour + 11) % 12 + 1}:{rest}{marker}{zone}") == wanted
      }
    }
  }
}
