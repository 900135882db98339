// Reads the dates in a table's cells, and names the periods that they fall in.
import json { Json }
import time { Date }

// The lengths of time that a date can stand for, from the shortest, and how many months each
// reaches into.
pub table Grain | noun: Str | months: Int {
  day           | "day"     | 1
  month         | "month"   | 1
  quarter       | "quarter" | 3
  year          | "year"    | 12
}

pub Grain is Json

// A date keeps its time of day, so that two readings from one day aren't taken for one moment.
pub data Stamp { start: Moment, grain: Grain }

// Periods are numbered so that each is one more than the period before it.
pub fn Grain.period_of(self, moment: Moment) -> Int {
  date = time.date(moment)
  match self {
    :day => date.day_number()
    :month => month_number(date)
    :quarter => date.year * 4 + (date.month - 1) / 3
    :year => date.year
  }
}

pub fn month_number(date: Date) -> Int { date.year * 12 + date.month - 1 }

// Two moments are in one period just when the calendar says so.
pub proof fn periods_follow_the_calendar(a: Moment, b: Moment) {
  spec (one, other) = (time.date(a), time.date(b))
  claim (Grain.year.period_of(a) == Grain.year.period_of(b)) == (one.year == other.year)
  claim (Grain.month.period_of(a) == Grain.month.period_of(b))
    == (one.year == other.year and one.month == other.month)
  claim (Grain.quarter.period_of(a) == Grain.quarter.period_of(b))
    == (one.year == other.year and [3, 6, 9].all(end => (one.month <= end) == (other.month <= end)))
  claim (Grain.day.period_of(a) == Grain.day.period_of(b)) == (one == other)
}

pub fn Grain.period_name(self, period: Int) -> Text {
  match self {
    :day => {
      date = Date.from_day_number(period)
      "{date.day} {month_name(date.month)} {date.year}"
    }
    :month => "{month_name(period % 12 + 1)} {period / 12}"
    :quarter => "Q{period % 4 + 1} {period / 4}"
    :year => "{period}"
  }
}

// The name of a month, or of its quarter or year if dates are only given to that.
pub fn Grain.month_name(self, month: Int) -> Text {
  (if self == :day { Grain.month } else { self }).period_name(month / @months)
}

pub fn Grain.date_name(self, moment: Moment) -> Text {
  name = @period_name(@period_of(moment))
  clock = time.time_of_day(moment)
  if clock.ms_since_midnight() == 0 { return name }
  "{name}, {Int(clock.hour).zero_pad(2)}:{Int(clock.minute).zero_pad(2)}"
}

// Whether the period of this length that starts at `moment` is the last one in its `longer` period.
pub fn Grain.ends(self, longer: Grain, moment: Moment) -> Bool {
  date = time.date(moment)
  next = match self {
    :day => date.plus_days(1)
    :month => date.plus_months(1)
    :quarter => date.plus_months(3)
    :year => date.plus_months(12)
  }

  longer.starts_on(next else return true)
}

pub fn Grain.starts_on(self, date: Date) -> Bool {
  match self {
    :day => true
    :month => date.day == 1
    :quarter => date.day == 1 and date.month % 3 == 1
    :year => date.day == 1 and date.month == 1
  }
}

fn month_name(month: Int) -> Str { time.month_names[month - 1][..3] }

// Reads a date such as "2026-03-09", "2026-03", "March 2026", "Q1 2026" or "3/9/2026 2:30 PM".
// Only in the last of those forms does `is_day_first` matter.
pub fn read_date(cell: Str, is_day_first: Bool) -> Stamp? {
  (day_text, time_text) = cut_time(cell)
  stamp = try read_calendar_date(day_text, is_day_first)
  if time_text.is_empty() { return stamp }
  if stamp.grain != :day { return none }
  Stamp { start: stamp.start + try read_time(time_text), grain: :day }
}

type Part = year(Int) | quarter(Int) | month(Int) | number(Int)

fn read_part(word: Str) -> Part? {
  if word.parse_digits(10) is some(number) {
    if word.size == 4 and number >= 1000 { return :year(number) }
    return if word.size <= 2 { :number(number) } else { none }
  }

  lower = word.lower_ascii()
  if lower is "q1" | "q2" | "q3" | "q4" { return :quarter(Int(lower[1] - '0')) }
  if lower.size < 3 { return none }
  :month(1 + try time.month_names.find_where(name => name.lower_ascii().starts_with(lower)))
}

fn read_calendar_date(text: Str, is_day_first: Bool) -> Stamp? {
  if text.size > 24 { return none }
  spaced = text.replace("-", " ").replace("/", " ").replace(".", " ").replace(",", " ")
  var parts = List<Part>()
  for word in spaced.words() { parts.push(try read_part(word)) }

  // Spreadsheets shorten the year in "Jan-26", "9-Mar-26" and "3/9/26".
  has_short_year = match parts {
    [:month(_), _] => text.has('-')
    [_, :month(_), _] | [:month(_), _, _] => true
    else => parts.size == 3 and text.has('/')
  }

  if has_short_year and parts[0] is not :year(_) and parts.last() is some(:number(short)) {
    parts[parts.size - 1] = :year(if short < 70 { 2000 + short } else { 1900 + short })
  }

  match parts {
    [:year(year)] if text.size == 4 => stamp_of(year, 1, 1, :year)
    [:year(year), :quarter(quarter)] | [:quarter(quarter), :year(year)] =>
      stamp_of(year, quarter * 3 - 2, 1, :quarter)
    [:year(year), :month(month)] | [:month(month), :year(year)] => stamp_of(year, month, 1, :month)
    // With a point, this would be a number such as 2026.5.
    [:year(year), :number(month)] | [:number(month), :year(year)] if not text.has('.') =>
      stamp_of(year, month, 1, :month)
    [:year(year), :number(month) | :month(month), :number(day)] => stamp_of(year, month, day, :day)
    [:number(day), :month(month), :year(year)] | [:month(month), :number(day), :year(year)] =>
      stamp_of(year, month, day, :day)
    [:number(day), :number(month), :year(year)] if is_day_first => stamp_of(year, month, day, :day)
    [:number(month), :number(day), :year(year)] => stamp_of(year, month, day, :day)
    else => none
  }
}

fn stamp_of(year: Int, month: Int, day: Int, grain: Grain) -> Stamp? {
  Stamp { start: (try Date.of(year, month, day)).start_of_day(), grain }
}

// Splits a cell just before its time of day, if it has one.
pub fn cut_time(cell: Str) -> (Str, Str) {
  colon = cell.find(':') else return (cell, "")
  gap = cell.bytes[..colon].find_last_where(byte => byte is ' ' | 'T') else return (cell, "")
  (cell[..gap], cell[gap + 1..])
}

// Reads "14:30", "14:30:00.000Z" or "2:30 PM EST" as it's written, without regard to time zones.
fn read_time(text: Str) -> Duration? {
  end = text.bytes.find_where(byte => byte is not '0'..='9' | ':') else text.size
  var numbers = List<Int>()
  for digits in text[..end].split(':') { numbers.push(try digits.parse_digits(10)) }
  [written_hour, minute, ..] = numbers else return none
  hour = match first_word(text[end..]) {
    "am" => written_hour % 12
    "pm" => written_hour % 12 + 12
    else => written_hour
  }

  Duration.from_ms((try time.TimeOfDay.of(hour, minute, numbers.get(2) else 0)).ms_since_midnight())
}

// The first run of letters, in lower case. "p.m." is one word.
fn first_word(text: Str) -> Text {
  lower = text.lower_ascii().replace(".", "")
  start = lower.bytes.find_where(byte => byte is 'a'..='z') else return ""
  rest = lower[start..]
  rest[..rest.bytes.find_where(byte => byte is not 'a'..='z') else rest.size]
}
