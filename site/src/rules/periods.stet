// The periods that a block can be limited to, and the dates that each one covers.
//
// Months are numbered as `Grain.month.period_of` numbers them, so a year earlier is 12 less.
import json { Json }
import time { Date }
import ../table/dates { Grain }

pub type MonthCount = Int where 1 <= it <= 120, "Give from 1 to 120 months."

pub type Period = last_months(MonthCount) | year_to_date | last_full_year

pub Period is Json

pub fn Period.label(self) -> Text {
  match self {
    :last_months(count) => "Last {count.with_noun("month", "months")}"
    :year_to_date => "Year to date"
    :last_full_year => "Last full year"
  }
}

// A longer period would overlap the same dates a year earlier.
pub fn Period.fits_in_a_year(self) -> Bool { not (self is :last_months(count) and count > 12) }

// As a last day, this takes in all of a month, however long that month is in another year.
const whole_month = 31

// From the start of `first_month` to the end of `last_day` in `last_month`.
pub data Bounds { first_month: Int, last_month: Int, last_day: Int = whole_month }

pub fn Bounds.has(self, moment: Moment) -> Bool {
  spec day = time.date(moment)
  claim result
    == (on_calendar(@first_month, 1) <= (Int(day.year), Int(day.month), Int(day.day))
      and (Int(day.year), Int(day.month), Int(day.day)) <= on_calendar(@last_month, @last_day))

  date = time.date(moment)
  month = dates.month_number(date)
  @first_month <= month and (month < @last_month or month == @last_month and date.day <= @last_day)
}

spec fn on_calendar(month: Int, day: Int) -> (Int, Int, Int) {
  (month.floor_div(12), month.floor_mod(12) + 1, day)
}

// `latest` is the start of the table's latest day, month, quarter or year, and `year_start` the
// month that the page's year starts in.
pub fn Period.bounds(self, latest: Moment, grain: Grain, year_start: time.Month) -> Bounds {
  claim is_reckoned(self, result, latest, grain, year_start)

  date = time.date(latest)
  last_month = dates.month_number(date) + grain.months - 1
  is_whole = grain != :day or date.day == time.days_in_month(date.year, date.month)
  last_day = if is_whole { whole_month } else { date.day }
  match self {
    :last_months(count) => Bounds { first_month: last_month - count + 1, last_month, last_day }
    :year_to_date => Bounds {
      first_month: start_of_year(last_month, year_start),
      last_month,
      last_day,
    }
    :last_full_year => {
      // It's the year before the one that the day after the table's date is in.
      next = start_of_year(if is_whole { last_month + 1 } else { last_month }, year_start)
      Bounds { first_month: next - 12, last_month: next - 1 }
    }
  }
}

// The first two periods end at the table's date, and the last full year ends there or less than a
// year before.
pub spec fn is_reckoned(
  period: Period,
  bounds: Bounds,
  latest: Moment,
  grain: Grain,
  year_start: Int,
) -> Bool {
  spec date = time.date(latest)
  spec further = if grain == :year { 11 } else if grain == :quarter { 2 } else { 0 }
  spec end = date.year * 12 + date.month - 1 + further
  spec is_midmonth = grain == :day and date.day < time.days_in_month(date.year, date.month)
  spec ends_there = bounds.last_month == end
    and bounds.last_day == if is_midmonth { Int(date.day) } else { 31 }
  spec starts_year = bounds.first_month.floor_mod(12) + 1 == year_start
  spec last_whole = if is_midmonth { end - 1 } else { end }
  match period {
    :last_months(count) => ends_there and bounds.month_count() == count
    :year_to_date => ends_there and starts_year and 1 <= bounds.month_count() <= 12
    :last_full_year => starts_year
      and bounds.month_count() == 12
      and bounds.last_day == 31
      and last_whole - 12 < bounds.last_month <= last_whole
  }
}

pub spec fn Bounds.month_count(self) -> Int { @last_month - @first_month + 1 }

fn start_of_year(month: Int, year_start: time.Month) -> Int {
  month - (month - (year_start - 1)).floor_mod(12)
}

pub fn Bounds.year_earlier(self) -> Bounds {
  Bounds { ..self, first_month: @first_month - 12, last_month: @last_month - 12 }
}

// A year earlier has the same days of the calendar, and all of a month that the period has all of.
pub proof fn a_year_earlier_has_the_same_dates(bounds: Bounds, now: Moment, before: Moment) {
  spec (one, other) = (time.date(now), time.date(before))
  claim if one.year == other.year + 1 and one.month == other.month {
    if one.day == other.day or bounds.last_day == 31 {
      bounds.has(now) == bounds.year_earlier().has(before)
    }
  }

  claim if bounds.month_count() <= 12 { not (bounds.has(now) and bounds.year_earlier().has(now)) }
}

// Whether it would take in only a part of a quarter or a year.
pub fn Bounds.cuts(self, grain: Grain) -> Bool {
  @first_month % grain.months != 0 or (@last_month + 1) % grain.months != 0
}

// Its dates, as a column of this grain would write them.
pub fn Bounds.name(self, grain: Grain) -> Text {
  first = grain.date_name(day_in(@first_month, 1))
  last = grain.date_name(day_in(@last_month, @last_day))
  if first == last { first } else { "{first} to {last}" }
}

fn day_in(month: Int, day: Int) -> Moment {
  first = Date.of(month / 12, month % 12 + 1, 1) else panic("a table's years have four digits")
  first.with_day(day).start_of_day()
}
