// The periods that a block can be limited to, and the dates that each one covers.
//
// Months are numbered as `Grain.month.period_of` numbers them, so a year earlier is 12 less.
import json { Json }
import time { Date }
import ../table/dates { Grain }

pub type MonthCount = Int where 1 <= it <= 120, "Give from 1 to 120 months."

pub type Period = last_months(MonthCount) | year_to_date | last_full_year

pub Period is Json

pub fn Period.label(self) -> Text {
  match self {
    :last_months(count) => "Last {count.with_noun("month", "months")}"
    :year_to_date => "Year to date"
    :last_full_year => "Last full year"
  }
}

// A longer period would overlap the same dates a year earlier.
pub fn Period.fits_in_a_year(self) -> Bool { not (self is :last_months(count) and count > 12) }

// As a last day, this takes in all of a month, however long that month is in another year.
const whole_month = 31

// From the start of `first_month` to the end of `last_day` in `last_month`.
pub data Bounds { first_month: Int, last_month: Int, last_day: Int = whole_month }

pub fn Bounds.has(self, moment: Moment) -> Bool {
  date = time.date(moment)
  month = dates.month_number(date)
  @first_month <= month and (month < @last_month or month == @last_month and date.day <= @last_day)
}

// `latest` is the start of the table's latest day, month, quarter or year, and `year_start` the
// month that the page's year starts in.
pub fn Period.bounds(self, latest: Moment, grain: Grain, year_start: time.Month) -> Bounds {
  date = time.date(latest)
  last_month = dates.month_number(date) + grain.months - 1
  is_whole = grain != :day or date.day == time.days_in_month(date.year, date.month)
  last_day = if is_whole { whole_month } else { date.day }
  match self {
    :last_months(count) => Bounds { first_month: last_month - count + 1, last_month, last_day }
    :year_to_date => Bounds {
      first_month: start_of_year(last_month, year_start),
      last_month,
      last_day,
    }
    :last_full_year => {
      // It's the year before the one that the day after the table's date is in.
      next = start_of_year(if is_whole { last_month + 1 } else { last_month }, year_start)
      Bounds { first_month: next - 12, last_month: next - 1 }
    }
  }
}

fn start_of_year(month: Int, year_start: time.Month) -> Int {
  month - (month - (year_start - 1)).floor_mod(12)
}

pub fn Bounds.year_earlier(self) -> Bounds {
  Bounds { ..self, first_month: @first_month - 12, last_month: @last_month - 12 }
}

// Whether it would take in only a part of a quarter or a year.
pub fn Bounds.cuts(self, grain: Grain) -> Bool {
  @first_month % grain.months != 0 or (@last_month + 1) % grain.months != 0
}

// Its dates, as a column of this grain would write them.
pub fn Bounds.name(self, grain: Grain) -> Text {
  first = grain.date_name(day_in(@first_month, 1))
  last = grain.date_name(day_in(@last_month, @last_day))
  if first == last { first } else { "{first} to {last}" }
}

fn day_in(month: Int, day: Int) -> Moment {
  first = Date.of(month / 12, month % 12 + 1, 1) else panic("a table's years have four digits")
  first.with_day(day).start_of_day()
}
