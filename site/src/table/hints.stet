// Notices a cell that names a time, even in a form that can't be read as a date.
import time
import ./dates

const longest_hint = 48

// Each of these names a time by itself, as a month does.
const period_words = "fy quarter qtr week wk spring summer fall autumn winter"
const weekday_names = "monday tuesday wednesday thursday friday saturday sunday"

// These can be part of a date, but aren't one.
const joining_words = "fiscal calendar year ending of to at am pm st nd rd th m q t z"

// It's true of "March", "Q2 26", "FY2026", "2025–26", "31.01.26" and "Monday, March 9, 2026".
pub fn hints_at_time(cell: Str) -> Bool {
  if cell.size > longest_hint { return false }
  text = without_clock(cell).lower_ascii()
  numbers = runs_of(text, byte => byte.is_digit())

  // In a short cell a year is enough, whatever words are beside it.
  if cell.size <= 16 and numbers.first_where(it => it.size > 2) is some(it) and has_year(it) {
    return true
  }

  words = runs_of(text, byte => byte is 'a'..='z')
  if not words.all(word => names_period(word) or is_among(word, joining_words)) { return false }
  if not numbers.all(digits => digits.size <= 2 or has_year(digits)) { return false }
  words.any(word => names_period(word))
    or numbers.any(digits => has_year(digits))
    or is_numbered_date(text, words, numbers)
}

fn without_clock(cell: Str) -> Str {
  (day, clock) = dates.cut_time(cell)
  if clock.cut(':').0.parse_digits(10) is some(0..=24) { day } else { cell }
}

fn runs_of(text: Str, is_wanted: fn(u8) -> Bool) -> List<[u8]> {
  text.bytes.split_where(byte => not is_wanted(byte)).filter(run => not run.is_empty())
}

// Whether these digits are a year, perhaps with its month and day, as in "202603" or "20260309".
fn has_year(digits: [u8]) -> Bool {
  digits.size is 4 | 6 | 8
    and digits[..4].parse_digits(10) is some(1900..=2100)
    and (digits.size == 4 or is_month(digits[4..6]))
}

fn is_month(digits: [u8]) -> Bool { digits.parse_digits(10) is some(1..=12) }

fn is_among(word: [u8], vocabulary: Str) -> Bool {
  vocabulary.words().list().any(known => known.bytes == word)
}

fn names_period(word: [u8]) -> Bool {
  is_among(word, period_words)
    or word.size >= 3
      and (time.month_names.any(name => name.lower_ascii().bytes.starts_with(word))
        or weekday_names.words().list().any(name => name.bytes.starts_with(word)))
}

// "Q2 26", "3/31" and "31.01.26" are dates, but "Q44", "5-9" and "1.1.2" are likelier to be a bus,
// an age and a section.
fn is_numbered_date(text: Str, words: [[u8]], numbers: [[u8]]) -> Bool {
  if words.any(word => word == "q".bytes) {
    return numbers.any(digits => digits.parse_digits(10) is some(1..=4))
  }

  match numbers {
    [first, second] => text.has('/') and (is_month(first) or is_month(second))
    [first, second, third] => third.size == 2 and (is_month(first) or is_month(second))
    else => false
  }
}
