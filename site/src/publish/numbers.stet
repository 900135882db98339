// Writes exact values as people read them. This is the only place where a figure is rounded.
import big { Integer }
import markup
import ../rules/figures { Fraction }
import ../table/amounts
import ../table/roles { Role }

// How all the figures in one block are written. `unit` is in words, so there's room for it only
// once in a chart.
pub data Style { places: Int, prefix: Text = "", suffix: Text = "", unit: Text = "" }

// A sum keeps its cents, and anything else has about three digits in the largest value.
pub fn style_for(role: Role?, values: [Fraction], is_sum: Bool) -> Style {
  largest = values.map(value => value.millionths().abs()).max() else 0
  places = if not is_sum {
    places_for(largest)
  } else if values.all(value => value.top % value.bottom == 0) {
    0
  } else {
    max(2, places_for(largest))
  }

  with_unit(Style { places }, role else return Style { places })
}

fn places_for(millionths: i128) -> Int {
  match "{millionths}".size {
    1 | 8 | 9 => 1
    2..=7 => min(6, 9 - "{millionths}".size)
    else => 0
  }
}

fn with_unit(plain: Style, role: Role) -> Style {
  if role.kind == :rate and role.per == :hundred { return Style { ..plain, suffix: "%" } }
  per = if role.kind == :rate and role.per != :one { role.per.label } else { "" }
  if amounts.is_currency_sign(role.unit) { return Style { ..plain, prefix: role.unit, unit: per } }
  Style { ..plain, unit: "{role.unit} {per}".trim() }
}

pub fn Style.write(self, value: Fraction?) -> Text {
  exact = value else return "—"
  scaled = exact.top * 10.pow(@places)
  @write_rounded(scaled.div_round(exact.bottom, :half_up) else panic("bottom is positive"))
}

// `rounded` is in units of the last decimal place.
fn Style.write_rounded(self, rounded: i128) -> Text {
  scale = 10.pow(@places)
  sign = if rounded < 0 { "−" } else { "" }
  decimals = if @places == 0 { "" } else { ".{Int(rounded.abs() % scale).zero_pad(@places)}" }
  "{sign}{@prefix}{with_commas(rounded.abs() / scale)}{decimals}{@suffix}"
}

fn with_commas(whole: i128) -> Text {
  if whole < 1000 {
    "{whole}"
  } else {
    "{with_commas(whole / 1000)},{Int(whole % 1000).zero_pad(3)}"
  }
}

// An amount from the table, or a sum of them, with all of its decimal places.
pub fn write_amount(amount: amounts.Amount) -> Text {
  var places = 0
  while amount * 10.pow(places) % amounts.one != 0 { places += 1 }
  Style { places }.write(Fraction { top: amount, bottom: amounts.one })
}

// Such as "Up 15 (12.5%)". A rate has no percentage, which would be taken for its own difference.
pub fn Style.write_change(self, earlier: Fraction, now: Fraction, is_rate: Bool) -> Text {
  // The two are put over one denominator, which an i128 may not have room for.
  base = product(earlier.top, now.bottom)
  change = product(now.top, earlier.bottom).sub(base)
  if change.is_zero() { return "Unchanged" }

  style = if @suffix == "%" { Style { ..self, suffix: " points" } } else { self }
  rounded = round(change.abs().mul_int(10.pow(@places)), product(now.bottom, earlier.bottom))
  size = if rounded == 0 {
    "less than {style.write_rounded(1)}"
  } else {
    style.write_rounded(rounded)
  }

  difference = "{if change.negative { "Down" } else { "Up" }} {size}"
  if is_rate or earlier.top <= 0 { return difference }
  tenths = round(change.abs().mul_int(1000), base)
  "{difference} ({Style { places: 1, suffix: "%" }.write_rounded(tenths)})"
}

fn product(a: i128, b: i128) -> Integer { Integer.from_i128(a).mul(Integer.from_i128(b)) }

fn round(top: Integer, bottom: Integer) -> i128 {
  top.div_rounded(bottom, :half_up)?.to_i128() else panic("a table's figures aren't that far apart")
}

// A number that published.css makes smaller, if that's the only way to keep it on one line.
pub fn draw_fitted(number: Str) -> Html {
  width = number.char_list().sum(half_digits_for)
  "<span class='pb-fitted' style='--half-digits: {width}'><b>{number}</b></span>"
}

// About the most room that a character takes in any font, in halves of a digit's width.
table half_digits_for(char: Char) -> Int {
  ',' or '.' => 1
  '0'..='9'  => 2
  '%'        => 4
  else       => 3
}
