// Reads the numbers in a table's cells. They're kept as whole millionths, so that adding them is
// exact.

pub const one = 1_000_000

const places = 6
const max_whole_digits = 15

// A number of millionths.
pub type Amount = i128

const currency_signs: List<Text> = ["$", "€", "£", "¥"]

pub fn is_currency_sign(text: Str) -> Bool { currency_signs.any(sign => sign == text) }

// The currency sign that a cell such as "$1,200" or "-$5" is written with.
pub fn currency_sign(cell: Str) -> Text? { currency_signs.first_where(sign => cell.contains(sign)) }

// The commonest sign in these cells, or on a tie the first of those to appear.
pub fn currency_of(cells: [Text]) -> Text? {
  var counts = Map<Text, Int>()
  for cell in cells {
    if not cell.is_empty() and currency_sign(cell) is some(sign) {
      counts.get_or_insert(sign, 0) += 1
    }
  }

  most = try counts.values().max()
  counts.keys().first_where(sign => counts[sign] == most)
}

// Reads a number such as "1,204", "-3.5", "$12" or "87.5%". Digits past the sixth decimal place
// are rounded.
pub fn read_amount(cell: Str) -> Amount? {
  unsigned = cell.strip_prefix("-") else cell.strip_prefix("−") else cell
  size = try read_digits(without_unit(unsigned))
  if unsigned.size < cell.size { -size } else { size }
}

fn without_unit(text: Str) -> Str {
  for sign in currency_signs {
    if text.strip_prefix(sign) is some(rest) { return rest.trim() }
  }

  (text.strip_suffix("%") else text).trim()
}

fn read_digits(text: Str) -> Amount? {
  (whole, decimals) = text.cut('.')
  digits = decimals else return i128(try read_whole(whole)) * one
  units = if whole.is_empty() { 0 } else { try read_whole(whole) }
  i128(units) * one + try read_millionths(digits)
}

// A comma has to separate thousands. "12,5" and "0,125" have a decimal comma, and to skip it would
// give a number that's far too large.
fn read_whole(text: Str) -> Int? {
  groups = text.split(',').list()
  (first, rest) = (groups[0], groups[1..])
  is_grouped = 1 <= first.size <= 3 and first[0] != '0' and rest.all(group => group.size == 3)
  if not rest.is_empty() and not is_grouped { return none }
  digits = text.replace(",", "")
  if digits.size > max_whole_digits { return none }
  digits.parse_digits(10)
}

fn read_millionths(digits: Str) -> Int? {
  if digits.is_empty() or not digits.bytes.all(byte => byte.is_digit()) { return none }
  tenths = try digits.first_bytes(places + 1).pad_end(places + 1, '0').parse_digits(10)
  (tenths + 5) / 10
}
