// Sums of money, as people write and read them. All arithmetic is in whole cents.

// A trillion dollars. With this limit, any value times any rate fits in an i128.
pub const max_amount = 100_000_000_000_000

// One value, exemption or need, in cents.
pub type Amount = Int where 0 <= it <= max_amount

// A bill, a total or a difference. It's wide enough that no roll or budget overflows it.
pub type Cents = i128

type Usd = Decimal(2)

// Reads dollars as a clerk or a spreadsheet writes them, such as 250000 or $250,000.50.
pub fn parse_amount(text: Str) -> Amount? {
  digits = text.trim_prefix("$")
  plain = digits.replace(",", "")
  if not plain.bytes.all(byte => byte.is_digit() or byte == '.') { return none }

  // A misplaced comma may be a decimal comma, as in 12,50 or 0,125, which mustn't be dropped.
  if digits != plain and digits != plain.with_commas() { return none }
  if digits.starts_with("0,") { return none }

  // A point that stands where a comma could, as in 250.000, may separate thousands.
  (whole, fraction) = plain.cut('.')
  if 1 <= whole.size <= 3 and whole != "0" and fraction?.size == 3 { return none }
  Amount.of((try Usd.read(plain)).units)
}

// Writes a count of the last decimal place, so 1205 with two places is 12.05.
pub fn fixed_point(units: i128, places: Int) -> Text {
  require places >= 0

  var text = units.abs().text()
  if text.size <= places { text = text.pad_start(places + 1, '0') }
  if places > 0 { text.insert(text.size - places, ".") }
  if units < 0 { text.insert(0, "-") }
  text
}

// Writes an amount for a spreadsheet, as in 1234.50.
pub fn plain(cents: Cents) -> Text { fixed_point(cents, 2) }

// Writes an amount for a person, as in $1,234.50 or -$0.07.
pub fn dollars(cents: Cents) -> Text {
  sign = if cents < 0 { "-" } else { "" }
  "{sign}${plain(cents.abs()).with_commas()}"
}

// Puts a + before the text of a difference that's an increase.
pub fn signed(difference: i128, text: Str) -> Text {
  if difference > 0 { "+{text}" } else { text }
}

pub fn dollar_change(cents: Cents) -> Text { signed(cents, dollars(cents)) }
