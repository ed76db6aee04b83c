test "amounts are read as people write them" {
  expect parse_amount("250000") == 25_000_000
  expect parse_amount("$250,000.5") == 25_000_050
  expect parse_amount("0.01") == 1
  expect parse_amount("1,000,000,000,000") == max_amount
}

test "anything doubtful is refused" {
  text =
    each("", "$", ".", "-5", "+5", "12,50", "1,2345", ",100", "1.234", "1e3", "1.000,00", "ten")
  expect parse_amount(text) is none
}

test "a point that may separate thousands, or a comma that's plainly decimal, is refused" {
  expect parse_amount(each("250.000", "$1.500", "0,125")) is none
}

expect parse_amount("1000000000000.01") is none

test "amounts are written with every decimal place" {
  expect dollars(123_450) == "$1,234.50"
  expect dollars(-7) == "-$0.07"
  expect plain(0) == "0.00"
  expect fixed_point(1205, 0) == "1205"
  expect fixed_point(1205, 6) == "0.001205"
}

test "an amount reads back as it was written" (amount: Amount) {
  expect parse_amount(dollars(amount)) == amount
  expect parse_amount(plain(amount)) == amount
}

// Writes thousandths of a dollar with this many places, as in 1,234.50.
fn written(mills: Int, places: Int, has_commas: Bool) -> Text {
  whole = if has_commas { (mills / 1000).with_commas() } else { "{mills / 1000}" }
  fraction = "{(mills % 1000).zero_pad(3)}0"
  if places == 0 { whole } else { "{whole}.{fraction[..places]}" }
}

// As much of the world writes it, as in 1.234,50.
fn with_marks_swapped(text: Str) -> Text {
  text.replace(",", "_").replace(".", ",").replace("_", ".")
}

test "swapping points and commas never turns an amount into another" (digits: u16) {
  mills = Int(digits) * 10.pow(each(0..=9))
  places = each(0..=4)
  if places < 3 and mills % 10.pow(3 - places) != 0 { return }  // It takes more places to write.
  text = with_marks_swapped(written(mills, places, has_commas: each(false, true)))

  // From 1,000 to 999,999 is how the town writes its thousands.
  if places == 3 and 1_000 <= mills <= 999_999 { return }
  if parse_amount(text) is some(cents) { expect cents * 10 == mills }
}

test "an amount is read with the spare zeros that a database gives it" (amount: Amount) {
  expect parse_amount(written(amount * 10, 4, has_commas: each(false, true))) == amount
  if amount < 1_00 or amount >= 1_000_00 {
    expect parse_amount(written(amount * 10, 3, has_commas: each(false, true))) == amount
  }
}
