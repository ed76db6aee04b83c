test "amounts are read as people write them" {
  expect parse_amount("250000") == 25_000_000
  expect parse_amount("$250,000.5") == 25_000_050
  expect parse_amount("0.01") == 1
  expect parse_amount("1,000,000,000,000") == max_amount
}

test "anything doubtful is refused" {
  text =
    each("", "$", ".", "-5", "+5", "12,50", "1,2345", ",100", "1.234", "1e3", "1.000,00", "ten")
  expect parse_amount(text) is none
}

test "a point that may separate thousands, or a comma that's plainly decimal, is refused" {
  expect parse_amount(each("250.000", "$1.500", "0,125")) is none
}

expect parse_amount("1000000000000.01") is none

test "amounts are written with every decimal place" {
  expect dollars(123_450) == "$1,234.50"
  expect dollars(-7) == "-$0.07"
  expect plain(0) == "0.00"
  expect fixed_point(1205, 0) == "1205"
  expect fixed_point(1205, 6) == "0.001205"
}

test "an amount reads back as it was written" (amount: Amount) {
  expect parse_amount(dollars(amount)) == amount
  expect parse_amount(plain(amount)) == amount
}
