// The claims on amendment_from take parse_word's word for what was typed.
test "a question of any size is read as it was typed" (name: Text, amount: money.Amount) {
  written = each(money.plain(amount), money.dollars(amount))
  expect parse_word("{name}={each("", "+", " ")}{written}") is some((fund, cents))
    and fund == name
    and cents == amount
  expect parse_word("{name}=-{written}")?.1 == -amount
}
