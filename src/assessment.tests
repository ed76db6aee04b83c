test "a class is assessed at a percentage of its value, to the nearest cent" {
  expect taxable_value(200_000_00, 100, []) == 200_000_00
  expect taxable_value(200_000_00, 6.765, []) == 13_530_00
  expect taxable_value(1_01, 50, []) == 51
  expect taxable_value(200_000_00, 0, []) == 0
}

test "exemptions come off the assessed value, in any order" {
  expect taxable_value(200_000_00, 50, [:amount(25_000_00), :percent(10)]) == 65_000_00
  expect taxable_value(200_000_00, 50, [:percent(10), :amount(25_000_00)]) == 65_000_00
}

test "exemptions that are worth more than the parcel leave nothing to tax" {
  expect taxable_value(20_000_00, 100, [:amount(25_000_00)]) == 0
  expect taxable_value(20_000_00, 100, [:percent(60), :percent(60)]) == 0
}
