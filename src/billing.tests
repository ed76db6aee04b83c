const mills = Rules { per: 1000, decimals: 2, rounding: :cent }

test "a rate is in dollars for each 100 or 1,000 of value" {
  expect mills.charge(250_000_00, 12_05) == 3_012_50
  expect Rules { ..mills, per: 100 }.charge(250_000_00, 1_21) == 3_025_00
  expect Rules { ..mills, decimals: 0 }.charge(250_000_00, 12) == 3_000_00
  expect Rules { ..mills, decimals: 6 }.charge(250_000_00, 12_050_040) == 3_012_51
}

test "half a cent goes up" {
  expect mills.charge(499_99, 1) == 0
  expect mills.charge(500_00, 1) == 1
  expect mills.charge(2_500_00, 1) == 3
}

test "half a dollar goes up, and the cents aren't rounded first" {
  whole_dollars = Rules { ..mills, rounding: :dollar }
  expect whole_dollars.charge(1_499_99, 1_00) == 1_00
  expect whole_dollars.charge(1_500_00, 1_00) == 2_00
}

expect mills.rate_text(5) == "0.05"
