const mills = Rules { per: 1000, decimals: 2, rounding: :cent }
const whole_dollars = Rules { ..mills, rounding: :dollar }

test "the rate is the first that's enough" {
  base: Base = [100_000_00, 200_000_00]
  expect set_levy(mills, base, 3_000_00, none)
    == Levy { rate: 10_00, revenue: 3_000_00, rate_needed: 10_00 }
  expect set_levy(mills, base, 3_000_01, none)
    == Levy { rate: 10_01, revenue: 3_003_00, rate_needed: 10_01 }
}

// Dividing the need by the base gives 14.00 here, at which each bill of $1.40 rounds down to $1.
test "bills that round down call for a higher rate than division gives" {
  expect set_levy(whole_dollars, List.filled(10, 100_00), 14_00, none).rate == 15_00
}

// Here it gives 20.00, but each bill is already $2 at 15.00.
test "bills that round up allow a lower rate than division gives" {
  expect set_levy(whole_dollars, List.filled(10, 100_00), 20_00, none).rate == 15_00
}

test "a ceiling only matters when it's below the rate that's needed" {
  base: Base = [100_000_00]
  expect set_levy(mills, base, 1_000_00, 9_99)
    == Levy { rate: 9_99, revenue: 999_00, rate_needed: 10_00 }
  expect set_levy(mills, base, 1_000_00, each(10_00, 10_01)).rate == 10_00
  expect set_levy(mills, base, 1_000_00, 0).revenue == 0
}

test "the largest need can be raised from one taxable cent" {
  rules = Rules { per: 1000, decimals: 6, rounding: each(billing.Rounding.all) }
  expect set_levy(rules, [0, 1], money.max_amount, none).revenue == money.max_amount
}

test "the search ends for any base" (
  rules: Rules,
  first: Amount,
  rest: List<Amount>,
  need: Amount,
) {
  expect set_levy(rules, [max(first, 1)] + rest, need, none).revenue >= need
}
