// What one parcel pays at one rate.
import ./money { Amount, Cents }

pub type Per = Int where it == 100 or it == 1000, "must be 100 or 1000"
pub type Decimals = Int where 0 <= it <= 6

// A printable rate, counted in its last decimal place. With two decimals, 1205 is 12.05. The limit
// is more than twice the rate that raises the largest need from one taxable cent.
pub type Rate = i128 where 0 <= it <= 400_000_000_000_000_000_000_000

pub table Rounding | cents: Int {
  cent             | 1
  dollar           | 100
}

// How a town prints its rates and rounds its bills. A rate is in dollars for each `per` dollars of
// taxable value.
pub data Rules { per: Per, decimals: Decimals, rounding: Rounding }

// The rate that would take a parcel's whole taxable value.
pub fn Rules.full_rate(self) -> Int {
  claim result == @per * 10.power(@decimals)
  claim 100 <= result <= 1_000_000_000

  @per * 10.pow(@decimals)
}

pub fn Rules.rate_text(self, rate: i128) -> Text { money.fixed_point(rate, @decimals) }

pub fn Rules.rate_change_text(self, change: i128) -> Text {
  money.signed(change, @rate_text(change))
}

pub spec fn exact_charge(rules: Rules, taxable: Int, rate: Int) -> Int {
  step = rules.rounding.cents * rules.full_rate()
  (2 * taxable * rate + step) / (2 * step) * rules.rounding.cents
}

// One fund's line on one bill.
pub fn Rules.charge(self, taxable: Amount, rate: Rate) -> Cents {
  claim result == exact_charge(self, taxable, rate)

  // It's the nearest whole cent or dollar to the unrounded tax, and a half goes up.
  spec unit = if @rounding == :dollar { 100 } else { 1 }
  spec error = result * @full_rate() - taxable * rate
  claim result % unit == 0 and -unit * @full_rate() < 2 * error <= unit * @full_rate()

  // The town never pays a taxpayer, and never bills for nothing.
  claim result >= 0
  claim if taxable == 0 or rate == 0 { result == 0 }

  units = (rate * taxable).div_round(@full_rate() * @rounding.cents, :half_up) else never
  units * @rounding.cents
}

// Rounding never lets a higher value or a higher rate pay less.
pub proof fn more_never_pays_less(
  rules: Rules,
  taxable: Int,
  rate: Int,
  higher_taxable: Int,
  higher_rate: Int,
) {
  require 0 <= taxable <= higher_taxable, 0 <= rate <= higher_rate
  claim exact_charge(rules, taxable, rate) <= exact_charge(rules, higher_taxable, higher_rate)
}
