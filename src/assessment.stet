// From a parcel's value to the part of it that's taxed.
import ./billing
import ./money { Amount }

pub type FourPlaces = Decimal(4)
pub type Percent = FourPlaces where 0 <= it <= 100, "must be from 0 to 100"

const hundred_percent = 1_000_000  // In a Percent's units.

// What one exemption takes off a parcel's assessed value.
pub type Relief = amount(Amount) | percent(Percent)

fn share_of(amount: Amount, percent: Percent) -> Amount {
  // It's the nearest cent, and a half goes up.
  claim result == (2 * amount * percent.units + hundred_percent) / (2 * hundred_percent)

  amount.mul_div(percent.units, hundred_percent, :half_up) else never
}

fn Relief.worth(self, assessed: Amount) -> Amount {
  match self {
    :amount(amount) => amount
    :percent(percent) => share_of(assessed, percent)
  }
}

// Every percentage is of the assessed value, so the order of the exemptions doesn't matter.
pub fn taxable_value(value: Amount, assessed_at: Percent, reliefs: [Relief]) -> Amount {
  spec whole = share_of(value, assessed_at)
  claim result == max(whole - reliefs.sum(relief => relief.worth(whole)), 0)

  // Nobody is taxed on more than the property is worth.
  claim 0 <= result <= value

  assessed = share_of(value, assessed_at)
  exempt = reliefs.sum(relief => i128(relief.worth(assessed)))
  if exempt >= assessed { 0 } else { assessed - Int(exempt) }
}

pub proof fn an_exemption_never_raises_a_charge(
  rules: billing.Rules,
  rate: billing.Rate,
  value: Amount,
  assessed_at: Percent,
  reliefs: [Relief],
  at: Int,
) {
  require 0 <= at < reliefs.size

  spec with_it = taxable_value(value, assessed_at, reliefs)
  spec without_it = taxable_value(value, assessed_at, reliefs.without(at))
  claim rules.charge(with_it, rate) <= rules.charge(without_it, rate)
}
