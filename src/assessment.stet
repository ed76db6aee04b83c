// From a parcel's value to the part of it that's taxed.
import ./billing
import ./money { Amount }

pub type FourPlaces = Decimal(4)
pub type Percent = FourPlaces where 0 <= it <= 100, "must be from 0 to 100"

const hundred_percent = 1_000_000  // In a Percent's units.

// What one exemption takes off a parcel's assessed value.
pub type Relief = amount(Amount) | percent(Percent)

// It's the nearest cent, and a half goes up. A Percent's units are ten-thousandths of one percent.
spec fn exact_share(amount: Int, percent: Percent) -> Int {
  (2 * amount * percent.units + 100 * 10_000) / (2 * 100 * 10_000)
}

spec fn exact_worth(relief: Relief, assessed: Int) -> Int {
  match relief {
    :amount(amount) => amount
    :percent(percent) => exact_share(assessed, percent)
  }
}

pub spec fn exact_taxable(value: Int, assessed_at: Percent, reliefs: [Relief]) -> Int {
  assessed = exact_share(value, assessed_at)
  max(assessed - reliefs.sum(relief => exact_worth(relief, assessed)), 0)
}

fn share_of(amount: Amount, percent: Percent) -> Amount {
  claim result == exact_share(amount, percent)

  amount.mul_div(percent.units, hundred_percent, :half_up) else never
}

fn Relief.worth(self, assessed: Amount) -> Amount {
  claim result == exact_worth(self, assessed)

  match self {
    :amount(amount) => amount
    :percent(percent) => share_of(assessed, percent)
  }
}

// Every percentage is of the assessed value, so the order of the exemptions doesn't matter.
pub fn taxable_value(value: Amount, assessed_at: Percent, reliefs: [Relief]) -> Amount {
  claim result == exact_taxable(value, assessed_at, reliefs)

  // Nobody is taxed on more than the property is worth.
  claim 0 <= result <= value

  // Without an exemption, a class that's assessed in full is taxed in full.
  claim if reliefs.is_empty() and assessed_at == 100 { result == value }

  assessed = share_of(value, assessed_at)
  exempt = reliefs.sum(relief => i128(relief.worth(assessed)))
  if exempt >= assessed { 0 } else { assessed - Int(exempt) }
}

pub proof fn an_exemption_never_raises_a_charge(
  rules: billing.Rules,
  rate: billing.Rate,
  value: Amount,
  assessed_at: Percent,
  reliefs: [Relief],
  at: Int,
) {
  require 0 <= at < reliefs.size

  spec with_it = taxable_value(value, assessed_at, reliefs)
  spec without_it = taxable_value(value, assessed_at, reliefs.without(at))
  claim with_it <= without_it
  claim rules.charge(with_it, rate) <= rules.charge(without_it, rate)
}
