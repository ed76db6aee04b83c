// The search for one fund's rate.
import ./billing { Rate, Rules, exact_charge }
import ./money { Amount, Cents }

// Each parcel's taxable value for one fund. With nothing to tax, no rate could raise anything.
pub type Base = List<Amount> where it.any(taxable => taxable > 0)

// A fund's rate, and what the bills add up to at that rate.
pub data Levy {
  rate: Rate,
  revenue: Cents,
  rate_needed: Rate,  // This is above `rate` if the ceiling got in the way.
}

pub spec fn exact_revenue(rules: Rules, base: [Amount], rate: Int) -> Int {
  base.sum(taxable => exact_charge(rules, taxable, rate))
}

// The search only tries such rates. On the largest roll, this revenue is still far inside an i128.
spec fn is_in_search_range(rules: Rules, base: [Amount], rate: Int) -> Bool {
  exact_revenue(rules, base, rate) <= (base.size + 2) * money.max_amount
}

// Adds up every parcel's rounded charge. The rate times the whole base would be a different sum.
pub fn revenue_at(rules: Rules, base: [Amount], rate: Rate) -> Cents {
  proved require is_in_search_range(rules, base, rate)
  claim never panics
  claim result == exact_revenue(rules, base, rate)

  prove every n in 0..=base.size {
    0 <= exact_revenue(rules, base[..n], rate) <= exact_revenue(rules, base, rate)
  }

  base.sum(taxable => rules.charge(taxable, rate))
}

proof fn revenue_grows_with_rate(rules: Rules, base: [Amount], rate: Int, higher_rate: Int) {
  require 0 <= rate <= higher_rate
  claim exact_revenue(rules, base, rate) <= exact_revenue(rules, base, higher_rate)

  prove every taxable in base {
    exact_charge(rules, taxable, rate) <= exact_charge(rules, taxable, higher_rate)
  }
}

// At this rate, even one taxable cent pays for the largest need.
const ample_rate: Rate = 100_000_000_000_000_000_000_000

proof fn ample_rate_is_enough(rules: Rules, base: Base, rate: Int) {
  require rate >= ample_rate
  claim exact_revenue(rules, base, rate) >= money.max_amount

  prove every taxable in base { exact_charge(rules, taxable, rate) >= 0 }
}

// So the search never tries a rate whose revenue is too large to add up.
proof fn doubling_overshoots_little(rules: Rules, base: [Amount], rate: Int) {
  require rate >= 0
  claim exact_revenue(rules, base, 2 * rate + 1)
    <= 2 * exact_revenue(rules, base, rate) + base.size * money.max_amount
}

// Doubles a rate until it's enough, and then bisects. That finds the lowest one because revenue
// never falls as the rate rises.
fn lowest_rate(rules: Rules, base: Base, need: Amount) -> Rate {
  claim never panics
  claim terminates
  claim is_in_search_range(rules, base, result)
  claim exact_revenue(rules, base, result) >= need
  claim result == 0 or exact_revenue(rules, base, result - 1) < need

  var low: Rate = 0, high: Rate = 0
  while revenue_at(rules, base, high) < need {
    decreases 2 * ample_rate - high

    prove high < ample_rate by {
      if high >= ample_rate { ample_rate_is_enough(rules, base, high) }
    }

    proof doubling_overshoots_little(rules, base, high)
    low = high + 1
    high = 2 * high + 1
  }

  while low < high {
    // The rate just below `low` falls short.
    invariant low <= high and (low == 0 or exact_revenue(rules, base, low - 1) < need)

    // `high` is always enough.
    invariant exact_revenue(rules, base, high) >= need

    invariant is_in_search_range(rules, base, high)

    middle = (low + high) / 2
    proof revenue_grows_with_rate(rules, base, middle, high)
    if revenue_at(rules, base, middle) < need { low = middle + 1 } else { high = middle }
  }

  high
}

// Says that this rate raises the need, and that no lower one does.
pub spec fn is_lowest_enough(rules: Rules, base: [Amount], need: Int, rate: Int) -> Bool {
  exact_revenue(rules, base, rate) >= need
    and every lower in 0..rate { exact_revenue(rules, base, lower) < need }
}

// Says that no rate that the ceiling allows would raise the need.
pub spec fn is_out_of_reach(rules: Rules, base: [Amount], need: Int, ceiling: Rate?) -> Bool {
  ceiling is some(limit) and every rate in 0..=limit { exact_revenue(rules, base, rate) < need }
}

// Says that this is the right levy for a fund with this need and ceiling.
pub spec fn Levy.is_right(self, rules: Rules, base: [Amount], need: Int, ceiling: Rate?) -> Bool {
  @revenue == exact_revenue(rules, base, @rate)
    and (@revenue >= need or ceiling == @rate)
    and (if ceiling is some(limit) { @rate <= limit })
    and every lower in 0..@rate { exact_revenue(rules, base, lower) < need }
    and is_lowest_enough(rules, base, need, @rate_needed)
}

pub fn set_levy(rules: Rules, base: Base, need: Amount, ceiling: Rate?) -> Levy {
  claim never panics
  claim terminates
  claim result.is_right(rules, base, need, ceiling)
  claim (result.revenue < need) == (result.rate < result.rate_needed)

  // A fund that needs nothing taxes nobody.
  claim if need == 0 { result.rate == 0 }

  rate_needed = lowest_rate(rules, base, need)
  prove every lower in 0..rate_needed { exact_revenue(rules, base, lower) < need } by {
    revenue_grows_with_rate(rules, base, lower, rate_needed - 1)
  }

  rate = min(rate_needed, ceiling else rate_needed)
  Levy { rate, revenue: revenue_at(rules, base, rate), rate_needed }
}
