// A rate for every fund, and the bills that follow from them.
import ./billing { Rules, exact_charge }
import ./budget { Budget, Change, Fund, amend, is_amended, is_possible }
import ./installments
import ./levy { Base, Levy, exact_revenue, is_out_of_reach }
import ./money { Amount, Cents }
import ./roll { Parcel, Roll }

pub data FundLevy { fund: Fund, levy: Levy }

pub fn FundLevy.surplus(self) -> Cents {
  claim @fund.need + result == @levy.revenue

  @levy.revenue - @fund.need
}

pub fn FundLevy.is_short(self) -> Bool { @levy.revenue < @fund.need }

pub type Plan {
  pub readonly rules: Rules,
  pub readonly installments: installments.Count,
  pub readonly base: Base,
  pub readonly funds: List<FundLevy>,
}
  claim every line in @funds {
    line.levy.is_right(@rules, @base, line.fund.need, line.fund.ceiling)
  }

// `charges` has one for each fund, in the budget's order.
pub data Bill { charges: List<Cents>, total: Cents, installments: List<Cents> }

pub spec fn Plan.budgeted(self) -> [Fund] { @funds.map(line => line.fund) }

fn levy_for(fund: Fund, rules: Rules, base: Base) -> FundLevy {
  FundLevy { fund, levy: levy.set_levy(rules, base, fund.need, fund.ceiling) }
}

// Says that this is the plan for this budget and this roll.
pub spec fn Plan.is_for(self, budget: Budget, roll: [Parcel]) -> Bool {
  @rules == budget.rules
    and @installments == budget.installments
    and @base == roll.map(parcel => parcel.taxable)
    and @budgeted() == budget.funds
}

pub fn Plan.new(budget: Budget, roll: Roll) -> Plan {
  claim never panics
  claim terminates
  claim result.is_for(budget, roll)

  base: Base = roll.map(parcel => parcel.taxable)
  funds = budget.funds.map(fund => levy_for(fund, budget.rules, base))
  Plan { rules: budget.rules, installments: budget.installments, base, funds }
}

// The plan for the same town with these funds, such as the amended ones. Only a fund that differs
// is searched again.
fn Plan.with_funds(self, funds: [Fund]) -> Plan {
  require funds.size == @funds.size
  claim never panics
  claim terminates
  claim result.rules == @rules and result.installments == @installments and result.base == @base
  claim result.budgeted() == funds

  lines = List.filled_by(funds.size, at => {
    if funds[at] == @funds[at].fund { @funds[at] } else { levy_for(funds[at], @rules, @base) }
  })

  Plan { ..self, funds: lines }
}

// What the hearing is shown for an amendment. It fails if the changes are impossible.
pub fn Plan.amended(self, changes: [Change]) -> Plan {
  claim succeeds == is_possible(@budgeted(), changes)
  claim if succeeds { is_amended(result.budgeted(), @budgeted(), changes) }

  claim if succeeds {
    result.rules == @rules and result.installments == @installments and result.base == @base
  }

  @with_funds(amend(@funds.map(line => line.fund), changes))
}

// However two plans were reached, the same town and funds give the same rates and revenue.
pub proof fn same_funds_give_same_levies(a: Plan, b: Plan, at: Int) {
  require a.rules == b.rules, a.base == b.base
  require 0 <= at < a.funds.size, at < b.funds.size, a.funds[at].fund == b.funds[at].fund
  claim a.funds[at].levy == b.funds[at].levy
}

// A vote to cut never raises anybody's bill, and a vote to spend never lowers one.
pub proof fn needing_less_never_costs_more(less: Plan, more: Plan, taxable: Amount) {
  require less.rules == more.rules, less.base == more.base, less.funds.size == more.funds.size
  require every at, line in less.funds {
    line.fund.need <= more.funds[at].fund.need and line.fund.ceiling == more.funds[at].fund.ceiling
  }

  claim every at, line in less.funds { line.levy.rate <= more.funds[at].levy.rate }
  claim less.exact_bill(taxable) <= more.exact_bill(taxable)

  prove every at, line in less.funds {
    exact_charge(less.rules, taxable, line.levy.rate)
      <= exact_charge(less.rules, taxable, more.funds[at].levy.rate)
  }
}

// So the parcel with the median taxable value has the median bill, and at the same rates an
// exemption never raises a bill.
pub proof fn less_taxable_never_pays_more(plan: Plan, less: Amount, more: Amount) {
  require less <= more
  claim 0 <= plan.exact_bill(less) <= plan.exact_bill(more)

  prove every line in plan.funds {
    0
      <= exact_charge(plan.rules, less, line.levy.rate)
      <= exact_charge(plan.rules, more, line.levy.rate)
  }
}

proof fn rounding_errors_add_up(rules: Rules, funds: [FundLevy], taxable: Int) {
  require taxable >= 0

  spec bill = funds.sum(line => exact_charge(rules, taxable, line.levy.rate))
  spec rate = funds.sum(line => line.levy.rate)
  spec leeway = funds.size * rules.rounding.cents * rules.full_rate()
  claim -leeway <= 2 * (bill * rules.full_rate() - taxable * rate) <= leeway

  if funds.size > 0 {
    rounding_errors_add_up(rules, funds[..funds.size - 1], taxable)
  }
}

pub fn Plan.rate(self) -> i128 {
  claim result == @funds.sum(line => line.levy.rate)

  // Whatever its size, a bill is the town's rate on the taxable value, but for half a cent or
  // dollar on each of its lines.
  spec leeway = @funds.size * @rules.rounding.cents * @rules.full_rate()
  claim every taxable: Amount {
    -leeway <= 2 * (@exact_bill(taxable) * @rules.full_rate() - taxable * result) <= leeway
  } by {
    rounding_errors_add_up(@rules, @funds, taxable)
  }

  @funds.sum(line => line.levy.rate)
}

pub fn Plan.need(self) -> Cents {
  claim result == @funds.sum(line => line.fund.need)

  @funds.sum(line => i128(line.fund.need))
}

pub fn Plan.is_short(self) -> Bool {
  claim result == any line in @funds {
    exact_revenue(@rules, @base, line.levy.rate) < line.fund.need
  }

  // The town is only told that it's short if no rate within some fund's ceiling would do.
  claim result == any line in @funds {
    is_out_of_reach(@rules, @base, line.fund.need, line.fund.ceiling)
  }

  // Otherwise, the bills pay for the whole budget.
  claim if not result {
    @base.sum(taxable => @exact_bill(taxable)) >= @funds.sum(line => line.fund.need)
  }

  proof @funds_raise_what_is_billed()
  @funds.any(line => line.is_short())
}

pub spec fn Plan.exact_bill(self, taxable: Int) -> Int {
  @funds.sum(line => exact_charge(@rules, taxable, line.levy.rate))
}

proof fn Plan.funds_raise_what_is_billed(self) {
  claim @funds.sum(line => line.levy.revenue) == @base.sum(taxable => @exact_bill(taxable))

  sum_by_rows_or_columns(
    @base,
    @funds,
    (taxable, line) => exact_charge(@rules, taxable, line.levy.rate),
    taxable => @exact_bill(taxable),
    line => line.levy.revenue,
  )
}

pub fn Plan.revenue(self) -> Cents {
  claim result == @base.sum(taxable => @exact_bill(taxable))

  proof @funds_raise_what_is_billed()
  @funds.sum(line => line.levy.revenue)
}

pub fn Plan.bill(self, taxable: Amount) -> Bill {
  claim result.total == @exact_bill(taxable)
  claim result.charges.size == @funds.size and result.charges.sum() == result.total
  claim every at, line in @funds {
    result.charges[at] == exact_charge(@rules, taxable, line.levy.rate)
  }

  claim result.installments.size == @installments and result.installments.sum() == result.total
  claim every a in result.installments {
    a >= 0 and every b in result.installments { a - b <= 1 }
  }

  charges = @funds.map(line => @rules.charge(taxable, line.levy.rate))
  total = charges.sum()
  Bill { charges, total, installments: installments.split(total, @installments) }
}
