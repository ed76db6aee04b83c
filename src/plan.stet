// A rate for every fund, and the bills that follow from them.
import ./billing { Rules, exact_charge }
import ./budget { Budget, Change, Fund, amend, is_amended, is_possible }
import ./installments
import ./levy { Base, Levy, exact_revenue, is_out_of_reach }
import ./money { Amount, Cents }
import ./roll { Roll }

pub data FundLevy { fund: Fund, base: Frozen<Base>, levy: Levy }

pub spec fn FundLevy.taxable_at(self, place: Int) -> Int { @base.get(place) else 0 }

pub spec fn FundLevy.charge_at(self, rules: Rules, place: Int) -> Int {
  exact_charge(rules, @taxable_at(place), @levy.rate)
}

pub fn FundLevy.surplus(self) -> Cents {
  claim @fund.need + result == @levy.revenue

  @levy.revenue - @fund.need
}

pub fn FundLevy.is_short(self) -> Bool { @levy.revenue < @fund.need }

pub type Plan {
  pub readonly rules: Rules,
  pub readonly installments: installments.Count,
  pub readonly parcel_count: Size,
  pub readonly funds: List<FundLevy>,
}
  claim every line in @funds { line.base.size == @parcel_count }
  claim every line in @funds {
    line.levy.is_right(@rules, line.base, line.fund.need, line.fund.ceiling)
  }

// `charges` has one for each fund, in the budget's order.
pub data Bill { charges: List<Cents>, total: Cents, installments: List<Cents> }

pub spec fn Plan.budgeted(self) -> [Fund] { @funds.map(line => line.fund) }

pub spec fn Plan.bases(self) -> [Frozen<Base>] { @funds.map(line => line.base) }

fn levy_for(fund: Fund, rules: Rules, base: Frozen<Base>) -> FundLevy {
  FundLevy { fund, base, levy: levy.set_levy(rules, base.value, fund.need, fund.ceiling) }
}

// Says that this is the plan for this budget and this roll.
pub spec fn Plan.is_for(self, budget: Budget, roll: Roll) -> Bool {
  @rules == budget.rules
    and @installments == budget.installments
    and @parcel_count == roll.parcels.size
    and @bases() == roll.bases
    and @budgeted() == budget.funds
}

// Says that the two can only differ in what their funds are and raise.
spec fn Plan.has_town_of(self, other: Plan) -> Bool {
  @rules == other.rules
    and @installments == other.installments
    and @parcel_count == other.parcel_count
    and @bases() == other.bases()
}

pub fn Plan.new(budget: Budget, roll: Roll) -> Plan {
  require roll.bases.size == budget.funds.size
  claim never panics
  claim terminates
  claim result.is_for(budget, roll)

  rules = budget.rules
  funds = List.filled_by(budget.funds.size, at => levy_for(budget.funds[at], rules, roll.bases[at]))
  Plan { rules, installments: budget.installments, parcel_count: roll.parcels.size, funds }
}

// The plan for the same town with these funds, such as the amended ones. Only a fund that differs
// is searched again.
fn Plan.with_funds(self, funds: [Fund]) -> Plan {
  require funds.size == @funds.size
  claim never panics
  claim terminates
  claim result.has_town_of(self)
  claim result.budgeted() == funds

  lines = List.filled_by(funds.size, at => {
    line = @funds[at]
    if funds[at] == line.fund { line } else { levy_for(funds[at], @rules, line.base) }
  })

  Plan { ..self, funds: lines }
}

// What the hearing is shown for an amendment. It fails if the changes are impossible.
pub fn Plan.amended(self, changes: [Change]) -> Plan {
  claim succeeds == is_possible(@budgeted(), changes)
  claim if succeeds { is_amended(result.budgeted(), @budgeted(), changes) }
  claim if succeeds { result.has_town_of(self) }

  @with_funds(amend(@funds.map(line => line.fund), changes))
}

// However two plans were reached, the same fund on the same base has the same rate and revenue.
pub proof fn same_funds_give_same_levies(a: Plan, b: Plan, at: Int) {
  require a.rules == b.rules
  require 0 <= at < a.funds.size, at < b.funds.size, a.funds[at].fund == b.funds[at].fund
  require a.funds[at].base == b.funds[at].base
  claim a.funds[at].levy == b.funds[at].levy
}

// A vote to cut never raises anybody's bill, and a vote to spend never lowers one.
pub proof fn needing_less_never_costs_more(less: Plan, more: Plan, place: Int) {
  require less.rules == more.rules, less.funds.size == more.funds.size, less.bases() == more.bases()
  require every at, line in less.funds {
    line.fund.need <= more.funds[at].fund.need and line.fund.ceiling == more.funds[at].fund.ceiling
  }

  claim every at, line in less.funds { line.levy.rate <= more.funds[at].levy.rate }
  claim less.exact_bill(place) <= more.exact_bill(place)

  prove every at, line in less.funds {
    line.charge_at(less.rules, place) <= more.funds[at].charge_at(less.rules, place)
  }
}

// So at the same rates an exemption never raises a bill. And if every fund taxes the same values,
// the parcel with the median bill has the median taxable value.
pub proof fn less_taxable_never_pays_more(a: Plan, less: Int, b: Plan, more: Int) {
  require a.rules == b.rules, a.funds.size == b.funds.size
  require every at, line in a.funds {
    line.levy.rate == b.funds[at].levy.rate
      and line.taxable_at(less) <= b.funds[at].taxable_at(more)
  }

  claim 0 <= a.exact_bill(less) <= b.exact_bill(more)

  prove every at, line in a.funds {
    0 <= line.charge_at(a.rules, less) <= b.funds[at].charge_at(a.rules, more)
  }
}

pub spec fn rate_paid_in(districts: [Size], funds: [FundLevy]) -> Int {
  funds.sum(line => if line.fund.is_paid_in(districts) { line.levy.rate } else { 0 })
}

// Says that every fund that's paid in these districts taxes the parcel on this one value, and that
// no other fund taxes it.
spec fn is_taxed_evenly(place: Int, taxable: Int, districts: [Size], funds: [FundLevy]) -> Bool {
  every line in funds {
    line.taxable_at(place) == if line.fund.is_paid_in(districts) { taxable } else { 0 }
  }
}

proof fn rounding_errors_add_up(
  rules: Rules,
  funds: [FundLevy],
  districts: [Size],
  place: Int,
  taxable: Int,
) {
  require is_taxed_evenly(place, taxable, districts, funds)

  spec bill = funds.sum(line => line.charge_at(rules, place))
  spec rate = rate_paid_in(districts, funds)
  spec leeway = funds.size * rules.rounding.cents * rules.full_rate()
  claim -leeway <= 2 * (bill * rules.full_rate() - taxable * rate) <= leeway

  if funds.size > 0 {
    rounding_errors_add_up(rules, funds[..funds.size - 1], districts, place, taxable)
  }
}

// The rate in the area that has just these districts.
pub fn Plan.rate_in(self, districts: [Size]) -> i128 {
  claim result == rate_paid_in(districts, @funds)

  @funds.sum(line => if line.fund.is_paid_in(districts) { line.levy.rate } else { 0 })
}

// Whatever its size, a bill on one taxable value is its area's rate on that value, but for half a
// cent or dollar on each of its lines.
pub proof fn a_bill_follows_its_rate(plan: Plan, districts: [Size], place: Int, taxable: Int) {
  require is_taxed_evenly(place, taxable, districts, plan.funds)

  spec full_rate = plan.rules.full_rate()
  spec error = plan.exact_bill(place) * full_rate - taxable * rate_paid_in(districts, plan.funds)
  spec leeway = plan.funds.size * plan.rules.rounding.cents * full_rate
  claim -leeway <= 2 * error <= leeway

  rounding_errors_add_up(plan.rules, plan.funds, districts, place, taxable)
}

// The sum of all the rates, which perhaps nobody pays if there are districts.
pub fn Plan.rate(self) -> i128 {
  claim result == @funds.sum(line => line.levy.rate)
  claim if @funds.all(line => line.fund.district is none) { result == rate_paid_in([], @funds) }

  @funds.sum(line => line.levy.rate)
}

pub fn Plan.need(self) -> Cents {
  claim result == @funds.sum(line => line.fund.need)

  @funds.sum(line => i128(line.fund.need))
}

pub fn Plan.is_short(self) -> Bool {
  claim result == any line in @funds {
    exact_revenue(@rules, line.base, line.levy.rate) < line.fund.need
  }

  // The town is only told that it's short if no rate within some fund's ceiling would do.
  claim result == any line in @funds {
    is_out_of_reach(@rules, line.base, line.fund.need, line.fund.ceiling)
  }

  // Otherwise, the bills pay for the whole budget.
  claim if not result { @billed() >= @funds.sum(line => line.fund.need) }

  proof @funds_raise_what_is_billed()
  @funds.any(line => line.is_short())
}

pub spec fn Plan.exact_bill(self, place: Int) -> Int {
  @funds.sum(line => line.charge_at(@rules, place))
}

// What every parcel's bill adds up to.
pub spec fn Plan.billed(self) -> Int {
  range_list(0, @parcel_count).sum(place => @exact_bill(place))
}

proof fn Plan.funds_raise_what_is_billed(self) {
  claim @funds.sum(line => line.levy.revenue) == @billed()

  sum_by_rows_or_columns(
    range_list(0, @parcel_count),
    @funds,
    (place, line) => line.charge_at(@rules, place),
    place => @exact_bill(place),
    line => line.levy.revenue,
  )
}

pub fn Plan.revenue(self) -> Cents {
  claim result == @billed()

  proof @funds_raise_what_is_billed()
  @funds.sum(line => line.levy.revenue)
}

// What the parcel's bill comes to, however it's split into installments.
pub fn Plan.bill_total(self, place: Size) -> Cents {
  require place < @parcel_count
  claim result == @exact_bill(place)

  @funds.sum(line => @rules.charge(line.base[place], line.levy.rate))
}

// The bill as it's sent. `estimate` is the parcel's, and if it has none, the bill is split evenly.
pub fn Plan.bill(self, place: Size, estimate: Amount?) -> Bill {
  require place < @parcel_count, estimate is none or @installments > 1
  claim result.total == @exact_bill(place)
  claim result.charges.size == @funds.size and result.charges.sum() == result.total
  claim every at, line in @funds { result.charges[at] == line.charge_at(@rules, place) }

  claim result.installments.size == @installments and result.installments.sum() == result.total
  claim every payment in result.installments { payment >= 0 }

  // The first installment is the estimate that was sent, unless that's more than the parcel owes.
  claim if estimate is some(sent) { result.installments[0] == min(sent, result.total) }

  // Apart from an estimate, no two installments are more than a cent apart.
  spec shares = if estimate is none { result.installments[..] } else { result.installments[1..] }
  claim every a in shares {
    every b in shares { a - b <= 1 }
  }

  charges = @funds.map(line => @rules.charge(line.base[place], line.levy.rate))
  total = charges.sum()
  payments = match estimate {
    some(sent) => installments.split_after(sent, total, @installments)
    none => installments.split(total, @installments)
  }

  Bill { charges, total, installments: payments }
}
