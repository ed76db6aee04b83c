// The town's parcels, and the taxable value of each for each fund.
import ./assessment { Relief, exact_taxable }
import ./budget { Budget }
import ./levy { Base }
import ./mistake { Mistake }
import ./money { Amount, Cents }

// `class`, `exemptions` and `districts` are positions in the budget's lists.
pub data Parcel {
  id: Text,
  class: Size,
  value: Amount,
  exemptions: List<Size> = [],
  districts: List<Size> = [],
  estimate: Amount? = none,  // The first installment, as it was already sent.
}

// Says that the budget has the parcel's class, exemptions and districts, and that none is there
// twice. The districts are in order, so parcels that are in the same ones have equal lists.
// It has an estimate just if the budget has estimates.
pub spec fn Parcel.fits(self, budget: Budget) -> Bool {
  @class < budget.classes.size
    and (every at in @exemptions {
      at < budget.exemptions.size and @exemptions.count_of(at) == 1
    })
    and (every at in @districts { at < budget.districts.size and @districts.count_of(at) == 1 })
    and @districts.is_sorted()
    and (@estimate is not none) == budget.has_estimates
}

// Those of these exemptions that count for the fund.
pub spec fn counted_for(fund: Size, exemptions: [Size], budget: Budget) -> [Size] {
  exemptions.filter(at => at < budget.exemptions.size and budget.exemptions[at].counts_for(fund))
}

pub spec fn Parcel.exact_reliefs(self, fund: Size, budget: Budget) -> [Relief] {
  counted_for(fund, @exemptions, budget)
    .map(at => if at < budget.exemptions.size { budget.exemptions[at].relief } else { :amount(0) })
}

// Says that this is the parcel's taxable value for the fund. It's zero outside the fund's district,
// and otherwise follows from the parcel's value, class and exemptions.
spec fn Parcel.is_taxed_on(self, taxable: Int, fund: Size, budget: Budget) -> Bool {
  if @class >= budget.classes.size or fund >= budget.funds.size { return false }
  if not budget.funds[fund].is_paid_in(@districts) { return taxable == 0 }
  taxable == exact_taxable(@value, budget.classes[@class].assessed_at, @exact_reliefs(fund, budget))
}

pub fn Parcel.taxable(self, fund: Size, budget: Budget) -> Amount {
  claim @is_taxed_on(result, fund, budget)

  assessed_at = budget.classes[@class].assessed_at
  if not budget.funds[fund].is_paid_in(@districts) { return 0 }
  counted = @exemptions.filter(at => budget.exemptions[at].counts_for(fund))
  reliefs = counted.map(at => budget.exemptions[at].relief)
  assessment.taxable_value(@value, assessed_at, reliefs)
}

// One more exemption never raises a parcel's taxable value, whichever funds it counts for.
pub proof fn an_exemption_never_adds_taxable_value(
  parcel: Parcel,
  exempted: Parcel,
  at: Size,
  fund: Size,
  budget: Budget,
  before: Int,
  after: Int,
) {
  require at < exempted.exemptions.size, parcel.exemptions == exempted.exemptions.without(at)
  require exempted == Parcel { ..parcel, exemptions: exempted.exemptions }
  require parcel.is_taxed_on(before, fund, budget), exempted.is_taxed_on(after, fund, budget)
  claim after <= before

  spec all = exempted.exemptions
  prove all == all[..at] + [all[at]] + all[at + 1..]
  prove parcel.exemptions == all[..at] + all[at + 1..]
  spec left = counted_for(fund, all[..at], budget)
  spec right = counted_for(fund, all[at + 1..], budget)
  prove counted_for(fund, parcel.exemptions, budget) == left + right
  prove counted_for(fund, all, budget) == left + counted_for(fund, [all[at]], budget) + right
  if counted_for(fund, [all[at]], budget).size == 0 {
    prove parcel.exact_reliefs(fund, budget) == exempted.exact_reliefs(fund, budget)
  } else {
    prove parcel.exact_reliefs(fund, budget)
      == exempted.exact_reliefs(fund, budget).without(left.size)
  }
}

// Other modules refer to a parcel by its `place`, which is its position in the roll.
pub type Roll {
  pub readonly parcels: List<Parcel>,
  pub readonly bases: List<Frozen<Base>>,  // One for each fund, in the budget's order.
}
  claim every base in @bases { base.size == @parcels.size }

// Says that each parcel's taxable value for each fund is the one that this budget gives it.
pub spec fn Roll.is_assessed_by(self, budget: Budget) -> Bool {
  @bases.size == budget.funds.size and every fund, base in @bases {
    every place, parcel in @parcels { parcel.is_taxed_on(base[place], fund, budget) }
  }
}

fn base_for(fund: Size, parcels: [Parcel], budget: Budget) -> Base {
  claim if succeeds {
    result.size == parcels.size
      and every place, parcel in parcels { parcel.is_taxed_on(result[place], fund, budget) }
  }

  Base.of(parcels.map(parcel => parcel.taxable(fund, budget))) else fail Mistake {
    message: "no parcel has any taxable value for fund \"{budget.funds[fund].name}\"",
  }
}

// The first fund that has the same district and exemptions as this one, which may be itself.
fn first_taxed_alike(fund: Size, budget: Budget) -> Size {
  require fund < budget.funds.size
  claim result <= fund and budget.funds[result].district == budget.funds[fund].district
  claim every each in budget.exemptions { each.counts_for(result) == each.counts_for(fund) }

  for other in 0..fund {
    is_alike = budget.funds[other].district == budget.funds[fund].district
      and budget.exemptions.all(each => each.counts_for(other) == each.counts_for(fund))
    if is_alike { return other }
  }

  fund
}

// Fails if some fund has nothing to tax.
pub fn Roll.new(take parcels: List<Parcel>, budget: Budget) -> Roll {
  claim if succeeds {
    result.parcels == old parcels and result.is_assessed_by(budget)
  }

  var bases = List<Frozen<Base>>()
  for fund in 0..budget.funds.size {
    invariant bases.size == fund and every done, base in bases {
      base.size == parcels.size
        and every place, parcel in parcels { parcel.is_taxed_on(base[place], done, budget) }
    }

    // Most funds tax the same values, and sharing those saves time and memory on a large roll.
    first = first_taxed_alike(fund, budget)
    prove every parcel in parcels {
      parcel.exact_reliefs(first, budget) == parcel.exact_reliefs(fund, budget)
    }

    bases.push(if first < fund { bases[first] } else { Frozen.of(base_for(fund, parcels, budget)) })
  }

  Roll { parcels, bases }
}

pub fn Roll.taxable(self, place: Size, fund: Size) -> Amount { @bases[fund][place] }

pub fn Roll.taxable_total(self, fund: Size) -> Cents { @bases[fund].sum(taxable => i128(taxable)) }

pub proof fn a_uniform_budget_has_one_base(roll: Roll, budget: Budget, fund: Size) {
  require roll.is_assessed_by(budget), budget.is_uniform(), fund < budget.funds.size
  require every each in budget.funds {
    if each.district is some(at) { at < budget.districts.size }
  }

  claim roll.bases[fund] == roll.bases[0]

  prove every parcel in roll.parcels {
    parcel.exact_reliefs(fund, budget) == parcel.exact_reliefs(0, budget)
  } by {
    prove every each in budget.exemptions { each.counts_for(fund) and each.counts_for(0) }
    prove counted_for(fund, parcel.exemptions, budget) == counted_for(0, parcel.exemptions, budget)
  }
}
