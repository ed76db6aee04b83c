// Proofs that a district or an exemption doesn't reach beyond its own parcels and funds, nor an
// estimate beyond the installments. They speak of `charge_at` and `exact_bill`, which `Plan.bill`
// claims to give.
import ./budget { Budget, Change, exact_change }
import ./plan { Plan, same_funds_give_same_levies }
import ./roll { Parcel, Roll, counted_for }

// Says that this is the budget's plan, on a roll that the budget has assessed.
spec fn is_run(plan: Plan, budget: Budget, roll: Roll) -> Bool {
  roll.is_assessed_by(budget) and plan.is_for(budget, roll)
}

// Says that the fund belongs to a district that the parcel isn't in.
spec fn is_outside(parcel: Parcel, fund: Int, budget: Budget) -> Bool {
  0 <= fund < budget.funds.size
    and budget.funds[fund].district is some(district)
    and not parcel.districts.has(district)
}

pub proof fn nobody_pays_toward_another_district(
  budget: Budget,
  roll: Roll,
  plan: Plan,
  place: Size,
  fund: Size,
) {
  require is_run(plan, budget, roll)
  require place < roll.parcels.size, is_outside(roll.parcels[place], fund, budget)
  claim plan.funds[fund].charge_at(plan.rules, place) == 0
}

// That's so however far the amendment moves the rates of other districts' funds.
pub proof fn an_amendment_changes_no_bill_outside_its_districts(
  budget: Budget,
  roll: Roll,
  plan: Plan,
  changes: [Change],
  amended: Plan,
  place: Size,
) {
  require is_run(plan, budget, roll), place < roll.parcels.size
  require every change in changes { is_outside(roll.parcels[place], change.fund, budget) }
  require plan.amended(changes) returns shown and shown == amended
  claim amended.exact_bill(place) == plan.exact_bill(place)
  claim every fund, line in plan.funds {
    amended.funds[fund].charge_at(amended.rules, place) == line.charge_at(plan.rules, place)
  }

  prove every fund, line in plan.funds {
    amended.funds[fund].charge_at(plan.rules, place) == line.charge_at(plan.rules, place)
  } by {
    prove amended.funds[fund].base == line.base and line.base == roll.bases[fund]
    if is_outside(roll.parcels[place], fund, budget) {
      prove line.taxable_at(place) == 0
    } else {
      // The fund needs what it did, so its rate is the same.
      prove exact_change(changes, fund) == 0
      same_funds_give_same_levies(amended, plan, fund)
    }
  }
}

// Says that the two differ at most in whether they have this exemption.
spec fn is_same_apart_from(a: Parcel, b: Parcel, exemption: Size) -> Bool {
  a.class == b.class
    and a.value == b.value
    and a.districts == b.districts
    and a.exemptions.filter(at => at != exemption) == b.exemptions.filter(at => at != exemption)
}

// The two rolls may give the exemption to any parcels, or to none.
pub proof fn an_exemption_leaves_other_funds_alone(
  budget: Budget,
  exemption: Size,
  fund: Size,
  roll: Roll,
  plan: Plan,
  other_roll: Roll,
  other_plan: Plan,
) {
  require exemption < budget.exemptions.size, fund < budget.funds.size
  require budget.exemptions[exemption].funds is some(listed) and not listed.has(fund)
  require is_run(plan, budget, roll), is_run(other_plan, budget, other_roll)
  require roll.parcels.size == other_roll.parcels.size
  require every place, parcel in roll.parcels {
    is_same_apart_from(parcel, other_roll.parcels[place], exemption)
  }

  claim plan.funds[fund].levy == other_plan.funds[fund].levy
  claim every place in 0..roll.parcels.size {
    plan.funds[fund].charge_at(plan.rules, place)
      == other_plan.funds[fund].charge_at(other_plan.rules, place)
  }

  prove every place, parcel in roll.parcels {
    roll.bases[fund][place] == other_roll.bases[fund][place]
  } by {
    it_is_never_counted(parcel.exemptions, exemption, fund, budget)
    it_is_never_counted(other_roll.parcels[place].exemptions, exemption, fund, budget)
  }

  // The fund taxes the same values in both, so its rate is the same.
  prove roll.bases[fund] == other_roll.bases[fund]

  same_funds_give_same_levies(plan, other_plan, fund)
}

proof fn it_is_never_counted(held: [Size], exemption: Size, fund: Size, budget: Budget) {
  require exemption < budget.exemptions.size, not budget.exemptions[exemption].counts_for(fund)
  claim counted_for(fund, held, budget)
    == counted_for(fund, held.filter(at => at != exemption), budget)

  if held.size > 0 {
    it_is_never_counted(held[..held.size - 1], exemption, fund, budget)
  }
}

// Either run may have any estimates, or none. Their plans are the same, so the rates and revenue
// are too, under any amendment.
pub proof fn an_estimate_changes_only_installments(
  budget: Budget,
  roll: Roll,
  plan: Plan,
  other_budget: Budget,
  other_roll: Roll,
  other_plan: Plan,
  place: Size,
) {
  require is_run(plan, budget, roll), is_run(other_plan, other_budget, other_roll)
  require budget.installments > 1  // With only one, `estimates` is refused.
  require other_budget == Budget { ..budget, has_estimates: other_budget.has_estimates }
  require roll.parcels.size == other_roll.parcels.size, place < roll.parcels.size
  require every at, parcel in roll.parcels {
    parcel == Parcel { ..other_roll.parcels[at], estimate: parcel.estimate }
  }

  claim plan == other_plan
  claim if plan.bill(place, roll.parcels[place].estimate) returns bill
      and other_plan.bill(place, other_roll.parcels[place].estimate) returns other {
    bill.charges == other.charges and bill.total == other.total
  }

  // Each fund taxes the same values in both, so its rate is the same.
  prove every fund in 0..budget.funds.size { roll.bases[fund] == other_roll.bases[fund] }
}
