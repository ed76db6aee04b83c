import ./budget { Class }
import ./roll { Parcel }

// Two equal parcels, so that each cent of a rate raises $2.
fn plan_for(funds: [Fund]) -> Plan {
  rules = Rules { per: 1000, decimals: 2, rounding: :cent }
  classes: List<Class> = [Class { name: "Home", assessed_at: 100 }]
  budget = Budget { town: "", rules, installments: 3, classes, exemptions: [], funds }
  parcel = Parcel { id: "a", class: 0, value: 100_000_00 }
  Plan.new(budget, Roll.new([parcel, Parcel { ..parcel, id: "b" }], budget))
}

const general = Fund { name: "General", need: 1_001_00, ceiling: none }
const roads = Fund { name: "Roads", need: 500_00, ceiling: 2_00 }

test "each fund has its own rate, and a bill has a line for each" {
  plan = plan_for([general, roads])
  expect plan.rate() == 7_01 and plan.need() == 1_501_00 and plan.revenue() == 1_402_00
  expect plan.funds.map(line => line.surplus()) == [1_00, -100_00]
  expect plan.bill_total(0) == 701_00
  expect plan.bill(0, estimate: none)
    == Bill { charges: [501_00, 200_00], total: 701_00, installments: [233_67, 233_67, 233_66] }
}

test "one fund's surplus doesn't cover another's shortfall" {
  expect not plan_for([general]).is_short()
  expect plan_for([general, Fund { ..roads, need: 400_01 }]).is_short()
}

test "an amended plan is the plan of the amended budget" {
  changes: List<Change> = [Change { fund: 1, cents: -600_00 }, Change { fund: 1, cents: 400_00 }]
  amended = plan_for([general, roads]).amended(changes)
  expect amended.funds == plan_for([general, Fund { ..roads, need: 300_00 }]).funds
}
