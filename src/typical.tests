import ./billing { Rules }
import ./budget { Budget, Class, Exemption, Fund }
import ./money
import ./roll { Parcel }

// The fund needs nothing, so all the bills are the same.
const town = Budget {
  town: "",
  rules: Rules { per: 1000, decimals: 2, rounding: :cent },
  installments: 1,
  classes: List.filled(4, Class { name: "", assessed_at: 100 }),
  exemptions: [],
  funds: [Fund { name: "General", need: 0, ceiling: none }],
}

fn parcel_of(class: Size, value: money.Amount) -> Parcel {
  Parcel { id: "{class}/{value}", class, value }
}

fn typical_among(parcels: [Parcel], budget: Budget = town) -> List<Parcel> {
  roll = Roll.new(parcels, budget)
  places = List.filled_by(parcels.size, place => Size(place))
  typical = typical_parcels(places, roll, Plan.new(budget, roll), budget.classes.size)
  typical.map(place => parcels[place])
}

test "each class that has parcels gets its median, whatever the roll's order" {
  parcels = [parcel_of(2, 9), parcel_of(0, 900), parcel_of(0, 1), parcel_of(2, 7), parcel_of(0, 5)]
  expect typical_among(parcels).map(parcel => parcel.id) == ["0/5", "2/7"]
}

test "at most half of a class is on either side of its typical parcel" (values: List<u8>) {
  // The parcel in another class gives the fund something to tax.
  for typical in typical_among(values.map(value => parcel_of(0, value)) + [parcel_of(1, 1)]) {
    if typical.class != 0 { continue }
    expect 2 * values.count(value => value < typical.value) < values.size
    expect 2 * values.count(value => value > typical.value) <= values.size
  }
}

// The second fund taxes a parcel with the exemption on $100 less.
fn two_funds(second_need: money.Amount) -> Budget {
  Budget {
    ..town,
    exemptions: [Exemption { name: "Senior", relief: :amount(100_00), funds: [1] }],
    funds: town.funds + [Fund { name: "School", need: second_need, ceiling: none }],
  }
}

test "parcels are ranked by bill, then by their summed taxable values, then by place" {
  senior = Parcel { id: "senior", class: 0, value: 300_00, exemptions: [0] }
  other = Parcel { id: "other", class: 0, value: 240_00 }
  expect typical_among([other, senior], two_funds(50_00))[0].id == "senior"
  expect typical_among([senior, other], two_funds(0))[0].id == "other"

  dearer = Parcel { ..other, value: 260_00 }
  expect typical_among([dearer, senior], two_funds(0))[0].id == "senior"

  tied = Parcel { ..other, value: 250_00 }
  expect typical_among([senior, tied], two_funds(0))[0].id == "senior"
  expect typical_among([tied, senior], two_funds(0))[0].id == "other"
}
