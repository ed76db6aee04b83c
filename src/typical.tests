import ./billing { Rules }
import ./budget { Budget, Class, Fund }
import ./money
import ./roll { Parcel }

// The fund needs nothing, so all the bills are the same.
const town = Budget {
  town: "",
  rules: Rules { per: 1000, decimals: 2, rounding: :cent },
  installments: 1,
  classes: List.filled(4, Class { name: "", assessed_at: 100 }),
  exemptions: [],
  funds: [Fund { name: "General", need: 0, ceiling: none }],
}

fn parcel_of(class: Size, value: money.Amount) -> Parcel {
  Parcel { id: "{class}/{value}", class, value }
}

fn typical_among(parcels: [Parcel], budget: Budget = town) -> List<Parcel> {
  roll = Roll.new(parcels, budget)
  typical_parcels(roll, Plan.new(budget, roll), budget.classes.size).map(place => parcels[place])
}

test "each class that has parcels gets its median, whatever the roll's order" {
  parcels = [parcel_of(2, 9), parcel_of(0, 900), parcel_of(0, 1), parcel_of(2, 7), parcel_of(0, 5)]
  expect typical_among(parcels).map(parcel => parcel.id) == ["0/5", "2/7"]
}

test "at most half of a class is on either side of its typical parcel" (values: List<u8>) {
  // The parcel in another class gives the fund something to tax.
  for typical in typical_among(values.map(value => parcel_of(0, value)) + [parcel_of(1, 1)]) {
    if typical.class != 0 { continue }
    expect 2 * values.count(value => value < typical.value) < values.size
    expect 2 * values.count(value => value > typical.value) <= values.size
  }
}
