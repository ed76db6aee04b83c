import ./money

fn parcel_of(class: Size, taxable: money.Amount) -> Parcel {
  Parcel { id: "{class}/{taxable}", class, value: 1_000, taxable }
}

test "each class that has parcels gets its median, whatever the roll's order" {
  parcels = [parcel_of(2, 9), parcel_of(0, 900), parcel_of(0, 1), parcel_of(2, 7), parcel_of(0, 5)]
  expect typical_parcels(parcels, 3).map(parcel => parcel.id) == ["0/5", "2/7"]
}

test "at most half of a class is on either side of its typical parcel" (values: List<u8>) {
  for typical in typical_parcels(values.map(value => parcel_of(0, value)), 1) {
    expect 2 * values.count(value => value < typical.taxable) < values.size
    expect 2 * values.count(value => value > typical.taxable) <= values.size
  }
}
