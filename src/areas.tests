fn parcels_in(district_lists: [List<Size>]) -> List<Parcel> {
  district_lists.map(districts => Parcel { id: "", class: 0, value: 1, districts })
}

test "parcels in exactly the same districts make up an area" {
  expect areas_of(parcels_in([[0, 1], [0], [], [0, 1], [0]])) == [
    Area { districts: [], places: [2] },
    Area { districts: [0], places: [1, 4] },
    Area { districts: [0, 1], places: [0, 3] },
  ]
}

test "areas with fewer districts come first, and then they go by the budget's order" {
  areas = areas_of(parcels_in([[1, 2], [0, 1, 2], [10], [0, 10], [2], [0, 3]]))
  expect areas.map(area => area.districts) == [[2], [10], [0, 3], [0, 10], [1, 2], [0, 1, 2]]
}
