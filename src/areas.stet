// Parcels that are in exactly the same districts make up an area.
import ./budget { Budget }
import ./roll { Parcel }

// `places` are those of its parcels in the roll.
pub data Area { districts: List<Size>, places: List<Size> }

// Areas with fewer districts come first, and then they go by the budget's order of districts.
pub fn areas_of(parcels: [Parcel]) -> List<Area> {
  places = List.filled_by(parcels.size, place => Size(place))
  var areas = places
    .group_by(place => parcels[place].districts)
    .map((districts, members) => Area { districts, places: members })
  areas.sort_by(area => (area.districts.size, area.districts[..]))
  areas
}

pub fn area_name(districts: [Size], budget: Budget) -> Text {
  if districts.is_empty() { return "Town only" }
  districts.map(district => budget.districts[district]).join(" + ")
}
