// Parcels that are in exactly the same districts make up an area.
import ./budget { Budget }
import ./roll { Parcel }

// `places` are those of its parcels in the roll.
pub data Area { districts: List<Size>, places: List<Size> }

// Areas with fewer districts come first, and then they go by the budget's order of districts.
pub fn areas_of(parcels: [Parcel]) -> List<Area> {
  // An area has just the parcels that are in exactly its districts, and each of them once.
  claim every area in result {
    not area.places.is_empty() and every place in area.places {
      place < parcels.size and parcels[place].districts == area.districts
    }
  }

  claim every area in result {
    area.places.size == parcels.count(parcel => parcel.districts == area.districts)
  }

  claim every place in 0..parcels.size { result.any(area => area.places.has(place)) }

  claim every j in 0..result.size {
    every i in 0..j {
      result[i].districts.size < result[j].districts.size
        or (result[i].districts.size == result[j].districts.size
          and result[i].districts < result[j].districts)
    }
  }

  places = List.filled_by(parcels.size, place => Size(place))
  var areas = places
    .group_by(place => parcels[place].districts)
    .map((districts, members) => Area { districts, places: members })
  areas.sort_by(area => (area.districts.size, area.districts[..]))
  areas
}

pub fn area_name(districts: [Size], budget: Budget) -> Text {
  if districts.is_empty() { return "Town only" }
  districts.map(district => budget.districts[district]).join(" + ")
}
