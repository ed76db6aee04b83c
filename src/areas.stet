// Parcels that are in exactly the same districts make up an area.
import ./budget { Budget }

pub fn area_name(districts: [Size], budget: Budget) -> Text {
  if districts.is_empty() { return "Town only" }
  districts.map(district => budget.districts[district]).join(" + ")
}
