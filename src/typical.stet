// Chooses the properties that stand for the rest at the hearing.
import ./roll { Parcel }

// The parcel with the median taxable value, and so the median bill at any rates. Of two in the
// middle it's the lower, so that the bill is one that somebody really gets.
fn median(parcels: [Parcel]) -> Parcel? {
  if parcels.is_empty() { return none }
  parcels.sorted_by(parcel => parcel.taxable)[(parcels.size - 1) / 2]
}

// One for each class that has any parcels, in the budget's order.
pub fn typical_parcels(parcels: [Parcel], class_count: Size) -> List<Parcel> {
  var by_class = List.filled(class_count, List<Parcel>())
  for parcel in parcels { by_class[parcel.class].push(parcel) }
  by_class.filter_map(members => median(members))
}
