// Chooses the properties that stand for the rest at the hearing.
import ./roll { Parcel }

// Says that this is one of the parcels, that fewer than half of them have a lower taxable value,
// and that at most half have a higher one.
spec fn is_median(middle: Parcel, parcels: [Parcel]) -> Bool {
  (any parcel in parcels { identical(parcel, middle) })
    and 2 * parcels.count(parcel => parcel.taxable < middle.taxable) < parcels.size
    and 2 * parcels.count(parcel => parcel.taxable > middle.taxable) <= parcels.size
}

// The parcel with the median taxable value, and so the median bill at any rates. Of two in the
// middle it's the lower, so that the bill is one that somebody really gets.
fn median(parcels: [Parcel]) -> Parcel? {
  claim (result is none) == parcels.is_empty()
  claim if result is some(middle) { is_median(middle, parcels) }

  if parcels.is_empty() { return none }
  parcels.sorted_by(parcel => parcel.taxable)[(parcels.size - 1) / 2]
}

// One for each class that has any parcels, in the budget's order.
pub fn typical_parcels(parcels: [Parcel], class_count: Size) -> List<Parcel> {
  claim every typical in result {
    is_median(typical, parcels.filter(parcel => parcel.class == typical.class))
  }

  claim every parcel in parcels { result.any(typical => typical.class == parcel.class) }
  claim every j in 0..result.size {
    every i in 0..j { result[i].class < result[j].class }
  }

  var by_class = List.filled(class_count, List<Parcel>())
  for at, parcel in parcels {
    invariant every class, members in by_class {
      identical(members, parcels[..at].filter(done => done.class == class))
    }

    by_class[parcel.class].push(parcel)
  }

  by_class.filter_map(members => median(members))
}
