// Chooses the properties that stand for the rest at the hearing.
import ./money { Cents }
import ./plan { Plan }
import ./roll { Roll }

// Parcels are ranked by their bills, then by their taxable values summed over the funds, and then
// by their places.
spec fn ranks_before(a: Int, b: Int, plan: Plan) -> Bool {
  taxable_a = plan.funds.sum(line => line.taxable_at(a))
  taxable_b = plan.funds.sum(line => line.taxable_at(b))
  if plan.exact_bill(a) != plan.exact_bill(b) {
    plan.exact_bill(a) < plan.exact_bill(b)
  } else if taxable_a != taxable_b {
    taxable_a < taxable_b
  } else {
    a < b
  }
}

// Says that this is one of the parcels, that fewer than half of them rank before it, and that at
// most half rank after it.
spec fn is_median(middle: Size, places: [Size], plan: Plan) -> Bool {
  places.has(middle)
    and 2 * places.count(place => ranks_before(place, middle, plan)) < places.size
    and 2 * places.count(place => ranks_before(middle, place, plan)) <= places.size
}

fn rank(place: Size, plan: Plan) -> (Cents, Cents, Size) {
  bill = plan.funds.sum(line => plan.rules.charge(line.base[place], line.levy.rate))
  (bill, plan.funds.sum(line => i128(line.base[place])), place)
}

// Of two in the middle it's the first, so that the bill is one that somebody really gets.
fn median(places: [Size], plan: Plan) -> Size? {
  claim (result is none) == places.is_empty()
  claim if result is some(middle) { is_median(middle, places, plan) }

  if places.is_empty() { return none }
  var ranks = places.map(place => rank(place, plan))
  ranks.sort()
  ranks[(places.size - 1) / 2].2
}

// Of the parcels at these places, it's one for each class that has any, in the budget's order.
pub fn typical_parcels(places: [Size], roll: Roll, plan: Plan, class_count: Size) -> List<Size> {
  spec classes = roll.parcels.map(parcel => parcel.class)
  claim every typical in result {
    is_median(typical, places.filter(place => classes[place] == classes[typical]), plan)
  }

  claim every place in places { result.any(typical => classes[typical] == classes[place]) }
  claim every j in 0..result.size {
    every i in 0..j { classes[result[i]] < classes[result[j]] }
  }

  var by_class = List.filled(class_count, List<Size>())
  for place in places { by_class[roll.parcels[place].class].push(place) }
  by_class.filter_map(members => median(members, plan))
}
