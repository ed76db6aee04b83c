// Chooses the properties that stand for the rest at the hearing.
import ./money { Cents }
import ./plan { Plan }
import ./roll { Roll }

// Parcels are ranked by their bills, then by their taxable values summed over the funds, and then
// by their places.
spec fn ranks_before(a: Int, b: Int, plan: Plan) -> Bool {
  taxable_a = plan.funds.sum(line => line.taxable_at(a))
  taxable_b = plan.funds.sum(line => line.taxable_at(b))
  if plan.exact_bill(a) != plan.exact_bill(b) {
    plan.exact_bill(a) < plan.exact_bill(b)
  } else if taxable_a != taxable_b {
    taxable_a < taxable_b
  } else {
    a < b
  }
}

// Says that this is one of the parcels, that fewer than half of them rank before it, and that at
// most half rank after it.
spec fn is_median(middle: Size, places: [Size], plan: Plan) -> Bool {
  places.has(middle)
    and 2 * places.count(place => ranks_before(place, middle, plan)) < places.size
    and 2 * places.count(place => ranks_before(middle, place, plan)) <= places.size
}

type Rank = (Cents, Cents, Size)

fn rank(place: Size, plan: Plan) -> Rank {
  claim result.0 == plan.exact_bill(place) and result.2 == place
  claim result.1 == plan.funds.sum(line => line.taxable_at(place))

  (plan.bill_total(place), plan.funds.sum(line => i128(line.base[place])), place)
}

// Of two in the middle it's the first, so that the bill is one that somebody really gets.
fn middle_of(ranks: [Rank]) -> Rank {
  require not ranks.is_empty()
  claim ranks.has(result)
  claim 2 * ranks.count(each => each < result) < ranks.size
  claim 2 * ranks.count(each => result < each) <= ranks.size

  ranks.sorted()[(ranks.size - 1) / 2]
}

fn median(places: [Size], plan: Plan) -> Size? {
  claim (result is none) == places.is_empty()
  claim if result is some(middle) { is_median(middle, places, plan) }

  if places.is_empty() { return none }
  ranks = places.map(place => rank(place, plan))
  middle = middle_of(ranks)
  prove every at, place in places { (ranks[at] < middle) == ranks_before(place, middle.2, plan) }
  prove ranks.count(each => each < middle)
    == places.count(place => ranks_before(place, middle.2, plan))
  prove ranks.count(each => middle < each)
    == places.count(place => ranks_before(middle.2, place, plan))
  middle.2
}

spec fn class_at(place: Size, roll: Roll) -> Int { roll.parcels.get(place)?.class else -1 }

// Of the parcels at these places, it's one for each class that has any, in the budget's order.
pub fn typical_parcels(places: [Size], roll: Roll, plan: Plan, class_count: Size) -> List<Size> {
  claim every typical in result {
    is_median(
      typical,
      places.filter(place => class_at(place, roll) == class_at(typical, roll)),
      plan,
    )
  }

  claim every place in places {
    result.any(typical => class_at(typical, roll) == class_at(place, roll))
  }

  claim every j in 0..result.size {
    every i in 0..j { class_at(result[i], roll) < class_at(result[j], roll) }
  }

  var by_class = List.filled(class_count, List<Size>())
  for at, place in places {
    invariant every class, members in by_class {
      members == places[..at].filter(done => class_at(done, roll) == class)
    }

    by_class[roll.parcels[place].class].push(place)
  }

  prove every place in places {
    0 <= class_at(place, roll) < class_count and by_class[class_at(place, roll)].has(place)
  }

  var medians = List<Size>()
  for class, members in by_class {
    invariant every typical in medians {
      0 <= class_at(typical, roll) < class
        and is_median(typical, by_class[class_at(typical, roll)], plan)
    }

    invariant every done in 0..class {
      by_class[done].is_empty() or medians.any(typical => class_at(typical, roll) == done)
    }

    if median(members, plan) is some(middle) {
      prove class_at(middle, roll) == class
      medians.push(middle)
    }
  }

  medians
}
