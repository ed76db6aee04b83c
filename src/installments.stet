// Dividing a bill into payments.
import ./money { Cents }

pub type Count = Int where 1 <= it <= 365  // At most one a day.

// The earliest installments take the odd cents, one each.
pub fn split(bill: Cents, count: Count) -> List<Cents> {
  require bill >= 0
  claim result.size == count and result.sum() == bill

  // Nobody is asked for a negative payment, or for one that's more than a cent above another.
  claim every payment in result { payment >= 0 }
  claim every a in result {
    every b in result { a - b <= 1 }
  }

  share = bill / count
  odd_cents = bill % count
  var payments = List<Cents>()
  for index in 0..count {
    invariant payments.sum() == share * index + min(index, odd_cents)

    payments.push(if index < odd_cents { share + 1 } else { share })
  }

  payments
}

expect split(100_00, 1) == [100_00]
expect split(100_03, 4) == [25_01, 25_01, 25_01, 25_00]
expect split(1, 3) == [1, 0, 0]
expect split(0, 2) == [0, 0]
