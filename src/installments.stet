// Dividing a bill into payments.
import ./money { Amount, Cents }

pub type Count = Int where 1 <= it <= 365  // At most one a day.

// The earliest installments take the odd cents, one each.
pub fn split(bill: Cents, count: Count) -> List<Cents> {
  require bill >= 0
  claim result.size == count and result.sum() == bill

  // Nobody is asked for a negative payment, or for one that's more than a cent above another.
  claim every payment in result { payment >= 0 }
  claim every a in result {
    every b in result { a - b <= 1 }
  }

  share = bill / count
  odd_cents = bill % count
  var payments = List<Cents>()
  for index in 0..count {
    invariant payments.sum() == share * index + min(index, odd_cents)

    payments.push(if index < odd_cents { share + 1 } else { share })
  }

  payments
}

expect split(100_00, 1) == [100_00]
expect split(100_03, 4) == [25_01, 25_01, 25_01, 25_00]
expect split(1, 3) == [1, 0, 0]
expect split(0, 2) == [0, 0]

// The first installment is the estimate that was sent, and the others collect the balance. If the
// estimate is above the bill, the first is just the bill, or the others would have to be negative.
pub fn split_after(estimate: Amount, bill: Cents, count: Count) -> List<Cents> {
  require bill >= 0, count > 1
  claim result.size == count and result.sum() == bill
  claim result[0] == if estimate <= bill { estimate } else { bill }

  // Nobody is asked for a negative payment, or for a later one that's over a cent above another.
  claim every payment in result { payment >= 0 }
  claim every a in result[1..] {
    every b in result[1..] { a - b <= 1 }
  }

  first = min(Cents(estimate), bill)
  [first] + split(bill - first, count - 1)
}

expect split_after(300_00, 1_000_01, 3) == [300_00, 350_01, 350_00]
expect split_after(0, 100_02, 5) == [0, 25_01, 25_01, 25_00, 25_00]
expect split_after(99_99, 100_00, 3) == [99_99, 1, 0]
expect split_after(100_00, 100_00, 3) == [100_00, 0, 0]
expect split_after(100_01, 100_00, 3) == [100_00, 0, 0]
expect split_after(money.max_amount, 0, 2) == [0, 0]
