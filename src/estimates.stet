// The warning that comes with the bills if an estimate was too high.
import ./money { dollars }
import ./plain_text { line_of }
import ./plan { Plan }
import ./roll { Roll }

// A sentence for each parcel that was asked for more than it owes, which its row doesn't show.
pub fn excess_estimates(roll: Roll, plan: Plan) -> Text {
  var text = ""
  for place, parcel in roll.parcels {
    estimate = parcel.estimate else continue
    bill = plan.bill_total(place)
    if estimate <= bill { continue }
    excess = "is {dollars(estimate - bill)} above its bill"
    outcome = "so its first installment is {dollars(bill)}"
    text += line_of("The estimate for {parcel.id} {excess}, {outcome}.")
  }

  text
}
