// Every parcel's bill, as a CSV file for a spreadsheet.
import csv
import io
import printf { replace_control_chars }
import ./budget { Budget }
import ./money { plain }
import ./plan { Plan }
import ./roll { Roll }

fn write_header(edit writer: csv.Writer, plan: Plan) {
  for heading in ["Parcel", "Class", "Value", "Taxable"] { writer.write_cell(heading) }
  for line in plan.funds {
    writer.write_cell("{replace_control_chars(line.fund.name)} tax")
  }

  writer.write_cell("Bill")
  for number in 1..=plan.installments { writer.write_cell("Installment {number}") }
  writer.end_row()
}

fn write_bill(edit writer: csv.Writer, budget: Budget, roll: Roll, plan: Plan, place: Size) {
  parcel = roll.parcels[place]
  bill = plan.bill(place)
  writer.write_cell(replace_control_chars(parcel.id))
  writer.write_cell(replace_control_chars(budget.classes[parcel.class].name))
  writer.write_cell(plain(parcel.value))
  writer.write_cell(plain(roll.taxable(place)))
  for charge in bill.charges { writer.write_cell(plain(charge)) }
  writer.write_cell(plain(bill.total))
  for payment in bill.installments { writer.write_cell(plain(payment)) }
  writer.end_row()
}

pub fn write_bills(budget: Budget, roll: Roll, plan: Plan, print: fn([u8]) fails io.Error) {
  proved require plan.is_for(budget, roll)

  var writer = csv.Writer.for_people(',', line_ending: :lf)
  write_header(edit writer, plan)
  for place in 0..roll.parcels.size {
    write_bill(edit writer, budget, roll, plan, place)
    print(writer.take_text())
  }
}
