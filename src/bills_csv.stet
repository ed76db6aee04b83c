// Every parcel's bill, as a CSV file for a spreadsheet.
import csv
import io
import printf { replace_control_chars }
import ./areas { area_name }
import ./budget { Budget }
import ./money { plain }
import ./plan { Plan }
import ./roll { Roll }

// The writer for people knows what a spreadsheet would run. But it also puts a ' inside some cells,
// so it can't write the bills, and is only asked whether it would add one in front.
fn starts_like_formula(cell: Str) -> Bool {
  var writer = csv.Writer.for_people(',')
  writer.write_cell(cell.trim_start_chars("'"))  // Otherwise =A1 and '=A1 would be printed alike.
  writer.take_text().trim_prefix(`"`).starts_with("'")
}

fn name_cell(name: Str) -> Text {
  cell = replace_control_chars(name)
  if starts_like_formula(cell) { "'{cell}" } else { cell }
}

fn write_header(edit writer: csv.Writer, plan: Plan, is_uniform: Bool) {
  for heading in ["Parcel", "Class"] { writer.write_cell(heading) }
  if not is_uniform { writer.write_cell("Area") }
  writer.write_cell("Value")
  if is_uniform { writer.write_cell("Taxable") }
  for line in plan.funds {
    if not is_uniform { writer.write_cell(name_cell("{line.fund.name} taxable")) }
    writer.write_cell(name_cell("{line.fund.name} tax"))
  }

  writer.write_cell("Bill")
  for number in 1..=plan.installments { writer.write_cell("Installment {number}") }
  writer.end_row()
}

fn write_bill(edit writer: csv.Writer, budget: Budget, roll: Roll, plan: Plan, place: Size) {
  is_uniform = budget.is_uniform()
  parcel = roll.parcels[place]
  bill = plan.bill(place, parcel.estimate)
  writer.write_cell(name_cell(parcel.id))
  writer.write_cell(name_cell(budget.classes[parcel.class].name))
  if not is_uniform {
    writer.write_cell(name_cell(area_name(parcel.districts, budget)))
  }

  writer.write_cell(plain(parcel.value))
  if is_uniform { writer.write_cell(plain(roll.taxable(place))) }
  for fund, charge in bill.charges {
    if not is_uniform { writer.write_cell(plain(roll.bases[fund][place])) }
    writer.write_cell(plain(charge))
  }

  writer.write_cell(plain(bill.total))
  for payment in bill.installments { writer.write_cell(plain(payment)) }
  writer.end_row()
}

pub fn write_bills(budget: Budget, roll: Roll, plan: Plan, print: fn([u8]) fails io.Error) {
  proved require plan.is_for(budget, roll)

  var writer = csv.Writer.for_programs(',', line_ending: :lf)
  write_header(edit writer, plan, budget.is_uniform())
  print(writer.take_text())
  for place in 0..roll.parcels.size {
    write_bill(edit writer, budget, roll, plan, place)
    print(writer.take_text())
  }
}
