// Every parcel's bill, as a CSV file for a spreadsheet.
import csv
import io
import printf { replace_control_chars }
import ./areas { area_name }
import ./budget { Budget }
import ./money { plain }
import ./plan { Plan }
import ./roll { Parcel, Roll }

fn write_header(edit writer: csv.Writer, plan: Plan, is_uniform: Bool) {
  for heading in ["Parcel", "Class"] { writer.write_cell(heading) }
  if not is_uniform { writer.write_cell("Area") }
  writer.write_cell("Value")
  if is_uniform { writer.write_cell("Taxable") }
  for line in plan.funds {
    name = replace_control_chars(line.fund.name)
    if not is_uniform { writer.write_cell("{name} taxable") }
    writer.write_cell("{name} tax")
  }

  writer.write_cell("Bill")
  for number in 1..=plan.installments { writer.write_cell("Installment {number}") }
  writer.end_row()
}

fn write_bill(edit writer: csv.Writer, budget: Budget, roll: Roll, plan: Plan, place: Size) {
  is_uniform = budget.is_uniform()
  parcel = roll.parcels[place]
  bill = plan.bill(place, parcel.estimate)
  writer.write_cell(replace_control_chars(parcel.id))
  writer.write_cell(replace_control_chars(budget.classes[parcel.class].name))
  if not is_uniform {
    writer.write_cell(replace_control_chars(area_name(parcel.districts, budget)))
  }

  writer.write_cell(plain(parcel.value))
  if is_uniform { writer.write_cell(plain(roll.taxable(place))) }
  for fund, charge in bill.charges {
    if not is_uniform { writer.write_cell(plain(roll.bases[fund][place])) }
    writer.write_cell(plain(charge))
  }

  writer.write_cell(plain(bill.total))
  for payment in bill.installments { writer.write_cell(plain(payment)) }
  writer.end_row()
}

fn spreadsheet_writer() -> csv.Writer { csv.Writer.for_people(',', line_ending: :lf) }

// Says that a spreadsheet needs no quote or mark on any of the names in this parcel's row.
fn has_harmless_names(parcel: Parcel, budget: Budget) -> Bool {
  var names: List<Text> = [parcel.id, budget.classes[parcel.class].name]
  for district in parcel.districts { names.push(budget.districts[district]) }
  var writer = spreadsheet_writer()
  for name in names { writer.write_cell(name) }
  writer.take_text() == "{names.join(",")}\n"
}

pub fn write_bills(budget: Budget, roll: Roll, plan: Plan, print: fn([u8]) fails io.Error) {
  proved require plan.is_for(budget, roll)

  var careful = spreadsheet_writer(), verbatim = csv.Writer.for_programs(',', line_ending: :lf)
  write_header(edit careful, plan, budget.is_uniform())
  print(careful.take_text())
  for place, parcel in roll.parcels {
    // The careful writer would take the " + " in an area's name for a risk, and quote the row.
    is_verbatim = parcel.districts.size > 1 and has_harmless_names(parcel, budget)
    edit writer = if is_verbatim { verbatim } else { careful }
    write_bill(edit writer, budget, roll, plan, place)
    print(writer.take_text())
  }
}
