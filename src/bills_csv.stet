// Every parcel's bill, as a CSV file for a spreadsheet.
import csv
import io
import printf { replace_control_chars }
import ./areas { area_name }
import ./budget { Budget }
import ./money { plain }
import ./plan { Plan }
import ./roll { Roll }

// What a column holds for each parcel. Funds and installments go by position.
pub type Cell =
  | parcel
  | class
  | area
  | value
  | taxable(fund: Size)
  | charge(fund: Size)
  | total
  | installment(Size)

pub data Column { heading: Text, cell: Cell }

pub fn installment_columns(budget: Budget) -> List<Column> {
  List.filled_by(budget.installments, at => {
    Column { heading: "Installment {at + 1}", cell: :installment(at) }
  })
}

// The writer for people knows what a spreadsheet would run. But it also puts a ' inside some cells,
// so it can't write the bills, and is only asked whether it would add one in front.
fn starts_like_formula(cell: Str) -> Bool {
  var writer = csv.Writer.for_people(',')
  writer.write_cell(cell.trim_start_chars("'"))  // Otherwise =A1 and '=A1 would be printed alike.
  writer.take_text().trim_prefix(`"`).starts_with("'")
}

fn name_cell(name: Str) -> Text {
  cell = replace_control_chars(name)
  if starts_like_formula(cell) { "'{cell}" } else { cell }
}

pub fn write_bills(
  columns: [Column],
  budget: Budget,
  roll: Roll,
  plan: Plan,
  print: fn([u8]) fails io.Error,
) {
  proved require plan.is_for(budget, roll)

  var writer = csv.Writer.for_programs(',', line_ending: :lf)
  for column in columns { writer.write_cell(name_cell(column.heading)) }
  writer.end_row()
  print(writer.take_text())
  for place, parcel in roll.parcels {
    bill = plan.bill(place, parcel.estimate)
    for column in columns {
      match column.cell {
        :parcel => writer.write_cell(name_cell(parcel.id))
        :class => writer.write_cell(name_cell(budget.classes[parcel.class].name))
        :area => writer.write_cell(name_cell(area_name(parcel.districts, budget)))
        :value => writer.write_cell(plain(parcel.value))
        :taxable(fund) => writer.write_cell(plain(roll.taxable(place, fund)))
        :charge(fund) => writer.write_cell(plain(bill.charges[fund]))
        :total => writer.write_cell(plain(bill.total))
        :installment(at) => writer.write_cell(plain(bill.installments[at]))
      }
    }

    writer.end_row()
    print(writer.take_text())
  }
}
