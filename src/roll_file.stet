// Turns the rows of the roll's CSV file into parcels. README.md describes the file.
import ./budget { Budget, names_of_classes, names_of_districts, names_of_exemptions }
import ./csv_rows { Rows }
import ./ignored_columns { IgnoredColumns }
import ./mistake { Mistake }
import ./money { Amount }
import ./names { Names, key_of, trim_unseen }
import ./roll { Parcel, Roll }

// The cells of one row that matter.
type Row { parcel: Str, class: Str, value: Str, exemptions: Str, districts: Str, estimate: Str? }

// Where those cells are.
type Columns {
  parcel: Size,
  class: Size,
  value: Size,
  exemptions: Size,
  districts: Size?,
  estimate: Size?,
}

// The exemptions column is required even if it's empty, so that a misspelled heading can't drop
// them. So are the districts and estimate columns, but only if the budget has those.
fn Columns.new(rows: Rows, budget: Budget) -> Columns {
  Columns {
    parcel: rows.column_named("parcel"),
    class: rows.column_named("class"),
    value: rows.column_named("value"),
    exemptions: rows.column_named("exemptions"),
    districts: if budget.districts.is_empty() { none } else { rows.column_named("districts") },
    estimate: if budget.has_estimates { rows.column_named("estimate") } else { none },
  }
}

fn Columns.current_row(self, rows: Rows) -> Row {
  Row {
    parcel: rows.cell(@parcel),
    class: rows.cell(@class),
    value: rows.cell(@value),
    exemptions: rows.cell(@exemptions),
    districts: if @districts is some(column) { rows.cell(column) } else { "" },
    estimate: if @estimate is some(column) { rows.cell(column) } else { none },
  }
}

// Turns rows into parcels, and remembers which it has seen.
type ParcelReader {
  budget: read Budget,
  classes: Names,
  exemptions: Names,
  districts: Names,
  seen: Names,
}
  claim @classes.keys == @budget.classes.map(class => key_of(class.name))
  claim @exemptions.keys == @budget.exemptions.map(exemption => key_of(exemption.name))
  claim @districts.keys == @budget.districts.map(name => key_of(name))

fn ParcelReader.new(budget: Budget) -> ParcelReader {
  ParcelReader {
    budget,
    classes: names_of_classes(budget.classes),
    exemptions: names_of_exemptions(budget.exemptions),
    districts: names_of_districts(budget.districts),
    seen: Names.of("parcel", []),
  }
}

fn names_in(cell: Str) -> List<Str> {
  var names = List<Str>()
  for part in cell.split(';') {
    name = trim_unseen(part)
    if not name.is_empty() { names.push(name) }
  }

  names
}

// Says that these are the districts with these names, and no others.
spec fn are_named(districts: [Size], names: [Str], budget: Budget) -> Bool {
  districts.size == names.size and every name in names {
    any at in districts {
      at < budget.districts.size and key_of(budget.districts[at]) == key_of(name)
    }
  }
}

fn ParcelReader.find_districts(self, names: [Str]) -> List<Size> {
  claim if succeeds {
    result.is_sorted()
      and every at in result { at < @budget.districts.size and result.count_of(at) == 1 }
  }

  claim if succeeds { are_named(result, names, @budget) }

  @districts.positions_of(names).sorted()
}

fn amount_in(cell: Str, column: Str) -> Amount {
  money.parse_amount(cell) else fail Mistake {
    message: "the {column} \"{cell}\" isn't dollars and cents from 0 to a trillion",
  }
}

// A blank cell means that no estimate was sent.
fn estimate_in(cell: Str) -> Amount {
  if cell.is_blank() { 0 } else { amount_in(cell, "estimate") }
}

fn ParcelReader.parcel_in(edit self, row: Row) -> Parcel {
  proved require (row.estimate is not none) == @budget.has_estimates
  claim if succeeds { result.fits(@budget) }

  // The value, the class, the exemptions and the districts are those that the row names.
  claim if succeeds {
    result.id == trim_unseen(row.parcel)
      and money.parse_amount(row.value) == result.value
      and key_of(@budget.classes[result.class].name) == key_of(row.class)
  }

  spec named = names_in(row.exemptions)
  claim if succeeds {
    result.exemptions.size == named.size and every at, position in result.exemptions {
      key_of(@budget.exemptions[position].name) == key_of(named[at])
    }
  }

  claim if succeeds {
    are_named(result.districts, names_in(row.districts), @budget)
  }

  // So is the estimate, which is zero if its cell is blank.
  claim if succeeds and row.estimate is some(cell) {
    if cell.is_blank() { result.estimate == 0 } else { result.estimate == money.parse_amount(cell) }
  }

  // The message for a repeated name quotes its cell, with any invisible marks. So those around the
  // name are only dropped below, for printing.
  @seen.add(row.parcel)
  class = @classes.position(row.class)
  value = amount_in(row.value, "value")
  exemptions = @exemptions.positions_of(names_in(row.exemptions))
  districts = @find_districts(names_in(row.districts))
  estimate = row.estimate.map(cell => estimate_in(cell))
  Parcel { id: trim_unseen(row.parcel), class, value, exemptions, districts, estimate }
}

fn read_parcels(text: Str, budget: Budget, edit ignored: IgnoredColumns) -> List<Parcel> {
  claim if succeeds {
    every parcel in result { parcel.fits(budget) }
  }

  var reader = ParcelReader.new(budget), parcels = List<Parcel>()
  var rows = Rows.open(text) else return parcels
  columns = Columns.new(rows, budget) catch e { fail e.at(rows.line()) }
  ignored.read_header(rows)
  while rows.next() {
    parcels.push(reader.parcel_in(columns.current_row(rows)) catch e { fail e.at(rows.line()) })
    ignored.read_row(rows)
  }

  parcels
}

pub fn read_roll(text: Str, budget: Budget, edit ignored: IgnoredColumns) -> Roll {
  claim if succeeds {
    result.is_assessed_by(budget) and every parcel in result.parcels { parcel.fits(budget) }
  }

  Roll.new(read_parcels(text, budget, edit ignored), budget)
}
