// The town's parcels, read from a CSV file. README.md describes it.
import csv
import unicode
import ./assessment { Relief }
import ./budget { Budget }
import ./mistake { Mistake }
import ./money { Amount }
import ./names { Names }

// `class` is a position in the budget's classes.
pub data Parcel { id: Text, class: Size, value: Amount, taxable: Amount }

pub type Roll = List<Parcel> where it.any(parcel => parcel.taxable > 0)

// The exemptions column is required even if it's empty, so that a misspelled heading can't drop
// them.
data Row is csv.Csv { parcel: Text, class: Text, value: Text, exemptions: Text }

// Turns rows into parcels, and remembers which it has seen.
type Assessor { budget: read Budget, classes: Names, exemptions: Names, seen: Names }

fn Assessor.new(budget: Budget) -> Assessor {
  Assessor {
    budget,
    classes: budget.class_names(),
    exemptions: budget.exemption_names(),
    seen: Names.of("parcel", []),
  }
}

fn Assessor.reliefs(self, cell: Str) -> List<Relief> {
  var positions = List<Size>()
  for part in cell.split(';') {
    name = unicode.trim(part)
    if name.is_empty() { continue }
    position = @exemptions.position(name)
    if positions.has(position) {
      fail Mistake { message: "exemption \"{name}\" is listed twice" }
    }

    positions.push(position)
  }

  positions.map(position => @budget.exemptions[position].relief)
}

fn Assessor.assess(edit self, row: Row) -> Parcel {
  @seen.add(row.parcel)
  class = @classes.position(row.class)
  value = money.parse_amount(row.value) else fail Mistake {
    message: "the value \"{row.value}\" isn't dollars and cents from 0 to a trillion",
  }

  taxable =
    assessment.taxable_value(value, @budget.classes[class].assessed_at, @reliefs(row.exemptions))
  Parcel { id: row.parcel, class, value, taxable }
}

// The CSV reader skips an empty line, but refuses a blank one that has the wrong number of cells.
fn with_blank_lines_emptied(text: Str) -> Text {
  var emptied = "", is_in_quotes = false
  for line in text.split_inclusive('\n') {
    is_blank = not is_in_quotes and line.bytes.all(byte => byte.is_space() or byte == ',')
    emptied.add(if is_blank { "\n" } else { line })
    if line.count("\"") % 2 == 1 { is_in_quotes = not is_in_quotes }
  }

  emptied
}

fn read_parcels(text: Str, budget: Budget) -> List<Parcel> {
  var assessor = Assessor.new(budget), parcels = List<Parcel>()
  rows = with_blank_lines_emptied(text)
  var reader = csv.named_reader(rows, ',')
  reader.rename_columns(heading => unicode.name_key(heading))
  while reader.next() {
    if reader.row.all(cell => cell.is_blank()) { continue }  // Spreadsheets leave such rows.
    row = reader.decode<Row>(csv.RecordOptions { trim_cells: true })
    parcels.push(assessor.assess(row) catch e { fail e.at("line {reader.line}") })
  }

  parcels
}

pub fn read_roll(text: Str, budget: Budget) -> Roll {
  parcels = read_parcels(text, budget) catch e {
    fail match e {
      Mistake(mistake) => mistake
      csv.ParseError(error) => Mistake { message: "{error}" }
      csv.RecordError(error) => Mistake { message: "{error}" }
    }
  }

  Roll.of(parcels) else fail Mistake { message: "no parcel has any taxable value" }
}
