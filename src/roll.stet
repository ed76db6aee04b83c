// The town's parcels, read from a CSV file. README.md describes it.
import csv
import unicode { name_key }
import ./assessment { Relief, exact_taxable }
import ./budget { Budget, Class, Exemption }
import ./mistake { Mistake }
import ./money { Amount }
import ./names { Names }

// `class` and `exemptions` are positions in the budget's lists.
pub data Parcel {
  id: Text,
  class: Size,
  value: Amount,
  taxable: Amount,
  exemptions: ProofOnly<List<Size>> = proof_only([]),
}

// Says that the taxable value follows from the parcel's value, class and exemptions, and that no
// exemption is taken twice.
pub spec fn Parcel.is_assessed_by(self, classes: [Class], exemptions: [Exemption]) -> Bool {
  @class < classes.size
    and (every at in @exemptions { at < exemptions.size and @exemptions.count_of(at) == 1 })
    and @taxable
      == exact_taxable(@value, classes[@class].assessed_at, reliefs_at(@exemptions, exemptions))
}

spec fn reliefs_at(positions: [Size], exemptions: [Exemption]) -> [Relief] {
  positions.map(at => if at < exemptions.size { exemptions[at].relief } else { :amount(0) })
}

pub type Roll = List<Parcel> where it.any(parcel => parcel.taxable > 0)

// The exemptions column is required even if it's empty, so that a misspelled heading can't drop
// them.
data Row is csv.Csv { parcel: Text, class: Text, value: Text, exemptions: Text }

// Turns rows into parcels, and remembers which it has seen.
type Assessor { budget: read Budget, classes: Names, exemptions: Names, seen: Names }
  claim @classes.keys == @budget.classes.map(class => name_key(class.name))
  claim @exemptions.keys == @budget.exemptions.map(exemption => name_key(exemption.name))

fn Assessor.new(budget: Budget) -> Assessor {
  Assessor {
    budget,
    classes: budget.class_names(),
    exemptions: budget.exemption_names(),
    seen: Names.of("parcel", []),
  }
}

fn names_in(cell: Str) -> List<Str> {
  var names = List<Str>()
  for part in cell.split(';') {
    name = unicode.trim(part)
    if not name.is_empty() { names.push(name) }
  }

  names
}

fn Assessor.find_exemptions(self, names: [Str]) -> List<Size> {
  claim if succeeds {
    result.size == names.size and every at, position in result {
      position < @exemptions.keys.size
        and @exemptions.keys[position] == name_key(names[at])
        and result.count_of(position) == 1
    }
  }

  var positions = List<Size>()
  for name in names {
    position = @exemptions.position(name)
    if positions.has(position) {
      fail Mistake { message: "exemption \"{name}\" is listed twice" }
    }

    positions.push(position)
  }

  positions
}

fn Assessor.assess(edit self, row: Row) -> Parcel {
  claim if succeeds { result.is_assessed_by(@budget.classes, @budget.exemptions) }

  // The value, the class and the exemptions are those that the row names.
  claim if succeeds {
    result.id == row.parcel
      and money.parse_amount(row.value) == result.value
      and name_key(@budget.classes[result.class].name) == name_key(row.class)
  }

  spec named = names_in(row.exemptions)
  claim if succeeds {
    result.exemptions.size == named.size and every at, position in result.exemptions {
      name_key(@budget.exemptions[position].name) == name_key(named[at])
    }
  }

  @seen.add(row.parcel)
  class = @classes.position(row.class)
  value = money.parse_amount(row.value) else fail Mistake {
    message: "the value \"{row.value}\" isn't dollars and cents from 0 to a trillion",
  }

  exemptions = @find_exemptions(names_in(row.exemptions))
  reliefs = exemptions.map(at => @budget.exemptions[at].relief)
  taxable = assessment.taxable_value(value, @budget.classes[class].assessed_at, reliefs)
  Parcel { id: row.parcel, class, value, taxable, exemptions: proof_only(exemptions) }
}

fn is_blank_row(line: Str) -> Bool { line.bytes.all(byte => byte.is_space() or byte == ',') }

// The CSV reader skips an empty line, but refuses a blank one that has the wrong number of cells.
// This is none if there are no blank lines, which saves a copy of a large roll.
fn with_blank_lines_emptied(text: Str) -> Text? {
  if not text.split_inclusive('\n').any(line => is_blank_row(line)) { return none }
  var emptied = "", is_in_quotes = false
  for line in text.split_inclusive('\n') {
    emptied.add(if is_blank_row(line) and not is_in_quotes { "\n" } else { line })
    if line.count("\"") % 2 == 1 { is_in_quotes = not is_in_quotes }
  }

  emptied
}

fn read_parcels(text: Str, budget: Budget) -> List<Parcel> {
  claim if succeeds {
    every parcel in result { parcel.is_assessed_by(budget.classes, budget.exemptions) }
  }

  var assessor = Assessor.new(budget), parcels = List<Parcel>()
  emptied = with_blank_lines_emptied(text)
  rows: Str = if emptied is some(tidier) { tidier } else { text }
  var reader = csv.named_reader(rows, ',')
  reader.rename_columns(heading => name_key(heading))
  while reader.next() {
    if reader.row.all(cell => cell.is_blank()) { continue }  // Spreadsheets leave such rows.
    row = reader.decode<Row>(csv.RecordOptions { trim_cells: true })
    parcels.push(assessor.assess(row) catch e { fail e.at("line {reader.line}") })
  }

  parcels
}

pub fn read_roll(text: Str, budget: Budget) -> Roll {
  claim if succeeds {
    every parcel in result { parcel.is_assessed_by(budget.classes, budget.exemptions) }
  }

  parcels = read_parcels(text, budget) catch e {
    fail match e {
      Mistake(mistake) => mistake
      csv.ParseError(error) => Mistake { message: "{error}" }
      csv.RecordError(error) => Mistake { message: "{error}" }
    }
  }

  Roll.of(parcels) else fail Mistake { message: "no parcel has any taxable value" }
}
