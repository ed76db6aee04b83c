// Reads the rows of a CSV file that has a header, as a spreadsheet exports it or a clerk types it.
import csv
import unicode
import ./mistake { Mistake }
import ./names { is_unseen, key_of }

fn has_line_break(text: Str) -> Bool { text.has('\n') or text.has('\r') }

// To CSV, a ditto mark (") opens a quoted cell that runs on to the next one. Such a cell starts
// with whatever ended the mark's own cell, which is a comma or a line break.
fn is_opened_by_ditto(cell: Str) -> Bool {
  if not has_line_break(cell) { return false }
  (lead, rest) = unicode.split_prefix_where(cell, is_unseen)
  has_line_break(lead) or rest.starts_with(",")
}

fn mistake_for(error: csv.ParseError) -> Mistake { Mistake { message: "{error}" } }

// Spreadsheets leave blank rows, even above the header. This returns false if only those are left.
fn next_filled_row(edit reader: csv.Reader) -> Bool {
  while reader.next() catch e { fail mistake_for(e) } {
    if reader.row.any(cell => is_opened_by_ditto(cell)) {
      message = `a cell seems to be a ditto mark ("), which would hide the rows below it`
      fail Mistake { message }.at("line {reader.line}")
    }

    if not reader.row.all(cell => cell.is_blank()) { return true }
  }

  false
}

// It starts at the header, and `next` moves it to each row in turn.
pub type Rows {
  reader: csv.Reader,
  pub readonly headings: List<Text>,  // As `key_of` gives them.
}

// Returns none if every row is blank.
pub fn Rows.open(text: Str) -> Rows? {
  var reader = csv.reader(text.trim_end(), ',')  // It would refuse a last line that ends in a CR.
  if not next_filled_row(edit reader) { return none }
  headings = reader.row.map(heading => key_of(heading))
  Rows { reader, headings }
}

// Fails unless just one column has this heading.
pub fn Rows.column_named(self, name: Str) -> Size {
  if @headings.count(heading => heading == name) > 1 {
    fail Mistake { message: "column \"{name}\" is listed twice" }
  }

  @headings.find_where(heading => heading == name)
    else fail Mistake { message: "there's no column named \"{name}\"" }
}

// Returns false if there are no more rows.
pub fn Rows.next(edit self) -> Bool {
  if not next_filled_row(edit @reader) { return false }

  // An extra cell may be the only sign that a comma has split a value.
  if @reader.row.size != @headings.size {
    fail mistake_for(csv.ParseError { line: @reader.line, kind: :wrong_cell_count })
  }

  true
}

// The current row's cell, without the ASCII spaces around it. This is what a message quotes.
pub fn Rows.cell(self, column: Size) -> Str { @reader.row[column].trim() }

// Where the current row starts, for a message.
pub fn Rows.line(self) -> Text { "line {@reader.line}" }
