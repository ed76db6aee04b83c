// A column of the roll is ignored if the budget leaves out the key that would ask for it. If that
// column is filled, the key may have been forgotten, so the clerk is warned.
import ./csv_rows { Rows }
import ./names { looks_empty }

// A key that the budget's file may leave out, and the heading of the column that's then ignored.
pub table OptionalKey | heading: Str {
  districts           | "districts"
  estimates           | "estimate"
}

// A roll may have the heading any number of times, so there's a list of `positions`.
type IgnoredColumn { key: OptionalKey, positions: List<Size> = [], is_filled: Bool = false }

// The budget's file says which these are. They're then shown each line of the roll as it's read.
pub type IgnoredColumns { columns: List<IgnoredColumn> }

// `keys` are those that the budget leaves out, in the order of their warnings.
pub fn IgnoredColumns.new(keys: [OptionalKey]) -> IgnoredColumns {
  IgnoredColumns { columns: keys.map(key => IgnoredColumn { key }) }
}

pub fn IgnoredColumns.read_header(edit self, rows: Rows) {
  for edit column in @columns {
    for position, heading in rows.headings {
      if heading == column.key.heading { column.positions.push(position) }
    }
  }
}

pub fn IgnoredColumns.read_row(edit self, rows: Rows) {
  for edit column in @columns {
    if column.is_filled { continue }
    column.is_filled = column.positions.any(position => not looks_empty(rows.cell(position)))
  }
}

// A sentence for each that's filled.
pub fn IgnoredColumns.warnings(self) -> Text {
  var text = ""
  for column in @columns {
    if not column.is_filled { continue }
    key = column.key
    text += "The roll's {key.heading} column is ignored, since the budget has no \"{key.name}\".\n"
  }

  text
}
