// Text for a person to read in a terminal.
import printf
import unicode { Align }

// A name from a file may have characters that a terminal would act on.
pub fn line_of(text: Str) -> Text { "{printf.replace_control_chars(text)}\n" }

pub type TableColumn { heading: Text, alignment: Align, cells: List<Text> }

// A column of words, with a cell for each row.
pub fn left<T>(heading: Str, rows: [T], cell: fn(T) -> Text) -> TableColumn {
  TableColumn { heading, alignment: :left, cells: rows.map(cell) }
}

// A column of figures.
pub fn right<T>(heading: Str, rows: [T], cell: fn(T) -> Text) -> TableColumn {
  TableColumn { heading, alignment: :right, cells: rows.map(cell) }
}

// A column with fewer cells than the others is blank at the bottom, as it is if it has no total.
pub fn table_of(take columns: List<TableColumn>) -> Text {
  alignments = columns.map(column => column.alignment)
  height = columns.map(column => column.cells.size).max() else 0
  var lines = List.filled(1 + height, List<Text>())
  for column in take columns {
    var TableColumn { heading, cells, .. } = take column
    cells.grow_to(height, "")
    lines[0].push(heading)
    for at, cell in take cells { lines[1 + at].push(cell) }
  }

  unicode.format_table(lines, alignments)
}
