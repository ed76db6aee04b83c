test "a table lines up its columns, and a short one is blank at the bottom" {
  funds: List<(Text, Int)> = [("General", 1200), ("Roads", 5)]
  rows = funds + [("Total", 1205)]
  expect table_of([
    left("Fund", rows, row => row.0),
    right("Rate", funds, _ => "1.5"),
    right("Needs", rows, row => row.1.with_commas()),
  ]) == """
    Fund     Rate  Needs
    General   1.5  1,200
    Roads     1.5      5
    Total          1,205

    """
}
