// To CSV, a hand-typed ditto mark opens a quoted cell, and the next one closes it.
import server/scenarios { CommandResult }
import ./alder { alder, alder_with }
import ./harness { refused, run_on }
import ./unseen { SpaceOrMark, text_of }

fn refused_at(line: Int) -> CommandResult {
  message = `a cell seems to be a ditto mark ("), which would hide the rows below it`
  refused("parcels: line {line}: {message}")
}

test "ditto marks for an owner are refused" with scenarios {
  parcels = """
    parcel,owner,class,value,exemptions
    1 Main St,Smith,Home,100000,
    2 Main St,",Home,100000,
    3 Main St,",Home,300000,

    """
  expect run_on(each("rates", "bills"), alder, parcels) == refused_at(3)
}

test "so are ditto marks in the last column" with scenarios {
  parcels = """
    parcel,class,value,exemptions,street
    1 Main St,Home,100000,,Main
    4 Elm St,Home,100000,,Elm
    6 Elm St,Home,100000,,"
    8 Elm St,Home,100000,,"

    """
  expect run_on(each("rates", "bills"), alder, parcels) == refused_at(4)
}

test "an address of several lines is accepted, and so is a ditto mark that's quoted"
    with scenarios {
  parcels = "parcel,class,value,exemptions,estimate,mail\n"
    + "1 Main St,Home,150000,,300,\"PO Box 4,\nAlder, VT\"\n"
    + "2 Main St,Home,50000,,300,\"\"\"\"\n"
  stdout = """
    Parcel,Class,Value,Taxable,General tax,Bill,Installment 1,Installment 2,Installment 3
    1 Main St,Home,150000.00,150000.00,750.00,750.00,300.00,225.00,225.00
    2 Main St,Home,50000.00,50000.00,250.00,250.00,250.00,0.00,0.00

    """
  stderr =
    "The estimate for 2 Main St is $50.00 above its bill, so its first installment is $250.00.\n"
  budget = alder_with(`"installments": 3, "estimates": true`)
  expect run_on("bills", budget, parcels) == CommandResult { stdout, stderr }
}

type RowIndex = Int where 0 <= it < 4
type ColumnIndex = Int where 0 <= it < 7

// `after` is what was left unseen after the mark.
data Ditto { row: RowIndex, column: ColumnIndex, after: List<SpaceOrMark> }

// Its first, middle and last columns are ones that the program ignores.
fn typed_roll(dittos: [Ditto], ending: Str) -> Text {
  var rows = List<List<Text>>()
  for row in 0..4 {
    rows.push(["Ward 1", "P{row}", "Home", "Smith", "1000", "", "Main"])
  }

  for ditto in dittos { rows[ditto.row][ditto.column] = "\"{text_of(ditto.after)}" }
  "ward,parcel,class,owner,value,exemptions,street{ending}"
    + rows.map(row => row.join(",") + ending).join("")
}

// Most marks are in pairs, one above the other, since those leave a row with the right cell count.
test "a roll with ditto marks is refused, wherever they're typed" (
  pairs: List<(Ditto, RowIndex)>,
  stray: Ditto?,
  has_crlf: Bool,
) with scenarios {
  var dittos = pairs.flat_map(((ditto, row)) => [ditto, Ditto { ..ditto, row }].list())
  if stray is some(ditto) { dittos.push(ditto) }
  run = run_on("bills", alder, typed_roll(dittos, if has_crlf { "\r\n" } else { "\n" }))
  if dittos.is_empty() {
    expect run.stdout.lines().map(line => line.cut(',').0) == ["Parcel", "P0", "P1", "P2", "P3"]
  } else {
    expect run.exit_code == 2 and run.stdout == ""
  }
}
