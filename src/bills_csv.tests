// These tests run the real main, to see what becomes of a name between the roll and the bills.
import json
import server/scenarios { CommandResult }
import ./alder { alder, alder_with }
import ./harness { header, quoted, run_on }
import ./unseen { SpaceOrMark, text_of }

test "nothing is put inside a name, and only the cells that need quotes get them" with scenarios {
  parcels = """
    parcel,class,value,exemptions
    "Lots 4-1,-2,-3",Home,100000,
    "Rte 9,@Mill Rd",Home,60000,
    2 Main St,Home,40000,
    Lots 4-A;-B,Home,0,
    """
  stdout = """
    Parcel,Class,Value,Taxable,"Fire,+EMS tax",Bill,Installment 1
    "Lots 4-1,-2,-3",Home,100000.00,100000.00,500.00,500.00,500.00
    "Rte 9,@Mill Rd",Home,60000.00,60000.00,300.00,300.00,300.00
    2 Main St,Home,40000.00,40000.00,200.00,200.00,200.00
    Lots 4-A;-B,Home,0.00,0.00,0.00,0.00,0.00

    """
  expect run_on("bills", alder.replace("General", "Fire,+EMS"), parcels) == CommandResult { stdout }
}

table Piece | text: Str {
  letter    | "A"
  digit     | "4"
  minus     | "-"
  plus      | "+"
  equals    | "="
  at        | "@"
  comma     | ","
  semicolon | ";"
  quote     | "\""
  tick      | "'"
  space     | " "
  accent    | "é"
  escape    | "\u{1b}"
}

// The last letter keeps it from being blank, or a number such as -4, which is no formula.
fn name_of(pieces: [Piece]) -> Text { pieces.map(piece => piece.text).join("").trim() + "z" }

// A name that already has a ' before a formula gets another, so that it stays a different name.
fn cell_for(name: Str) -> Text {
  is_formula = name.trim_start_chars("'").get(0) is some('=' | '+' | '-' | '@')
  cell = (if is_formula { "'" } else { "" }) + name.replace("\u{1b}", "\u{fffd}")
  if cell.has(',') or cell.has('"') { quoted(cell) } else { cell }
}

test "every name is in the bills as it was given, but for a ' before a formula" (
  drawn: [List<Piece>; 4],
) with scenarios {
  parcel = name_of(drawn[0])
  class = name_of(drawn[1])
  fund = name_of(drawn[2])
  district = name_of(drawn[3].filter(piece => piece != :semicolon))
  budget = alder_with(`"districts": [{"name": "Village"}, {"name": "North"}]`)
    .replace(`"Home"`, json.quote(class))
    .replace(`"General"`, json.quote(fund))
    .replace(`"Village"`, json.quote(district))
  parcels = "parcel,class,value,exemptions,districts\n"
    + "{quoted(parcel)},{quoted(class)},1000,,{quoted("{district};North")}"
  stdout = """
    Parcel,Class,Area,Value,{cell_for("{fund} taxable")},{cell_for("{fund} tax")},Bill,Installment 1
    {cell_for(parcel)},{cell_for(class)},{cell_for("{district} + North")},1000.00,1000.00,1000.00,1000.00,1000.00

    """
  expect run_on("bills", budget, parcels) == CommandResult { stdout }
}

test "a formula gets a ' even if it has one, or an invisible mark before it" with scenarios {
  parcels = """
    parcel,class,value,exemptions
    =A1,Home,40000,
    '=A1,Home,40000,
    \u{200b}@Mill,Home,40000,
    -5,Home,40000,
    '49 Elm,Home,40000,
    """
  stdout = """
    Parcel,Class,Value,Taxable,General tax,Bill,Installment 1
    '=A1,Home,40000.00,40000.00,200.00,200.00,200.00
    ''=A1,Home,40000.00,40000.00,200.00,200.00,200.00
    '@Mill,Home,40000.00,40000.00,200.00,200.00,200.00
    -5,Home,40000.00,40000.00,200.00,200.00,200.00
    '49 Elm,Home,40000.00,40000.00,200.00,200.00,200.00

    """
  expect run_on("bills", alder, parcels) == CommandResult { stdout }
}

test "a number is no formula, but a sum is, and so is a full-width sign" with scenarios {
  (name, cell) = each(
    ("-5", "-5"),
    ("+1.5", "+1.5"),
    ("'49 Elm", "'49 Elm"),
    ("-4-1", "'-4-1"),
    ("＝A1", "'＝A1"),
  )
  expect run_on("bills", alder, "{header}{name},Home,1000,").stdout.lines()[1]
    == "{cell},Home,1000.00,1000.00,1000.00,1000.00,1000.00"
}

test "what's inside a parcel's name stays, but for a control character" with scenarios {
  run = run_on("bills", alder, "{header}\"1  Ma\u{200b}in\u{a0}St\u{200e}\nRear\",Home,1000,")
  expect run.stdout.lines()[1].cut(',').0 == "1  Ma\u{200b}in\u{a0}St\u{fffd}\u{fffd}Rear"
}

// The estimate is above the bill, so that a warning names the parcel too.
test "nothing that's pasted around a parcel's name changes what either command prints" (
  pieces: List<Piece>,
  before: List<SpaceOrMark>,
  after: List<SpaceOrMark>,
) with scenarios {
  name = name_of(pieces)
  padded = text_of(before) + name + text_of(after)
  budget = alder_with(`"installments": 2, "estimates": true`)
  command = each("rates", "bills")
  runs = [name, padded].map(cell => {
    run_on(command, budget, "parcel,class,value,exemptions,estimate\n{quoted(cell)},Home,1,,2000")
  })

  expect runs[0].exit_code == 0 and runs[1] == runs[0]
}
