import random
import ./billing { Rules }
import ./budget { Class, Exemption, Fund }
import ./harness { quoted }
import ./names { is_unseen }
import ./unseen { Space, text_of }

const town = Budget {
  town: "Alder",
  rules: Rules { per: 1000, decimals: 2, rounding: :cent },
  installments: 1,
  classes: [Class { name: "Home", assessed_at: 100 }, Class { name: "Farm", assessed_at: 50 }],
  exemptions: [
    Exemption { name: "Homestead", relief: :amount(25_000_00) },
    Exemption { name: "Veteran", relief: :percent(10) },
  ],
  funds: [Fund { name: "General", need: 0, ceiling: none }],
}

fn roll_of(text: Str, budget: Budget) -> Roll {
  var ignored = IgnoredColumns.new([])
  read_roll(text, budget, edit ignored)
}

fn refusal(rows: Str, header: Str = "parcel,class,value,exemptions") -> Text {
  _ = roll_of("{header}\n{rows}", town) catch e { return e.message }
  "accepted"
}

test "a spreadsheet's export is read, with columns of its own" {
  text = "\u{feff}Owner, Parcel ,Class,Value,Exemptions\r\n"
    + "Ann,1,home,\"$200,000\",Homestead; veteran\r\n,,,,\r\nBo, 2 ,Farm,80000.50,\r\n"
  roll = roll_of(text, town)
  expect roll.parcels.map(parcel => (parcel.id, parcel.class, parcel.value))
    == [("1", 0, 200_000_00), ("2", 1, 80_000_50)]
  expect roll.bases[0].value == [155_000_00, 40_000_25]
}

test "a blank row is skipped however many cells it has, and still counts as a line" {
  blank = each("", " ", "\t\r", ",", " , , , ", ",,,,,,", `"","","",""`)
  expect refusal("a,Home,1,\n{blank}\nb,Home,1,\n{blank}") == "accepted"
  expect refusal("a,Home,1,\n{blank}\nb,Shop,1,") == `line 4: the budget has no class named "Shop"`
}

test "a blank row is skipped above the header too, and whatever makes it blank" {
  header = each("\u{feff},,,\r\n", "\"\",\"\",\"\",\"\"\n") + "parcel,class,value,exemptions"
  expect refusal("a,Home,1,", header) == "accepted"
  expect refusal("a,Home,1,\n{each(`""`, `"",""`, "\u{a0}")}") == "accepted"
}

test "other columns are ignored even if they share a heading" {
  header = "parcel,class,value,exemptions," + each("Owner,Owner", "note,Note", " , ")
  expect refusal("a,Home,1,,x,y", header) == "accepted"
}

test "a blank line inside a quoted cell is part of that cell" {
  roll = roll_of("parcel,class,value,exemptions\n\"a\n , \nb\",Home,1,", town)
  expect roll.parcels[0].id == "a\n , \nb"
}

test "a cell of several lines is refused if it starts with a comma or a line break" {
  cell = each("", " ", "\u{a0}\u{200b}") + each(",\n", ", b\rc", "\n", "\r\nb")
  ditto = `a cell seems to be a ditto mark ("), which would hide the rows below it`
  expect refusal("\"a\nb\",Home,1,\n\"c\nd\",Home,1,\"{cell}\"") == "line 4: {ditto}"
  expect refusal("a,Home,1,\n\"{cell}\"\nb,Home,1,") == "line 3: {ditto}"
  expect refusal("a,Home,1,,", "parcel,class,value,exemptions,\"{cell}\"") == "line 1: {ditto}"
}

test "any other cell may have commas and line breaks" {
  cell = each(",", " , b", "b\n", " b,\n,c", "\"\",\n")
  expect refusal("a,Home,1,,\"{cell}\"", "parcel,class,value,exemptions,note") == "accepted"
}

test "a mistake in a row is refused, with its line" {
  expect refusal("a,Home,1,\nA,Home,1,") == `line 3: parcel "A" is listed twice`
  expect refusal(",Home,1,") == "line 2: every parcel needs a name"
  expect refusal("a,Shop,1,") == `line 2: the budget has no class named "Shop"`
  expect refusal("a,Home,1,Senior") == `line 2: the budget has no exemption named "Senior"`
  expect refusal("a,Home,1,Veteran;veteran") == `line 2: exemption "veteran" is listed twice`
  expect refusal("a,Home,-1,")
    == `line 2: the value "-1" isn't dollars and cents from 0 to a trillion`
}

test "a zero-width space doesn't hide a repeated or blank parcel" {
  expect refusal("a,Home,1,\na\u{200b},Home,1,") == "line 3: parcel \"a\u{200b}\" is listed twice"
  expect refusal("\u{200b},Home,1,") == "line 2: every parcel needs a name"
}

test "an invisible mark inside a heading, a class or an exemption counts for nothing" {
  header = "par\u{ad}cel,class,value,exemp\u{200b}tions"
  expect refusal("a,Ho\u{feff}me,1,Vet\u{200e}eran", header) == "accepted"
}

test "a comma that splits a value, or a missing column, is refused" {
  expect refusal("a,Home,250,000,")
    == "a row has a different number of cells than the header, on line 2"
  expect refusal("a,Home,1,", header: "parcel,class,value,exemption")
    == `line 1: there's no column named "exemptions"`
}

test "a short row, or a second column of one of the four, is refused" {
  expect refusal("a,Home,1") == "a row has a different number of cells than the header, on line 2"
  expect refusal("a,Home,1,,2", header: "\nparcel,class,value,exemptions, Value")
    == `line 2: column "value" is listed twice`
}

test "a roll with nothing to tax is refused, even for a fund that needs nothing" {
  expect refusal(each("", "a,Home,0,", "a,Home,25000,Homestead"))
    == `no parcel has any taxable value for fund "General"`
}

// Homestead counts for both funds, Veteran for the first and Senior for the second.
const school_town = Budget {
  ..town,
  exemptions: [
    Exemption { name: "Homestead", relief: :amount(25_000_00) },
    Exemption { name: "Veteran", relief: :percent(10), funds: [0] },
    Exemption { name: "Senior", relief: :amount(80_000_00), funds: [1] },
  ],
  funds: town.funds + [Fund { name: "School", need: 0, ceiling: none }],
}

test "each fund's taxable value is after just the exemptions that count for it" {
  rows = "a,Home,200000,Homestead;Veteran\nb,Farm,200000,Senior;Veteran\nc,Home,70000,Senior"
  roll = roll_of("parcel,class,value,exemptions\n{rows}", school_town)
  expect roll.bases[0].value == [155_000_00, 90_000_00, 70_000_00]
  expect roll.bases[1].value == [175_000_00, 20_000_00, 0]
}

test "a fund whose exemptions leave it nothing to tax is named" {
  expect roll_of("parcel,class,value,exemptions\na,Home,70000,Senior", school_town) fails Mistake {
    message: `no parcel has any taxable value for fund "School"`,
  }
}

const village_town = Budget {
  ..town,
  districts: ["Village", "North"],
  funds: town.funds + [Fund { name: "Lights", need: 0, ceiling: none, district: 0 }],
}

fn village_roll(rows: Str, last_columns: Str = ",Districts") -> Roll {
  roll_of("parcel,class,value,exemptions{last_columns}\n{rows}", village_town)
}

test "a parcel may be in any districts, and has no taxable value outside a fund's" {
  roll = village_roll("a,Home,1,,\nb,Home,2,,North\nc,Home,3,Veteran, north ;;\u{200b}VILLAGE;")
  expect roll.parcels.map(parcel => parcel.districts) == [[], [1], [0, 1]]
  expect roll.bases[0].value == [1_00, 2_00, 2_70] and roll.bases[1].value == [0, 0, 2_70]
}

test "an unknown or repeated district is refused, and so is a fund whose district is empty" {
  expect village_roll("a,Home,1,,Village;South") fails Mistake {
    message: `line 2: the budget has no district named "South"`,
  }

  expect village_roll("a,Home,1,,Village;village") fails Mistake {
    message: `line 2: district "village" is listed twice`,
  }

  expect village_roll("a,Home,1,,North\nb,Home,0,,Village") fails Mistake {
    message: `no parcel has any taxable value for fund "Lights"`,
  }
}

test "there has to be one districts column if the budget has districts, and otherwise it's ignored" {
  expect village_roll("a,Home,1,,Village", last_columns: ",district") fails Mistake {
    message: `line 1: there's no column named "districts"`,
  }

  expect village_roll("a,Home,1,,Village,", last_columns: ",districts,Districts") fails Mistake {
    message: `line 1: column "districts" is listed twice`,
  }

  expect refusal("a,Home,1,,A;a,B", "parcel,class,value,exemptions,districts,Districts")
    == "accepted"
}

const estimating_town = Budget { ..town, installments: 2, has_estimates: true }

fn estimates_in(rows: Str, last_columns: Str = ", Estimate") -> List<Amount?> {
  roll = roll_of("parcel,class,value,exemptions{last_columns}\n{rows}", estimating_town)
  roll.parcels.map(parcel => parcel.estimate)
}

test "an estimate is written as a value is" (cents: Amount) {
  cell = each(" {money.plain(cents)} ", "\"{money.dollars(cents)}\"")
  expect estimates_in("a,Home,1,,{cell}\nb,Home,1,,1000000000000") == [cents, money.max_amount]
}

test "a blank estimate is zero" {
  blank = each("", " ", "\t", "\u{a0}", `""`)
  expect estimates_in("a,Home,1,,{blank}\nb,Home,1,,7\nc,Home,1,,{blank}") == [0, 7_00, 0]
}

test "a row or an estimate that only looks empty is refused" {
  mark = each("\u{200e}", "\u{ad}")
  expect refusal("a,Home,1,\n{mark},,,") == "line 3: every parcel needs a name"
  expect estimates_in("a,Home,1,,{mark}") fails Mistake {
    message: "line 2: the estimate \"{mark}\" isn't dollars and cents from 0 to a trillion",
  }
}

test "an estimate that isn't an amount is refused, with its line" {
  cell = each("-5", "not sent", "$", "1.234", "250.000", "12,50", "1000000000000.01")
  expect estimates_in("a,Home,1,,1\n\nb,Home,1,,\"{cell}\"") fails Mistake {
    message: "line 4: the estimate \"{cell}\" isn't dollars and cents from 0 to a trillion",
  }
}

test "there has to be one estimate column if the budget has estimates, and otherwise it's ignored" {
  expect estimates_in("a,Home,1,,1", last_columns: ",estimates") fails Mistake {
    message: `line 1: there's no column named "estimate"`,
  }

  expect estimates_in("a,Home,1,,1,1", last_columns: ",estimate,Estimate") fails Mistake {
    message: `line 1: column "estimate" is listed twice`,
  }

  roll = roll_of("parcel,class,value,exemptions,estimate,Estimate\na,Home,1,,1,not sent", town)
  expect roll.parcels[0].estimate is none
}

table Other | heading: Str {
  owner     | "Owner"
  shouted   | "OWNER"
  unnamed   | ""
  spaced    | " "
}

data BlankRow { cells: Int, filler: List<Space> } where 1 <= cells <= 8

// `note` goes in each of the other columns.
data Lot {
  id: Text,
  is_farm: Bool,
  value: Amount,
  has_exemption: [Bool; 6],
  note: Text,
  blanks_below: List<BlankRow>,
}

// A roll, and the choices that a program has when it exports one.
data Sheet {
  has_byte_order_mark: Bool,
  has_crlf: Bool,
  quotes_every_cell: Bool,
  column_seed: u8,
  others: List<Other>,
  blanks_above: List<BlankRow>,
  lots: List<Lot>,
}

fn Sheet.line(self, cells: [Text]) -> Text {
  written = cells.map(cell => {
    needs_quotes = cell.bytes.any(byte => byte is '"' | ',' | '\r' | '\n')
    if needs_quotes or @quotes_every_cell { quoted(cell) } else { cell }
  })

  written.join(",") + if @has_crlf { "\r\n" } else { "\n" }
}

// Every row is shuffled in the same way.
fn Sheet.row(self, take cells: List<Text>) -> Text {
  var rng = random.new(@column_seed)
  rng.shuffle(edit cells)
  @line(cells)
}

fn Sheet.blank_lines(self, rows: [BlankRow]) -> Text {
  rows.map(row => @line(List.filled(row.cells, text_of(row.filler)))).join("")
}

fn Sheet.text(self) -> Text {
  var text = if @has_byte_order_mark { "\u{feff}" } else { "" }
  text += @blank_lines(@blanks_above)
  headings: List<Text> = ["Parcel", "Class", "Value", "Exemptions"]
  text += @row(headings + @others.map(other => "{other.heading}"))
  for lot in @lots {
    var exemptions = List<Text>()
    for at, has in lot.has_exemption {
      if has { exemptions.push("E{at}") }
    }

    class = if lot.is_farm { "Farm" } else { "Home" }
    cells: List<Text> = [lot.id, class, money.dollars(lot.value), exemptions.join("; ")]
    text += @row(cells + @others.map(_ => lot.note)) + @blank_lines(lot.blanks_below)
  }

  text
}

// No reader could tell such a cell from the rows between two ditto marks.
fn could_be_dittos(cell: Str) -> Bool {
  marks = cell.char_list().filter(char => char is '\n' | '\r' or not is_unseen(char))
  marks.any(char => char is '\n' | '\r') and marks[0] is ',' | '\n' | '\r'
}

test "however a roll is exported, each row becomes its parcel" (drawn: Sheet) {
  var sheet = copy drawn
  for at, edit lot in sheet.lots { lot.id = "{lot.id}/{at}".trim() }

  // Each set of these has a different worth.
  exemptions = List.filled_by(6, at => Exemption { name: "E{at}", relief: :amount(2.pow(at)) })
  budget = Budget { ..town, exemptions }
  var ignored = IgnoredColumns.new([])
  has_notes = not sheet.others.is_empty()
  if sheet.lots.any(lot => could_be_dittos(lot.id) or (has_notes and could_be_dittos(lot.note))) {
    expect read_parcels(sheet.text(), budget, edit ignored) fails Mistake { .. }
    return
  }

  parcels = read_parcels(sheet.text(), budget, edit ignored)
  expect parcels.size == sheet.lots.size
  for at, lot in sheet.lots {
    var taxable: Int = if lot.is_farm { (lot.value + 1) / 2 } else { lot.value }
    for bit, has in lot.has_exemption {
      if has { taxable -= 2.pow(bit) }
    }

    expect parcels[at].id == trim_unseen(lot.id) and (parcels[at].class == 1) == lot.is_farm
    expect parcels[at].value == lot.value and parcels[at].taxable(0, budget) == max(taxable, 0)
  }
}
